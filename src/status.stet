// A band's status, and the count of bands in each.
import json { Json }
import sql { Row }

pub type Status = in_store | in_kit | fitted | replaced | lost | destroyed
pub Status is Json

// What the one counted entry that used a band did with it. A replacement fits its new band.
pub type Use = fitted | lost | destroyed
pub Use is Row

// What the checkouts and the counted entries say about a band.
pub data Facts { is_checked_out: Bool, used_as: Use?, was_taken_off: Bool }
pub Facts is Row

pub fn Facts.status(self) -> Status {
  // A band that was used never shows as there to be taken, and an unused one always does.
  claim (result is :in_store | :in_kit) == (@used_as is none)

  used_as = @used_as else return if @is_checked_out { :in_kit } else { :in_store }
  match used_as {
    :fitted => if @was_taken_off { :replaced } else { :fitted }
    :lost => :lost
    :destroyed => :destroyed
  }
}

// Some bands of which the same is true.
pub data Group { facts: Facts, count: u32 }
pub Group is Row

pub data Tally {
  received: Int,
  in_store: Int,
  in_kit: Int,
  fitted: Int,
  replaced: Int,
  lost: Int,
  destroyed: Int,
}

pub Tally is Json

pub fn tally(groups: [Group]) -> Tally {
  // Every band is counted under exactly one status.
  claim result.received == groups.sum(group => Int(group.count))
  claim result.received
    == result.in_store
      + result.in_kit
      + result.fitted
      + result.replaced
      + result.lost
      + result.destroyed

  Tally {
    received: groups.sum(group => Int(group.count)),
    in_store: count_of(groups, :in_store),
    in_kit: count_of(groups, :in_kit),
    fitted: count_of(groups, :fitted),
    replaced: count_of(groups, :replaced),
    lost: count_of(groups, :lost),
    destroyed: count_of(groups, :destroyed),
  }
}

fn count_of(groups: [Group], status: Status) -> Int {
  groups.sum(group => if group.facts.status() == status { Int(group.count) } else { 0 })
}
