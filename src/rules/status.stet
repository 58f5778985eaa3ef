// A band's status, and the count of bands in each.
import json { Json }
import sql { Row }

pub type Status = in_store | in_kit | fitted | replaced | lost | destroyed
pub Status is Json

// What the one counted entry that used a band did with it. A replacement fits its new band.
pub type Use = fitted | lost | destroyed
pub Use is Row

// What the checkouts and the counted entries say about a band.
pub data Facts { is_checked_out: Bool, used_as: Use?, was_taken_off: Bool }
pub Facts is Row

spec fn describes(status: Status, facts: Facts) -> Bool {
  match status {
    :in_store => facts.used_as is none and not facts.is_checked_out
    :in_kit => facts.used_as is none and facts.is_checked_out
    :fitted => facts.used_as is some(:fitted) and not facts.was_taken_off
    :replaced => facts.used_as is some(:fitted) and facts.was_taken_off
    :lost => facts.used_as is some(:lost)
    :destroyed => facts.used_as is some(:destroyed)
  }
}

pub fn Facts.status(self) -> Status {
  // A band that was used never shows as there to be taken, and an unused one always does.
  claim (result is :in_store | :in_kit) == (@used_as is none)

  // These facts fit one status and no other.
  claim every status: Status { describes(status, self) == (status == result) }

  used_as = @used_as else return if @is_checked_out { :in_kit } else { :in_store }
  match used_as {
    :fitted => if @was_taken_off { :replaced } else { :fitted }
    :lost => :lost
    :destroyed => :destroyed
  }
}

// Some bands of which the same is true.
pub data Group { facts: Facts, count: u32 }
pub Group is Row

pub data Tally {
  received: Int,
  in_store: Int,
  in_kit: Int,
  fitted: Int,
  replaced: Int,
  lost: Int,
  destroyed: Int,
}

pub Tally is Json

spec fn bands_that_are(status: Status, groups: [Group]) -> Int {
  groups.sum(group => if describes(status, group.facts) { Int(group.count) } else { 0 })
}

pub fn tally(groups: [Group]) -> Tally {
  // Every band is counted under exactly one status.
  claim result.received == groups.sum(group => Int(group.count))
  claim result.received
    == result.in_store
      + result.in_kit
      + result.fitted
      + result.replaced
      + result.lost
      + result.destroyed

  // And that's its own status.
  claim result.in_store == bands_that_are(:in_store, groups)
  claim result.in_kit == bands_that_are(:in_kit, groups)
  claim result.fitted == bands_that_are(:fitted, groups)
  claim result.replaced == bands_that_are(:replaced, groups)
  claim result.lost == bands_that_are(:lost, groups)
  claim result.destroyed == bands_that_are(:destroyed, groups)

  Tally {
    received: groups.sum(group => Int(group.count)),
    in_store: count_of(groups, :in_store),
    in_kit: count_of(groups, :in_kit),
    fitted: count_of(groups, :fitted),
    replaced: count_of(groups, :replaced),
    lost: count_of(groups, :lost),
    destroyed: count_of(groups, :destroyed),
  }
}

fn count_of(groups: [Group], status: Status) -> Int {
  groups.sum(group => if group.facts.status() == status { Int(group.count) } else { 0 })
}
