// Works out how many bands of each size a repeat of an earlier season would take, and what to
// order.
part proofs/demand

import sql { Row }
import time { Date }
import ./codes { BandSize, SpeciesCode }

// ## From birds to bands

// How many of a species' birds take this size, relative to its other sizes.
pub data Share { size: BandSize, weight: Size }
pub type Shares = Map<SpeciesCode, List<Share>>

// The usual size starts this many birds ahead, so that a few odd ones don't decide the split.
const head_start = 10

spec fn whole_of(among: [Share]) -> Int { among.sum(share => share.weight) }

// `sizes` has the usual one first, and `fitted` counts the bands that the species has been given.
pub fn shares(sizes: [BandSize], fitted: Map<BandSize, u32>) -> List<Share> {
  claim result.size == sizes.size
  claim every at, share in result {
    share.size == sizes[at]
      and share.weight == (fitted.get(share.size) else 0) + if at == 0 { 10 } else { 0 }
  }

  // Even a species that was never fitted can be split.
  claim sizes.is_empty() or whole_of(result) > 0

  List.filled_by(sizes.size, at => Share {
    size: sizes[at],
    weight: Int(fitted.get(sizes[at]) else 0) + if at == 0 { head_start } else { 0 },
  })
}

// One size's part of a species' birds, rounded up.
spec fn part_of(birds: Int, share: Share, among: [Share]) -> Int {
  if whole_of(among) > 0 { (birds * share.weight).ceil_div(whole_of(among)) } else { 0 }
}

// Returns the bands of each size that this many birds need.
fn split(birds: Size, among: [Share]) -> List<Int> {
  require among.sum(share => share.weight) > 0

  // Rounding never leaves a bird without a band.
  claim result.size == among.size and result.sum() >= birds

  // Each size gets its own part, and rounding adds less than a band to each.
  claim every at, share in among { result[at] == part_of(birds, share, among) }
  claim result.sum() < birds + among.size

  whole = among.sum(share => share.weight)
  var bands = List<Int>()
  for at, share in among {
    invariant bands.sum() * whole >= birds * among[..at].sum(each => each.weight)
    invariant bands.sum() * whole <= birds * among[..at].sum(each => each.weight) + at * (whole - 1)
    invariant bands.size == at
    invariant every i in 0..at { bands[i] == part_of(birds, among[i], among) }

    bands.push((birds * share.weight).ceil_div(whole))
  }

  bands
}

// ## From a season's catches to its needs

// Birds from an earlier season, on the same day of the coming one. They all take `size`, or if
// there's none, they're split by their species' shares.
pub data Catch { day: Date, species: SpeciesCode, size: BandSize?, birds: Size }
pub Catch is Row

// The bands of one size that a season has taken by the end of a day.
pub data Need { day: Date, bands: Int }

// The birds that are known to take this size, up to the end of `day`.
spec fn sized_by(day: Date, size: BandSize, catches: [Catch]) -> Int {
  catches.sum(caught => {
    if caught.size == some(size) and not (day < caught.day) { caught.birds } else { 0 }
  })
}

// The birds of this species that have to be split, up to the end of `day`.
spec fn birds_by(day: Date, species: SpeciesCode, catches: [Catch]) -> Int {
  catches.sum(caught => {
    is_split = caught.species == species and caught.size is none
    if is_split and not (day < caught.day) { caught.birds } else { 0 }
  })
}

spec fn bands_for(birds: Int, size: BandSize, among: [Share]) -> Int {
  among.sum(share => if share.size == size { part_of(birds, share, among) } else { 0 })
}

// The bands of one size that a repeat of a season takes, from its start to the end of `day`.
pub spec fn taken_by(day: Date, size: BandSize, catches: [Catch], shares_of: Shares) -> Int {
  sized_by(day, size, catches) + shares_of.entry_list().sum(each => {
    bands_for(birds_by(day, each.key, catches), size, each.value)
  })
}

// The bands of each size that a season has taken so far, and by each day on which that changed.
type Totals { latest: Map<BandSize, Int> = Map(), by_day: Map<(BandSize, Date), Int> = Map() }

spec fn Totals.so_far(self, size: BandSize) -> Int { @latest.get(size) else 0 }

fn Totals.add(edit self, day: Date, size: BandSize, bands: Int) {
  if bands == 0 { return }
  edit total = @latest.get_or_insert(size, 0)
  total += bands
  @by_day[(size, day)] = total
}

// Splitting a species' running total keeps each day's rounding from adding up.
fn Totals.add_split(edit self, day: Date, among: [Share], birds_before: Size, birds_after: Size) {
  claim every size: BandSize {
    @so_far(size)
      == (old self).so_far(size)
        + bands_for(birds_after, size, among)
        - bands_for(birds_before, size, among)
  }

  claim notes_changes(old self, self, day)

  before = split(birds_before, among)
  for at, after in split(birds_after, among) {
    invariant every size: BandSize {
      @so_far(size)
        == (old self).so_far(size) + among[..at].filter(share => share.size == size).sum(share => {
          part_of(birds_after, share, among) - part_of(birds_before, share, among)
        })
    }

    invariant notes_changes(old self, self, day)

    @add(day, among[at].size, after - before[at])
  }
}

fn daily_totals(catches: [Catch], shares_of: Shares) -> Map<(BandSize, Date), Int> {
  claim are_right(result, catches, shares_of)
  claim are_complete(result, catches, shares_of)

  in_order = catches.sorted_by(each => each.day)
  var birds = Map<SpeciesCode, Size>(), totals = Totals {}
  spec var now = Date { year: 0, month: 1, day: 1 }
  proof nothing_taken(shares_of)
  for at, caught in in_order {
    invariant at == in_order.size or not (in_order[at].day < now)
    invariant every species: SpeciesCode {
      (birds.get(species) else 0) == birds_by(now, species, in_order[..at])
    }

    invariant is_up_to(now, totals, in_order[..at], shares_of)

    spec before = totals
    if caught.size is some(size) {
      totals.add(caught.day, size, caught.birds)
    } else {
      edit so_far = birds.get_or_insert(caught.species, 0)
      totals.add_split(caught.day, shares_of[caught.species], so_far, so_far + caught.birds)
      so_far += caught.birds
    }

    proof one_more_catch(now, before, totals, in_order[..at], caught, shares_of)
    prove in_order[..at] + [caught] == in_order[..at + 1]
    spec now = caught.day
  }

  proof order_is_ignored(in_order, catches, shares_of)
  totals.by_day
}

spec fn has_need(needs: Map<BandSize, List<Need>>, size: BandSize, need: Need) -> Bool {
  needs.get(size) is some(listed) and listed.has(need)
}

spec fn is_needed_by(
  day: Date,
  needs: Map<BandSize, List<Need>>,
  size: BandSize,
  bands: Int,
) -> Bool {
  bands == 0 or any need: Need {
    has_need(needs, size, need) and need.bands == bands and not (day < need.day)
  }
}

// Adds one season's needs to each size's. `shares_of` has to have every species that was caught.
fn add_season(edit needs: Map<BandSize, List<Need>>, catches: [Catch], shares_of: Shares) {
  // No earlier need is lost, and each new one is what the season has taken by its day.
  claim every size: BandSize {
    every need: Need {
      if has_need(old needs, size, need) {
        has_need(needs, size, need)
      } else if has_need(needs, size, need) {
        need.bands == taken_by(need.day, size, catches, shares_of)
      }
    }
  }

  // Whatever the season has taken by any day is needed by that day.
  claim every size: BandSize {
    every day: Date {
      is_needed_by(day, needs, size, taken_by(day, size, catches, shares_of))
    }
  }

  totals = daily_totals(catches, shares_of)
  for (size, day), bands in totals {
    invariant every each: BandSize {
      every need: Need {
        has_need(needs, each, need)
          == (has_need(old needs, each, need)
            or (totals.get((each, need.day)) == some(need.bands)
              and not _rest.has((each, need.day))))
      }
    }

    needs.get_or_insert(size, []).push(Need { day, bands })
  }

  prove every size: BandSize {
    every day: Date {
      if totals.get((size, day)) is some(bands) { has_need(needs, size, Need { day, bands }) }
    }
  }
}

// ## From bands to an order

pub type Percent = Int where 0 <= it <= 1000
pub type StringLength = Int where 1 <= it <= 1000

pub data Advice {
  needed: Int,  // in the busiest season, without the margin
  runs_out_on: Date?,
  runs_low_on: Date?,  // the day that the stock no longer covers the margin
  strings: Int,        // how many to order
}

spec fn covers(stock: Int, need: Need, margin: Int) -> Bool {
  stock * 100 >= need.bands * (100 + margin)
}

// Says that `found` is the first day on which the stock doesn't cover a need, or none if it always
// does.
spec fn is_first_short_day(found: Date?, stock: Int, needs: [Need], margin: Int) -> Bool {
  day = found else return every need in needs { covers(stock, need, margin) }
  (any need in needs { need.day == day and not covers(stock, need, margin) })
    and every need in needs {
      if need.day < day { covers(stock, need, margin) }
    }
}

// `needs` has those of all the seasons, in any order.
fn advise(on_hand: Size, needs: [Need], margin: Percent, length: StringLength) -> Advice {
  // With the order, no season runs out on any day, and the margin is still there.
  claim every need in needs { covers(on_hand + result.strings * length, need, margin) }

  // One string fewer wouldn't do.
  claim result.strings == 0
    or (result.strings > 0 and any need in needs {
      not covers(on_hand + (result.strings - 1) * length, need, margin)
    })

  // Without the order, the day that's given is the first on which some season runs out.
  claim every need in needs {
    if need.bands > on_hand { result.runs_out_on is some(day) and not (need.day < day) }
  }

  claim if result.runs_out_on is some(day) {
    any need in needs { need.day == day and need.bands > on_hand }
  }

  // An order always comes with a day to have it by, which is the first that eats into the margin.
  claim (result.strings > 0) == (result.runs_low_on is not none)
  claim is_first_short_day(result.runs_low_on, on_hand, needs, margin)

  // The warning never comes after the bands have run out.
  claim if result.runs_out_on is some(out_on) {
    result.runs_low_on is some(low_on) and not (out_on < low_on)
  }

  // What's needed is the most that any season takes.
  claim every need in needs { need.bands <= result.needed }
  claim if needs.is_empty() {
    result.needed == 0
  } else {
    any need in needs { need.bands == result.needed }
  }

  needed = needs.map(need => need.bands).max() else 0
  lacking = with_margin(needed, margin) - on_hand
  Advice {
    needed,
    runs_out_on: first_short_day(on_hand, needs, 0),
    runs_low_on: first_short_day(on_hand, needs, margin),
    strings: if lacking > 0 { lacking.ceil_div(length) } else { 0 },
  }
}

fn with_margin(bands: Int, margin: Percent) -> Int { (bands * (100 + margin)).ceil_div(100) }

fn first_short_day(on_hand: Size, needs: [Need], margin: Percent) -> Date? {
  claim is_first_short_day(result, on_hand, needs, margin)

  needs.filter(need => with_margin(need.bands, margin) > on_hand).map(need => need.day).min()
}

// ## From all the seasons' catches to an order

// What repeats of some seasons would need. Their catches aren't kept, except for the proof.
pub type Demand {
  pub readonly shares_of: Shares,
  pub readonly seasons: ProofOnly<List<List<Catch>>>,
  needs: Map<BandSize, List<Need>>,
}
  // Each need comes from a season.
  claim every size: BandSize {
    every need: Need {
      if has_need(@needs, size, need) {
        any season in @seasons { need.bands == taken_by(need.day, size, season, @shares_of) }
      }
    }
  }

  // No day of any season is missed.
  claim every season in @seasons {
    every size: BandSize {
      every day: Date {
        is_needed_by(day, @needs, size, taken_by(day, size, season, @shares_of))
      }
    }
  }

pub fn Demand.new(take shares_of: Shares) -> Demand {
  claim result.seasons.is_empty() and identical(result.shares_of, old shares_of)

  Demand { shares_of, seasons: proof_only([]), needs: Map() }
}

pub fn Demand.add(edit self, catches: List<Catch>) {
  claim @seasons == old @seasons + [catches] and identical(@shares_of, old @shares_of)

  add_season(edit @needs, catches, @shares_of)
  @seasons = proof_only(@seasons + [catches])
}

// Says that by the end of `day`, some season has left less of the stock than the margin.
pub spec fn Demand.is_short_on(self, day: Date, size: BandSize, stock: Int, margin: Int) -> Bool {
  any season in @seasons {
    stock * 100 < taken_by(day, size, season, @shares_of) * (100 + margin)
  }
}

pub spec fn Demand.is_met_by(self, size: BandSize, stock: Int, margin: Int) -> Bool {
  every day: Date { not @is_short_on(day, size, stock, margin) }
}

// `found` is none if the stock never falls short.
pub spec fn Demand.is_first_short_on(
  self,
  found: Date?,
  size: BandSize,
  stock: Int,
  margin: Int,
) -> Bool {
  first = found else return @is_met_by(size, stock, margin)
  @is_short_on(first, size, stock, margin) and every day: Date {
    if day < first { not @is_short_on(day, size, stock, margin) }
  }
}

// Says that it takes this many strings to meet the demand, and that one fewer wouldn't do.
pub spec fn Demand.calls_for(
  self,
  strings: Int,
  length: Int,
  size: BandSize,
  stock: Int,
  margin: Int,
) -> Bool {
  @is_met_by(size, stock + strings * length, margin)
    and (strings == 0
      or (strings > 0 and not @is_met_by(size, stock + (strings - 1) * length, margin)))
}

// Says that the busiest season takes exactly this many bands.
pub spec fn Demand.peaks_at(self, size: BandSize, bands: Int) -> Bool {
  @is_met_by(size, bands, 0) and (bands == 0 or not @is_met_by(size, bands - 1, 0))
}

pub fn Demand.advice(
  self,
  size: BandSize,
  on_hand: Size,
  margin: Percent,
  length: StringLength,
) -> Advice {
  claim @calls_for(result.strings, length, size, on_hand, margin)
  claim @peaks_at(size, result.needed)
  claim @is_first_short_on(result.runs_out_on, size, on_hand, 0)
  claim @is_first_short_on(result.runs_low_on, size, on_hand, margin)
  claim (result.strings > 0) == (result.runs_low_on is not none)

  needs = @needs.get(size) else []
  prove every need in needs { has_need(@needs, size, need) }
  advice = advise(on_hand, needs, margin, length)
  proof needs_stand_for_seasons(self, size, needs, on_hand, 0)
  proof needs_stand_for_seasons(self, size, needs, on_hand, margin)
  proof needs_stand_for_seasons(self, size, needs, advice.needed, 0)
  advice
}

pub fn Demand.sizes(self) -> List<BandSize> {
  claim every size: BandSize { result.has(size) or @is_met_by(size, 0, 0) }

  @needs.keys()
}
