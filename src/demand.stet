// Works out how many bands of each size a repeat of an earlier season would take, and what to
// order.
import sql { Row }
import time { Date }
import ./codes { BandSize, SpeciesCode }

// ## From birds to bands

// How many of a species' birds take this size, relative to its other sizes.
pub data Share { size: BandSize, weight: Size }

// The usual size starts this many birds ahead, so that a few odd ones don't decide the split.
const head_start = 10

pub spec fn whole_of(among: [Share]) -> Int { among.sum(share => share.weight) }

// `sizes` has the usual one first, and `fitted` counts the bands that the species has been given.
pub fn shares(sizes: [BandSize], fitted: Map<BandSize, u32>) -> List<Share> {
  claim result.size == sizes.size
  claim every at, share in result {
    share.size == sizes[at]
      and share.weight == (fitted.get(share.size) else 0) + if at == 0 { 10 } else { 0 }
  }

  // Even a species that was never fitted can be split.
  claim sizes.is_empty() or whole_of(result) > 0

  List.filled_by(sizes.size, at => Share {
    size: sizes[at],
    weight: Int(fitted.get(sizes[at]) else 0) + if at == 0 { head_start } else { 0 },
  })
}

// One size's part of a species' birds, rounded up.
spec fn part_of(birds: Int, share: Share, among: [Share]) -> Int {
  if whole_of(among) > 0 { (birds * share.weight).ceil_div(whole_of(among)) } else { 0 }
}

// Returns the bands of each size that this many birds need.
fn split(birds: Size, among: [Share]) -> List<Int> {
  require among.sum(share => share.weight) > 0

  // Rounding never leaves a bird without a band.
  claim result.size == among.size and result.sum() >= birds

  // Each size gets its own part, and rounding adds less than a band to each.
  claim every at, share in among { result[at] == part_of(birds, share, among) }
  claim result.sum() < birds + among.size

  whole = among.sum(share => share.weight)
  var bands = List<Int>()
  for at, share in among {
    invariant bands.sum() * whole >= birds * among[..at].sum(each => each.weight)
    invariant bands.sum() * whole <= birds * among[..at].sum(each => each.weight) + at * (whole - 1)
    invariant bands.size == at
    invariant every i in 0..at { bands[i] == part_of(birds, among[i], among) }

    bands.push((birds * share.weight).ceil_div(whole))
  }

  bands
}

// Birds from an earlier season, on the same day of the coming one.
pub data Catch { day: Date, species: SpeciesCode, birds: Size }
pub Catch is Row

// The bands of one size that a season has taken by the end of a day.
pub data Need { day: Date, bands: Int }

// Adds one season's needs to each size's. `shares_of` has to have every species that was caught.
pub fn add_season(
  edit needs: Map<BandSize, List<Need>>,
  catches: [Catch],
  shares_of: Map<SpeciesCode, List<Share>>,
) {
  var birds = Map<SpeciesCode, Size>(), bands = Map<BandSize, Int>()
  var by_day = Map<BandSize, Map<Date, Int>>()
  for caught in catches.sorted_by(each => each.day) {
    // Splitting the running total keeps each day's rounding from adding up.
    among = shares_of[caught.species]
    edit so_far = birds.get_or_insert(caught.species, 0)
    before = split(so_far, among)
    so_far += caught.birds
    for at, after in split(so_far, among) {
      if after == before[at] { continue }
      edit total = bands.get_or_insert(among[at].size, 0)
      total += after - before[at]
      by_day.get_or_insert(among[at].size, Map())[caught.day] = total
    }
  }

  for size, totals in by_day {
    needs.get_or_insert(size, []).append(totals.map((day, total) => Need { day, bands: total }))
  }
}

// ## From bands to an order

pub type Percent = Int where 0 <= it <= 1000
pub type StringLength = Int where 1 <= it <= 1000

pub data Advice {
  needed: Int,  // in the busiest season, without the margin
  runs_out_on: Date?,
  runs_low_on: Date?,  // the day that the stock no longer covers the margin
  strings: Int,        // how many to order
}

spec fn covers(stock: Int, need: Need, margin: Int) -> Bool {
  stock * 100 >= need.bands * (100 + margin)
}

// Says that `found` is the first day on which the stock doesn't cover a need, or none if it always
// does.
spec fn is_first_short_day(found: Date?, stock: Int, needs: [Need], margin: Int) -> Bool {
  day = found else return every need in needs { covers(stock, need, margin) }
  (any need in needs { need.day == day and not covers(stock, need, margin) })
    and every need in needs {
      if need.day < day { covers(stock, need, margin) }
    }
}

// `needs` has those of all the seasons, in any order.
pub fn advise(on_hand: Size, needs: [Need], margin: Percent, length: StringLength) -> Advice {
  // With the order, no season runs out on any day, and the margin is still there.
  claim every need in needs { on_hand + result.strings * length >= need.bands }
  claim every need in needs { covers(on_hand + result.strings * length, need, margin) }

  // One string fewer wouldn't do.
  claim result.strings == 0
    or (result.strings > 0 and any need in needs {
      not covers(on_hand + (result.strings - 1) * length, need, margin)
    })

  // Without the order, the day that's given is the first on which some season runs out.
  claim every need in needs {
    if need.bands > on_hand { result.runs_out_on is some(day) and not (need.day < day) }
  }

  claim if result.runs_out_on is some(day) {
    any need in needs { need.day == day and need.bands > on_hand }
  }

  // An order always comes with a day to have it by, which is the first that eats into the margin.
  claim (result.strings > 0) == (result.runs_low_on is not none)
  claim is_first_short_day(result.runs_low_on, on_hand, needs, margin)

  // The warning never comes after the bands have run out.
  claim if result.runs_out_on is some(out_on) {
    result.runs_low_on is some(low_on) and not (out_on < low_on)
  }

  // What's needed is the most that any season takes.
  claim every need in needs { need.bands <= result.needed }
  claim if needs.is_empty() {
    result.needed == 0
  } else {
    any need in needs { need.bands == result.needed }
  }

  needed = needs.map(need => need.bands).max() else 0
  lacking = with_margin(needed, margin) - on_hand
  Advice {
    needed,
    runs_out_on: first_short_day(on_hand, needs, 0),
    runs_low_on: first_short_day(on_hand, needs, margin),
    strings: if lacking > 0 { lacking.ceil_div(length) } else { 0 },
  }
}

fn with_margin(bands: Int, margin: Percent) -> Int { (bands * (100 + margin)).ceil_div(100) }

fn first_short_day(on_hand: Size, needs: [Need], margin: Percent) -> Date? {
  claim is_first_short_day(result, on_hand, needs, margin)

  needs.filter(need => with_margin(need.bands, margin) > on_hand).map(need => need.day).min()
}
