// Why the running totals in `daily_totals` equal `taken_by`, which works each day out afresh, and
// why advice on the needs is advice on the seasons.
part of demand

// Each total that changed is noted under `day`, and no other day is touched.
spec fn notes_changes(before: Totals, after: Totals, day: Date) -> Bool {
  (every size: BandSize {
    after.by_day.get((size, day)) is some(total) and total == after.so_far(size)
      or (after.by_day.get((size, day)) == before.by_day.get((size, day))
        and after.so_far(size) == before.so_far(size))
  })
    and every size: BandSize {
      every other: Date {
        other == day or after.by_day.get((size, other)) == before.by_day.get((size, other))
      }
    }
}

// Each total is right for its day.
spec fn are_right(by_day: Map<(BandSize, Date), Int>, catches: [Catch], shares_of: Shares) -> Bool {
  every size: BandSize {
    every day: Date {
      if by_day.get((size, day)) is some(total) { total == taken_by(day, size, catches, shares_of) }
    }
  }
}

// Whatever has been taken by any day is there, under that day or an earlier one.
spec fn are_complete(
  by_day: Map<(BandSize, Date), Int>,
  catches: [Catch],
  shares_of: Shares,
) -> Bool {
  every size: BandSize {
    every day: Date {
      taken = taken_by(day, size, catches, shares_of)
      taken == 0 or any noted: Date {
        not (day < noted) and by_day.get((size, noted)) is some(total) and total == taken
      }
    }
  }
}

// Says that `totals` is right for the catches that are done, none of which is later than `now`.
spec fn is_up_to(now: Date, totals: Totals, done: [Catch], shares_of: Shares) -> Bool {
  (every caught in done { not (now < caught.day) })
    and (every size: BandSize { totals.so_far(size) == taken_by(now, size, done, shares_of) })
    and (every size: BandSize {
      every day: Date {
        if now < day { totals.by_day.get((size, day)) is none }
      }
    })
    and are_right(totals.by_day, done, shares_of)
    and are_complete(totals.by_day, done, shares_of)
}

proof fn nothing_taken(shares_of: Shares) {
  claim every size: BandSize {
    every day: Date { taken_by(day, size, [], shares_of) == 0 }
  }
}

proof fn order_is_ignored(a: [Catch], b: [Catch], shares_of: Shares) {
  require is_permutation(a, b)
  claim every size: BandSize {
    every day: Date {
      taken_by(day, size, a, shares_of) == taken_by(day, size, b, shares_of)
    }
  }
}

// Nothing more is taken after the last catch.
proof fn level_after(now: Date, day: Date, size: BandSize, done: [Catch], shares_of: Shares) {
  require every caught in done { not (now < caught.day) }
  claim if not (day < now) {
    taken_by(day, size, done, shares_of) == taken_by(now, size, done, shares_of)
  }
}

// The bands of one size that a catch takes, if its species has had `birds` split already.
spec fn added_by(caught: Catch, birds: Int, size: BandSize, shares_of: Shares) -> Int {
  if caught.size is some(known) {
    return if known == size { caught.birds } else { 0 }
  }

  among = shares_of.get(caught.species) else return 0
  bands_for(birds + caught.birds, size, among) - bands_for(birds, size, among)
}

// A catch only adds its own bands, from its own day on.
proof fn taken_with(caught: Catch, day: Date, size: BandSize, done: [Catch], shares_of: Shares) {
  spec birds = birds_by(day, caught.species, done)
  claim taken_by(day, size, done + [caught], shares_of)
    == taken_by(day, size, done, shares_of)
      + if day < caught.day { 0 } else { added_by(caught, birds, size, shares_of) }
}

proof fn one_more_catch(
  now: Date,
  before: Totals,
  after: Totals,
  done: [Catch],
  caught: Catch,
  shares_of: Shares,
) {
  require is_up_to(now, before, done, shares_of), not (caught.day < now)
  require notes_changes(before, after, caught.day)
  require every size: BandSize {
    birds = birds_by(now, caught.species, done)
    after.so_far(size) == before.so_far(size) + added_by(caught, birds, size, shares_of)
  }

  claim is_up_to(caught.day, after, done + [caught], shares_of)

  prove every size: BandSize {
    every day: Date {
      taken_by(day, size, done + [caught], shares_of)
        == if day < caught.day { taken_by(day, size, done, shares_of) } else { after.so_far(size) }
    }
  } by {
    taken_with(caught, day, size, done, shares_of)
    level_after(now, day, size, done, shares_of)
  }
}

proof fn none_comes_back(day: Date, size: BandSize, catches: [Catch], shares_of: Shares) {
  about taken_by(day, size, catches, shares_of)
  claim taken_by(day, size, catches, shares_of) >= 0
}

proof fn needs_stand_for_seasons(
  all: Demand,
  size: BandSize,
  needs: [Need],
  stock: Int,
  margin: Int,
) {
  require stock >= 0, margin >= 0
  require every need: Need { needs.has(need) == has_need(all.needs, size, need) }

  claim every need in needs { need.bands >= 0 }
  claim every need in needs {
    covers(stock, need, margin) or all.is_short_on(need.day, size, stock, margin)
  }

  claim every day: Date {
    if all.is_short_on(day, size, stock, margin) {
      any need in needs { not (day < need.day) and not covers(stock, need, margin) }
    }
  }
}
