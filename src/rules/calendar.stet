// Lays an earlier year's catches over the days of the coming season.
import time { Date }
import ./codes { BandSize, SpeciesCode }
import ./demand { Catch }

// Both ends are included.
pub data Days { first: Date, last: Date }

spec fn is_among(day: Date, days: Days) -> Bool { not (day < days.first) and not (days.last < day) }

// February 29 becomes the 28th in a year that has none.
spec fn falls_on(day: Date, years: Int, moved: Date) -> Bool {
  has_no_such_day = day.month == 2 and day.day == 29 and not time.is_leap_year(moved.year)
  moved.year == day.year + years
    and moved.month == day.month
    and moved.day == if has_no_such_day { 28 } else { day.day }
}

pub fn plus_years(day: Date, years: Int) -> Date {
  claim falls_on(day, years, result)

  day.plus_months(12 * years) else panic("it's within decades of today")
}

// Returns the days of an earlier year whose catches `replayed` needs.
pub fn Days.earlier(self, years_ago: Int) -> Days {
  // No day that falls in the coming season is left out.
  claim every day: Date {
    every moved: Date {
      if falls_on(day, years_ago, moved) and is_among(moved, self) { is_among(day, result) }
    }
  }

  // The extra day is for a February 29, which moves to the 28th.
  last = plus_years(@last, -years_ago).plus_days(1) else panic("it's within decades of today")
  Days { first: plus_years(@first, -years_ago), last }
}

spec fn birds_falling_on(
  day: Date,
  species: SpeciesCode,
  size: BandSize?,
  catches: [Catch],
  years: Int,
) -> Int {
  catches.sum(caught => {
    is_alike = caught.species == species and caught.size == size
    if is_alike and falls_on(caught.day, years, day) { caught.birds } else { 0 }
  })
}

// Moves an earlier year's catches to the coming season, and drops those that fall outside it.
pub fn Days.replayed(self, catches: [Catch], years_ago: Int) -> List<Catch> {
  claim every moved in result { is_among(moved.day, self) }

  // Each day of the season gets all the birds of each species and size that fall on it, and no
  // more.
  claim every day: Date {
    every species: SpeciesCode {
      every size: BandSize? {
        if is_among(day, self) {
          birds_falling_on(day, species, size, result, 0)
            == birds_falling_on(day, species, size, catches, years_ago)
        }
      }
    }
  }

  catches
    .map(caught => Catch { ..caught, day: plus_years(caught.day, years_ago) })
    .filter(caught => @first <= caught.day <= @last)
}
