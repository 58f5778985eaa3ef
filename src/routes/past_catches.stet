// Daily totals of birds that were banded before the station kept its entries here.
import json { Json }
import sql { Row }
import time { Date }
import server/db { Tx }
import server/http
import server/verbs { Verbs }
import ../access { Leader, Member }
import ../inputs
import ../rules/codes { SpeciesCode }

pub fn add_routes(edit router: http.Router<Text>) {
  router.with(http.Options { max_body: 2_000_000, cpu: 5s }, group => {
    group.change("PUT /past-catches/:year", set_year)
    group.query("GET /past-catches/:year", show_year)
  })
}

type Year = Int where 1 <= it <= 9999
type Birds = Int where 0 <= it <= 100_000

data Total is Json, Row { day: Date, species: SpeciesCode, birds: Birds }
data Totals is Json { catches: List<Total> }

fn in_year(year: Year) -> sql.Fragment<Total> {
  "day between {Date { year, month: 1, day: 1 }} and {Date { year, month: 12, day: 31 }}"
}

// Replaces all of that year's totals.
fn set_year(leader: Leader, edit tx: Tx, year: Year, new: Totals) {
  known = Set.of(tx.all<SpeciesCode>("select code from {access.species()}"))
  var seen = Set<(Date, SpeciesCode)>()
  for at, total in new.catches {
    field = "catches[{at}]"
    if total.day.year != year { fail inputs.invalid("{field}.day", "isn't in that year") }
    inputs.check_has_come("{field}.day", total.day)
    if not known.has(total.species) {
      fail inputs.invalid("{field}.species", "isn't one of the station's species")
    }

    if seen.has((total.day, total.species)) {
      fail inputs.invalid(field, "repeats a day and species")
    }

    seen.add((total.day, total.species))
  }

  tx.execute("delete from {access.past_catches_for(leader)} where {in_year(year)}")
  _ = tx.insert_all(access.past_catches_for(leader), new.catches)
}

fn show_year(_: Member, edit tx: Tx, year: Year) -> Totals {
  Totals {
    catches: tx.all<Total>(
      "select * from {access.past_catches()} where {in_year(year)} order by day, species"
    ),
  }
}
