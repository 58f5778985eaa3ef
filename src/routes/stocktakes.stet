// What banders found in a kit at the end of a day.
import error
import format { Flat }
import json { Json }
import sql { Row }
import time { Date }
import server/db { Page, Tx }
import server/http { Created }
import server/row_ids { Id }
import server/verbs { Verbs }
import ../access { Leader, Member, Stocktakes }
import ../inputs { Note, Only, Paging }
import ../queries/last_found
import ../rules/codes { BandNumber }

pub fn add_routes(edit router: http.Router<Text>) {
  router.query("GET /stocktakes", list)
  router.with(http.Options { cpu: 5s }, group => {
    group.change("POST /stocktakes", record)
    group.change("POST /stocktakes/:id/strike", strike)
  })
}

const max_runs = 100

// The ends are text, so that one that can't be a number is refused like any other that isn't ours.
data WrittenRun { first: Text, last: Text }
data NewStocktake is Json { kit_id: Int, day: Date, runs: List<WrittenRun> }

data Stocktake {
  id: Id<Stocktakes>,
  kit_id: Int,
  day: Date,
  recorded_by: Int,
  is_struck: Bool,
  note: Text?,  // why it was struck
}

Stocktake is Json, Row

data Ends is Json, Row { first: BandNumber, last: BandNumber }
data StocktakeView is Json { stocktake: Flat<Stocktake>, runs: List<Ends> }
StocktakeView is row_ids.Searchable { skip runs }  // They last as long as their stocktake.

data Place is Row { number: BandNumber, string_id: Int, position: Int }
data PlacedRun is Row { ends: Ends, string_id: Int, first_position: Int, last_position: Int }
data RunRow is Row { stocktake_id: Int, line: Int, placed: PlacedRun }

fn PlacedRun.overlaps(self, other: PlacedRun) -> Bool {
  @string_id == other.string_id
    and @first_position <= other.last_position
    and other.first_position <= @last_position
}

fn record(member: Member, edit tx: Tx, new: NewStocktake) -> Created<StocktakeView> {
  inputs.check_kit(edit tx, new.kit_id)
  inputs.check_has_come("day", new.day)
  runs = place_runs(edit tx, new.runs)

  stocktake = tx.execute_one<Stocktake>("""
    insert into {access.stocktakes_for(member)} (kit_id, day, recorded_by)
    values ({new.kit_id}, {new.day}, {access.account_id(member.id)})
    on conflict do nothing returning *
    """)
    else fail error.conflict("That kit has a stocktake for that day.", code: "already_taken")

  rows = List.filled_by(runs.size, line => {
    RunRow { stocktake_id: stocktake.id.value, line, placed: runs[line] }
  })

  _ = tx.insert_all(access.found_runs_for(member), rows)
  last_found.add(edit tx, member, stocktake.id.value)
  Created(StocktakeView { stocktake: Flat(stocktake), runs: runs.map(placed => placed.ends) })
}

// Finds where each run is on its string, or refuses them all.
fn place_runs(edit tx: Tx, written: [WrittenRun]) -> List<PlacedRun> {
  if written.size > max_runs { fail inputs.invalid("runs", "can't be more than 100") }
  ends = written.flat_map(run => [run.first, run.last].filter_map(end => BandNumber.read(end)))
  places = tx.all<Place>("select * from {access.bands()} where number = any({ends})")

  var runs = List<PlacedRun>()
  for run in written {
    (first, last) = (place_of(run.first, places), place_of(run.last, places))
    if first.string_id != last.string_id or first.position > last.position {
      fail inputs.invalid("runs", "must each have their ends in order on one string")
    }

    placed = PlacedRun {
      ends: Ends { first: first.number, last: last.number },
      string_id: first.string_id,
      first_position: first.position,
      last_position: last.position,
    }

    if runs.any(other => other.overlaps(placed)) { fail inputs.invalid("runs", "can't overlap") }
    runs.push(placed)
  }

  runs
}

fn place_of(end: Str, places: [Place]) -> Place {
  number = BandNumber.read(end)
  places.first_where(place => place.number == number)
    else fail inputs.invalid("runs", "must begin and end with bands that were received")
}

data Filter is http.Query { kit_id: Int? = none, day: Date? = none }

fn list(
  _: Member,
  edit tx: Tx,
  _: Only<Filter, Paging>,
  filter: Filter,
  paging: Paging,
) -> Page<StocktakeView> {
  var rows = access.stocktakes()
  if filter.kit_id is some(id) { rows = rows.where("kit_id = {id}") }
  if filter.day is some(day) { rows = rows.where("day = {day}") }
  page = tx.page<Stocktake>(rows, "id", paging.page())
  Page { items: with_runs(edit tx, page.items), next: page.next }
}

fn with_runs(edit tx: Tx, stocktakes: [Stocktake]) -> List<StocktakeView> {
  ids = stocktakes.map(stocktake => stocktake.id.value)
  rows = tx.all<RunRow>(
    "select * from {access.found_runs()} where stocktake_id = any({ids}) order by line"
  )

  var runs = Map.of(ids, id => (id, List<Ends>()))
  for each in rows { runs[each.stocktake_id].push(each.placed.ends) }
  stocktakes.map(each => StocktakeView { stocktake: Flat(each), runs: runs[each.id.value] })
}

data Strike is Json { note: Note }

fn strike(leader: Leader, edit tx: Tx, id: Int, given: Strike) -> StocktakeView {
  stocktakes = access.stocktakes_to_strike(leader)
  stocktake = error.found(tx.find<Stocktake>(stocktakes, id))
  if stocktake.is_struck {
    fail error.conflict("That stocktake was already struck.", code: "already_struck")
  }

  struck = Stocktake { ..stocktake, is_struck: true, note: given.note }
  tx.save(stocktakes, stocktake, struck)
  last_found.remove(edit tx, leader, id)
  with_runs(edit tx, [struck])[0]
}
