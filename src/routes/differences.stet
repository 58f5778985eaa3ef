// Compares a stocktake with what it should have found, as the books stand now.
import error
import format { Flat }
import json { Json }
import sql { Row }
import time { Date }
import server/db { Page, Tx }
import server/http
import server/verbs { Verbs }
import ../access { Entries, Member }
import ../inputs { Only, ShortPaging }
import ../queries/evidence
import ../queries/missing
import ../queries/runs { PlacedBand, Run }
import ../rules/suggestions { Suggestion }

pub fn add_routes(edit router: http.Router<Text>) {
  router.with(
    http.Options { cpu: 5s },
    group => group.query("GET /stocktakes/:id/differences", list),
  )
}

data Stocktake is Row { id: Int, day: Date, is_struck: Bool }

type Kind = missing | still_there | stray
Kind is Json, Row

// Only a band that's `still_there` has an `entry_id`, which is the entry that it contradicts.
data Difference is Json, Row { kind: Kind, run: Flat<Run>, entry_id: Int? }
data Explained is Json { difference: Flat<Difference>, suggestions: List<Suggestion> }

fn list(
  _: Member,
  edit tx: Tx,
  id: Int,
  _: Only<ShortPaging>,
  paging: ShortPaging,
) -> Page<Explained> {
  stocktake = error.found(tx.find<Stocktake>(access.stocktakes(), id))
  if stocktake.is_struck { return Page { items: [], next: none } }

  page = tx.page<Difference>(differences(stocktake), "string_id, first", paging.page())
  items = page.items.map(each => Explained {
    difference: Flat(each),
    suggestions: suggest(edit tx, each),
  })

  Page { items, next: page.next }
}

// Each band that's `still_there` is listed by itself, since it has an entry of its own.
fn differences(stocktake: Stocktake) -> sql.Rows<Difference> {
  """
    select 'missing' as kind, run.*, null::bigint as entry_id
    from {runs.of(missing.from_stocktake(stocktake.id))} run
    union all
    select 'stray', run.*, null from {runs.of(strays_in(stocktake))} run
    union all
    select 'still_there', string_id, found.size, number, number, 1, entry.id
    from {found_in(stocktake)} found join {counted_by(stocktake.day)} on entry.used = found.number
    """
}

// Returns the unused bands that it found on strings that it isn't compared with.
fn strays_in(stocktake: Stocktake) -> sql.Rows<PlacedBand> {
  """
    select * from {found_in(stocktake)} found
    where string_id not in (
        select string_id from {missing.compared()} compared where stocktake_id = {stocktake.id})
      and not exists (select 1 from {counted_by(stocktake.day)} where entry.used = found.number)
    """
}

fn found_in(stocktake: Stocktake) -> sql.Rows<PlacedBand> {
  """
    select found_run.string_id, band_string.size, band.position, band.number
    from {access.found_runs()}
      join {access.strings()} on band_string.id = found_run.string_id
      join {access.bands()} on band.string_id = band_string.id
        and band.position between found_run.first_position and found_run.last_position
    where found_run.stocktake_id = {stocktake.id}
    """
}

fn counted_by(day: Date) -> sql.Rows<Entries> {
  access.entries().where("standing = 'counted' and day <= {day}")
}

fn suggest(edit tx: Tx, difference: Difference) -> List<Suggestion> {
  run = difference.run.value
  match difference.kind {
    :missing => evidence.suggest_for_gap(edit tx, run)
    :still_there => {
      entry_id = difference.entry_id else panic("an entry uses it")
      evidence.suggest_for_entry(edit tx, entry_id, run.first)
    }
    :stray => []
  }
}
