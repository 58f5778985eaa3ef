// Compares a stocktake with what it should have found, as the books stand now.
import error
import format { Flat }
import json { Json }
import sql { Row }
import time { Date }
import server/db { Page, Tx }
import server/http
import server/verbs { Verbs }
import ../access { Member }
import ../inputs { Only, ShortPaging }
import ../queries/contents
import ../queries/evidence
import ../queries/missing
import ../queries/runs { Run }
import ../rules/suggestions { Suggestion }

pub fn add_routes(edit router: http.Router<Text>) {
  router.with(
    http.Options { cpu: 5s },
    group => group.query("GET /stocktakes/:id/differences", list),
  )
}

data Stocktake is Row { id: Int, day: Date, is_struck: Bool }

type Kind = missing | still_there | stray
Kind is Json, Row

// Only a band that's `still_there` has an `entry_id`, which is the entry that it contradicts.
data Difference is Json, Row { kind: Kind, run: Flat<Run>, entry_id: Int? }
data Explained is Json { difference: Flat<Difference>, suggestions: List<Suggestion> }

fn list(
  _: Member,
  edit tx: Tx,
  id: Int,
  _: Only<ShortPaging>,
  paging: ShortPaging,
) -> Page<Explained> {
  stocktake = error.found(tx.find<Stocktake>(access.stocktakes(), id))
  if stocktake.is_struck { return Page { items: [], next: none } }

  page = tx.page<Difference>(differences(stocktake), "string_id, first", paging.page())
  items = page.items.map(each => Explained {
    difference: Flat(each),
    suggestions: suggest(edit tx, each),
  })

  Page { items, next: page.next }
}

// A band differs if it's on just one of the two sides. Along a run, position and rank go up
// together, so their difference tells runs apart.
fn differences(stocktake: Stocktake) -> sql.Rows<Difference> {
  expected = access.checkouts().where("""
    id in (
      select checkout_id from {missing.compared()} compared where stocktake_id = {stocktake.id})
    """)

  """
    select kind, string_id, size, min(number) as first, max(number) as last, count(*) as count,
      entry_id
    from (
      select *, position - rank() over (partition by string_id, kind order by position) as run
      from (
        select odd.*, band_string.size, entry.id as entry_id,
          case when not odd.was_found then 'missing'
            when entry.id is not null then 'still_there' else 'stray' end as kind
        from (
          select string_id, position, number, bool_or(was_found) as was_found
          from (
            select string_id, position, number, false as was_found
            from {contents.bands_left(expected, stocktake.day)} expected
            union all
            select band.string_id, band.position, band.number, true
            from {access.found_runs()} join {access.bands()} on band.string_id = found_run.string_id
              and band.position between found_run.first_position and found_run.last_position
            where found_run.stocktake_id = {stocktake.id}
          ) sides
          group by string_id, position, number having count(*) = 1
        ) odd
          join {access.strings()} on band_string.id = odd.string_id
          left join {access.entries()} on entry.used = odd.number and entry.standing = 'counted'
            and entry.day <= {stocktake.day}
      ) sorted
    ) ranked
    group by kind, string_id, size, run, entry_id
    """
}

fn suggest(edit tx: Tx, difference: Difference) -> List<Suggestion> {
  run = difference.run.value
  match difference.kind {
    :missing => evidence.suggest_for_gap(edit tx, run)
    :still_there => {
      entry_id = difference.entry_id else panic("an entry uses it")
      evidence.suggest_for_entry(edit tx, entry_id, run.first)
    }
    :stray => []
  }
}
