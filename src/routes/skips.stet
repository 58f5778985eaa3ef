// Lists the numbers that were passed over on a string, and the entries that may have meant them.
import format { Flat }
import json { Json }
import sql
import server/db { Page, Tx }
import server/http
import server/verbs { Verbs }
import ../access { Member }
import ../inputs { Only, ShortPaging }
import ../queries/evidence
import ../queries/runs { Run }
import ../queries/supply { Unused }
import ../rules/suggestions { Suggestion }

pub fn add_routes(edit router: http.Router<Text>) {
  router.with(http.Options { cpu: 5s }, group => group.query("GET /skips", list))
}

// Along a run, position and rank go up together, so their difference tells runs apart.
fn skipped_runs(bands: sql.Rows<Unused>) -> sql.Rows<Run> {
  """
    select string_id, size, min(number) as first, max(number) as last, count(*) as count
    from (
      select unused.string_id, band_string.size, unused.number,
        unused.position - rank() over (partition by unused.string_id order by unused.position) as run
      from {bands} unused join {access.strings()} on band_string.id = unused.string_id
      where unused.is_skipped
    ) skipped
    group by string_id, size, run
    """
}

data Skip is Json { run: Flat<Run>, suggestions: List<Suggestion> }

fn list(_: Member, edit tx: Tx, _: Only<ShortPaging>, paging: ShortPaging) -> Page<Skip> {
  skipped = skipped_runs(supply.unused(edit tx))
  page = tx.page<Run>(skipped, "string_id, first", paging.page())
  items = page.items.map(run => Skip {
    run: Flat(run),
    suggestions: evidence.suggest_for_gap(edit tx, run),
  })

  Page { items, next: page.next }
}
