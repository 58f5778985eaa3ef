// Lists the numbers that were passed over on a string, and the entries that may have meant them.
import format { Flat }
import json { Json }
import server/db { Page, Tx }
import server/http
import server/verbs { Verbs }
import ../access { Member }
import ../inputs { Only, ShortPaging }
import ../queries/evidence
import ../queries/runs { Run }
import ../queries/supply
import ../rules/suggestions { Suggestion }

pub fn add_routes(edit router: http.Router<Text>) {
  router.with(http.Options { cpu: 5s }, group => group.query("GET /skips", list))
}

data Skip is Json { run: Flat<Run>, suggestions: List<Suggestion> }

fn list(_: Member, edit tx: Tx, _: Only<ShortPaging>, paging: ShortPaging) -> Page<Skip> {
  skipped = runs.of(supply.skipped(edit tx))
  page = tx.page<Run>(skipped, "string_id, first", paging.page())
  items = page.items.map(run => Skip {
    run: Flat(run),
    suggestions: evidence.suggest_for_gap(edit tx, run),
  })

  Page { items, next: page.next }
}
