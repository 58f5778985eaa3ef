// Shows each held entry beside those that it conflicts with, and what may have been meant.
import json { Json }
import server/db { Page, Tx }
import server/http
import server/row
import server/verbs { Verbs }
import ../access { Member }
import ../inputs { Only, ShortPaging }
import ../queries/evidence
import ../queries/records { EntryView }
import ../rules/ledger { Problem }
import ../rules/suggestions { Suggestion }

pub fn add_routes(edit router: http.Router<Text>) {
  router.with(http.Options { cpu: 5s }, group => group.query("GET /conflicts", list))
}

const max_related = 100

data Conflict is Json {
  entry: EntryView,
  problems_now: List<Problem>,  // If there are none left, the leader can accept the entry.
  related: List<EntryView>,     // the other entries that name its bands, up to `max_related`
  related_count: Int,           // how many there are in all
  suggestions: List<Suggestion>,
}

fn list(_: Member, edit tx: Tx, _: Only<ShortPaging>, paging: ShortPaging) -> Page<Conflict> {
  page = tx.page<EntryView>(access.entries().where("standing = 'held'"), "id", paging.page())
  Page { items: page.items.map(held => investigate(edit tx, held)), next: page.next }
}

fn investigate(edit tx: Tx, held: EntryView) -> Conflict {
  written = held.written.value
  numbers = written.numbers()
  others =
    access.entries().where("(used = any({numbers}) or worn = any({numbers})) and id <> {held.id}")

  // If there are too many, this keeps those that it can conflict with: the counted entries that
  // used a band, and then the latest counted recaptures. Struck ones are the first to go.
  related = tx.all<EntryView>("""
    select * from (
      select * from {others}
      order by standing = 'struck', standing = 'held', used is null, day desc, line, id
      limit {max_related}
    ) kept order by day, line, id
    """)
  Conflict {
    entry: held,
    problems_now: records.problems_of(edit tx, written),
    related,
    related_count: row.required(tx.one<Int>("select count(*) from {others}")),
    suggestions: if written.used() is some(used) {
      evidence.suggest_for_entry(edit tx, held.id.value, used)
    } else {
      []
    },
  }
}
