// Finds the numbers that were passed over on a string, and the entries that may have meant them.
import format { Flat }
import json { Json }
import sql { Row }
import time { Date }
import server/db { Page, Tx }
import server/http
import server/verbs { Verbs }
import ../access { Member }
import ../inputs { Only, ShortPaging }
import ../queries/evidence
import ../queries/last_found
import ../queries/records
import ../rules/codes { BandNumber, BandSize }
import ../rules/ledger { Entry }
import ../rules/slips
import ../rules/suggestions { Suggestion }

pub fn add_routes(edit router: http.Router<Text>) {
  router.with(http.Options { cpu: 5s }, group => group.query("GET /skips", list))
}

pub data Unused is Row {
  string_id: Int,
  position: Int,
  number: BandNumber,
  last_found_on: Date?,
  is_skipped: Bool,
}

// Returns the bands that no counted or held entry uses. One is skipped if it wasn't found on or
// after the first day that a later band on its string went on a bird. A band can be lost or
// destroyed anywhere on its string, so those say nothing about the others, and nor does a
// contradicted entry.
pub fn unused(edit tx: Tx) -> sql.Rows<Unused> {
  // After some years most strings are used up, and it's much quicker to leave those out first.
  string_ids = tx.all<Int>("""
    select distinct string_id from {access.bands()}
    where not exists (
      select 1 from {access.entries()}
      where entry.used = band.number and entry.standing <> 'struck')
    """)

  """
    select string_id, position, number, last_found_on,
      coalesce(last_found_on < passed_on, passed_on is not null) as is_skipped
    from (
      select band.string_id, band.position, band.number, found.day as last_found_on,
        entry.id is null as is_unused,
        min(entry.day) filter (
          where entry.standing = 'counted' and entry.kind in ('fitted', 'replaced')
            and (found.day is null or found.day < entry.day)
        ) over (partition by band.string_id order by band.position desc) as passed_on
      from {access.bands()}
        left join {access.entries()} on entry.used = band.number and entry.standing <> 'struck'
        left join {last_found.by_band(string_ids)} found
          on found.string_id = band.string_id and found.position = band.position
      where band.string_id = any({string_ids})
    ) known
    where is_unused
    """
}

// Neighboring bands that no entry accounts for, though a later one on their string went on a bird.
pub data Run is Json, Row {
  string_id: Int,
  size: BandSize,
  first: BandNumber,
  last: BandNumber,
  count: Int,
}

// Along a run, position and rank go up together, so their difference tells runs apart.
fn runs(bands: sql.Rows<Unused>) -> sql.Rows<Run> {
  """
    select string_id, size, min(number) as first, max(number) as last, count(*) as count
    from (
      select unused.string_id, band_string.size, unused.number,
        unused.position - rank() over (partition by unused.string_id order by unused.position) as run
      from {bands} unused join {access.strings()} on band_string.id = unused.string_id
      where unused.is_skipped
    ) skipped
    group by string_id, size, run
    """
}

data Skip is Json { run: Flat<Run>, suggestions: List<Suggestion> }

fn list(_: Member, edit tx: Tx, _: Only<ShortPaging>, paging: ShortPaging) -> Page<Skip> {
  skipped = runs(unused(edit tx))
  page = tx.page<Run>(skipped, "string_id, first", paging.page())
  items = page.items.map(run => Skip { run: Flat(run), suggestions: suggest(edit tx, run) })
  Page { items, next: page.next }
}

// Of the entries that have one number, only this many are blamed for a skip, beginning with the one
// that counts. The rest are held, so they get suggestions as conflicts.
const max_repeats = 20

// Only a run's ends are tried, since a band from its middle would leave a gap on both sides.
pub fn suggest(edit tx: Tx, run: Run) -> List<Suggestion> {
  ends = records.load_bands(edit tx, [run.first, run.last]).values()
  miscopies = ends.flat_map(band => slips.near(band.number))
  entries = tx.all<Entry>("""
    select * from (
      select entry.*, row_number() over (partition by used order by standing = 'held', id) as repeats
      from {access.entries()}
      where used = any({miscopies}) and standing <> 'struck' and exists (
        select 1 from {access.checkouts()}
        where checkout.string_id = {run.string_id} and checkout.kit_id = entry.kit_id
          and entry.day between checkout.out_on and coalesce(checkout.back_on, entry.day))
    ) nearby where repeats <= {max_repeats}
    """)

  suspects = evidence.load_suspects(edit tx, entries, [run.first, run.last])
  takings = evidence.load_takings(edit tx, ends + suspects.map(suspect => suspect.band))
  suggestions.ranked(suspects.flat_map(suspect => suspect.suggest_for_gap(ends, takings)))
}
