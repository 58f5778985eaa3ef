// Suggests corrections, by loading the evidence that rules/suggestions.stet weighs.
import sql
import server/db { Tx }
import ../access
import ../rules/codes { BandNumber }
import ../rules/ledger { Band, Entry }
import ../rules/slips
import ../rules/suggestions { Evidence, Suggestion, Suspect, Taking }
import ./missing
import ./records
import ./runs { Run }

// Returns the suggestions for a held or contradicted entry, which uses the band `written`. When a
// number is repeated, the entry that came first is as likely to be the wrong one.
pub fn suggest_for_entry(edit tx: Tx, entry_id: Int, written: BandNumber) -> List<Suggestion> {
  entries = tx.all<Entry>("""
    select * from {access.entries()}
    where used = {written} and (id = {entry_id} or standing = 'counted')
    """)
  suspects = load_suspects(edit tx, entries)
  if not suspects.any(suspect => suspect.names_wrong_band()) { return [] }

  candidates = records.load_bands(edit tx, slips.near(written)).values()
  load(edit tx, suspects, candidates).explain_number()
}

// Of the entries that have one number, only this many are blamed for a skip, beginning with the one
// that counts. The rest are held, so they get suggestions as conflicts.
const max_repeats = 20

// Returns the suggestions for a run of skipped or missing bands. Only its ends are tried, since a
// band from its middle would leave a gap on both sides.
pub fn suggest_for_gap(edit tx: Tx, run: Run) -> List<Suggestion> {
  ends = records.load_bands(edit tx, [run.first, run.last]).values()
  miscopies = ends.flat_map(band => slips.near(band.number))
  entries = tx.all<Entry>("""
    select * from (
      select entry.*, row_number() over (partition by used order by standing = 'held', id) as repeats
      from {access.entries()}
      where used = any({miscopies}) and standing <> 'struck' and exists (
        select 1 from {access.checkouts()}
        where checkout.string_id = {run.string_id} and {covers_entry()})
    ) nearby where repeats <= {max_repeats}
    """)

  suspects = load_suspects(edit tx, entries)
  load(edit tx, suspects, ends).explain_gap()
}

fn load(edit tx: Tx, take suspects: List<Suspect>, take candidates: List<Band>) -> Evidence {
  entry_ids = suspects.map(suspect => suspect.entry.id)
  absent = missing.load_before(edit tx, entry_ids, candidates.map(band => band.number))
  string_ids = candidates.filter_map(band => band.stock?.string_id)
    + suspects.filter_map(suspect => suspect.band.stock?.string_id)
  takings = load_takings(edit tx, Set.of(string_ids).keys())
  Evidence { suspects, candidates, missing: absent, takings }
}

// The entries have to be ones that use a band.
fn load_suspects(edit tx: Tx, entries: [Entry]) -> List<Suspect> {
  bands = records.load_bands(edit tx, entries.map(entry => entry.written.band))
  var suspects = List<Suspect>()
  for entry in entries {
    wearable = records.wearable_sizes(edit tx, entry.written)
    band = bands[entry.written.band].outline().without(entry)
    suspects.push(Suspect { entry, band, wearable })
  }

  suspects
}

// Returns the order in which these strings were used. A held entry from a kit that didn't have the
// string says nothing about that.
fn load_takings(edit tx: Tx, string_ids: [Int]) -> List<Taking> {
  tx.all<Taking>("""
    select entry.day, entry.line, band.string_id, band.position,
      entry.kind in ('lost', 'destroyed') as is_spoiled
    from {access.bands()} join {access.entries()} on entry.used = band.number
    where band.string_id = any({string_ids}) and entry.standing <> 'struck' and exists (
      select 1 from {access.checkouts()}
      where checkout.string_id = band.string_id and {covers_entry()})
    order by entry.day, entry.line
    """)
}

type OnCheckoutAndEntry {}

// Says that the entry's kit had the checkout's string on the entry's day.
fn covers_entry() -> sql.Fragment<OnCheckoutAndEntry> {
  """
    checkout.kit_id = entry.kit_id
      and entry.day between checkout.out_on and coalesce(checkout.back_on, entry.day)
    """
}
