// Holds the entries that rested on one that has just been struck, by a leader or by a withdrawal.
import sql
import server/db { Tx }
import ../access { Entries }
import ../rules/codes { BandNumber }
import ../rules/ledger { Entry, Problem, SheetLine }
import ./records

// Holds the entries that have a bird wearing a band whose fitting is now struck, or no longer
// agrees with them. If that's a replacement, its new band's entries follow. Returns their ids.
pub fn hold(
  edit tx: Tx,
  entries: sql.Writable<Entries, sql.Everyone>,
  take freed: List<BandNumber>,
) -> List<Int> {
  var held = List<Int>()
  while freed.pop() is some(number) {
    for (entry, problems) in find(edit tx, number) {
      tx.must_change("""
        update {entries}
        set standing = 'held', problems = {problems}::text[] where id = {entry.id}
        """)
      held.push(entry.id)
      if entry.written.used() is some(new_band) { freed.push(new_band) }
    }
  }

  held
}

// Replacements on one day can form a ring, in which each takes off the band that the last put on.
// They all agree, but nothing says how the bird got its first band.
fn find(edit tx: Tx, number: BandNumber) -> List<(Entry, List<Problem>)> {
  band = records.load_bands(edit tx, [number])[number]
  if band.fitting() is some(fitting) and closes_ring(edit tx, fitting.written) {
    return [(fitting, [:not_on_a_bird])]
  }

  ledger.unfounded(band)
}

// Follows a bird's bands back. Each is replaced only once, so the trail can't loop without coming
// back to its start.
fn closes_ring(edit tx: Tx, fitting: SheetLine) -> Bool {
  var earlier = fitting.old_band
  while earlier is some(number) {
    if number == fitting.band { return true }
    earlier = records.load_bands(edit tx, [number])[number].fitting()?.written.old_band
  }

  false
}
