// Loads what's needed to suggest corrections.
import server/db { Tx }
import ./access
import ./ledger { Band, Entry }
import ./records
import ./suggestions { Suspect, Taking }

// The entries have to be ones that use a band.
pub fn load_suspects(edit tx: Tx, entries: [Entry]) -> List<Suspect> {
  bands = records.load_bands(edit tx, entries.map(entry => entry.report.band))
  var suspects = List<Suspect>()
  for entry in entries {
    wearable = records.wearable_sizes(edit tx, entry.report)
    band = bands[entry.report.band].outline().without(entry)
    suspects.push(Suspect { entry, band, wearable })
  }

  suspects
}

// Returns the order in which these bands' strings were used. A held entry from a kit that didn't
// have the string says nothing about that.
pub fn load_takings(edit tx: Tx, bands: [Band]) -> List<Taking> {
  string_ids = Set.of(bands.filter_map(band => band.receipt?.string_id)).keys()
  tx.all<Taking>("""
    select entry.day, entry.line, band.string_id, band.position,
      entry.kind in ('lost', 'destroyed') as is_spoiled
    from {access.bands()} join {access.entries()} on entry.used = band.number
    where band.string_id = any({string_ids}) and entry.standing <> 'struck' and exists (
      select 1 from {access.checkouts()}
      where checkout.string_id = band.string_id and checkout.kit_id = entry.kit_id
        and entry.day between checkout.out_on and coalesce(checkout.back_on, entry.day))
    order by entry.day, entry.line
    """)
}
