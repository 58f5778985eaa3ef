// Loads what's needed to suggest corrections.
import sql { Row }
import server/db { Tx }
import ../access
import ../routes/stocktakes
import ../rules/codes { BandNumber }
import ../rules/ledger { Band, Entry }
import ../rules/suggestions { Suspect, Taking }
import ./records

// The entries have to be ones that use a band. Only the `candidates` may be suggested for them.
pub fn load_suspects(edit tx: Tx, entries: [Entry], candidates: [BandNumber]) -> List<Suspect> {
  bands = records.load_bands(edit tx, entries.map(entry => entry.written.band))
  gone = load_gone(edit tx, entries.map(entry => entry.id), candidates)
  var suspects = List<Suspect>()
  for entry in entries {
    wearable = records.wearable_sizes(edit tx, entry.written)
    band = bands[entry.written.band].outline().without(entry)
    suspects.push(Suspect { entry, band, wearable, gone: gone[entry.id] })
  }

  suspects
}

data Gone is Row { entry_id: Int, number: BandNumber }

// Returns each entry's `Suspect.gone`, from among those numbers.
fn load_gone(edit tx: Tx, entry_ids: [Int], numbers: [BandNumber]) -> Map<Int, List<BandNumber>> {
  rows = tx.all<Gone>("""
    select entry.id as entry_id, band.number
    from {access.entries()}
      cross join lateral (
        select stocktake.id from {access.stocktakes()}
        where stocktake.kit_id = entry.kit_id and stocktake.day < entry.day
          and not stocktake.is_struck
        order by stocktake.day desc limit 1) latest
      join {stocktakes.compared()} compared on compared.stocktake_id = latest.id
      join {access.bands()} on band.string_id = compared.string_id
    where entry.id = any({entry_ids}) and band.number = any({numbers}) and not exists (
      select 1 from {access.found_runs()}
      where found_run.stocktake_id = latest.id and found_run.string_id = band.string_id
        and band.position between found_run.first_position and found_run.last_position)
    """)

  var gone = Map.of(entry_ids, id => (id, List<BandNumber>()))
  for each in rows { gone[each.entry_id].push(each.number) }
  gone
}

// Returns the order in which these bands' strings were used. A held entry from a kit that didn't
// have the string says nothing about that.
pub fn load_takings(edit tx: Tx, bands: [Band]) -> List<Taking> {
  string_ids = Set.of(bands.filter_map(band => band.stock?.string_id)).keys()
  tx.all<Taking>("""
    select entry.day, entry.line, band.string_id, band.position,
      entry.kind in ('lost', 'destroyed') as is_spoiled
    from {access.bands()} join {access.entries()} on entry.used = band.number
    where band.string_id = any({string_ids}) and entry.standing <> 'struck' and exists (
      select 1 from {access.checkouts()}
      where checkout.string_id = band.string_id and checkout.kit_id = entry.kit_id
        and entry.day between checkout.out_on and coalesce(checkout.back_on, entry.day))
    order by entry.day, entry.line
    """)
}
