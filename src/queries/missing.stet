// The bands that are missing from a stocktake. `bands` is the definition, which the differences and
// the suggestions both read. `supply.load_on_hand` takes a shortcut for speed, and has to agree.
import sql { Row }
import time { Date }
import server/db { Tx }
import ../access
import ../rules/codes { BandNumber }
import ../rules/suggestions { Missing }
import ./runs { PlacedBand }

pub data Compared is Row { stocktake_id: Int, day: Date, string_id: Int }

// Pairs each stocktake that isn't struck with the strings that it's compared with. If one went out
// or came back that day, the days can't say which came first, so that goes by whether any of the
// string was found. A string that came back and went out again is there twice.
pub fn compared() -> sql.Rows<Compared> {
  """
    select stocktake.id as stocktake_id, stocktake.day, checkout.string_id
    from {access.stocktakes()} join {access.checkouts()} on checkout.kit_id = stocktake.kit_id
    where not stocktake.is_struck
      and stocktake.day between checkout.out_on and coalesce(checkout.back_on, 'infinity')
      and (stocktake.day not in (checkout.out_on, coalesce(checkout.back_on, 'infinity'))
        or checkout.string_id in (
          select string_id from {access.found_runs()} where found_run.stocktake_id = stocktake.id))
    """
}

data MissingBand is Row { stocktake_id: Int, band: PlacedBand }

// A band is missing from a stocktake that was compared with its string and didn't find it, unless a
// counted entry had used it by that day. Like its string in `compared`, it may be there twice.
fn bands() -> sql.Rows<MissingBand> {
  // If the left join were a `not exists`, Postgres would look up the found bands' entries too.
  """
    select compared.stocktake_id, band.string_id, band_string.size, band.position, band.number
    from {compared()} compared
      join {access.strings()} on band_string.id = compared.string_id
      join {access.bands()} on band.string_id = band_string.id
      left join {access.found_runs()}
        on found_run.stocktake_id = compared.stocktake_id and found_run.string_id = band.string_id
        and band.position between found_run.first_position and found_run.last_position
    where found_run.line is null and not exists (
      select 1 from {access.entries()}
      where entry.used = band.number and entry.standing = 'counted' and entry.day <= compared.day)
    """
}

pub fn from_stocktake(id: Int) -> sql.Rows<PlacedBand> {
  """
    select distinct string_id, size, position, number from {bands()} missing
    where stocktake_id = {id}
    """
}

// Returns which of the numbers were missing from the stocktake before each entry.
pub fn load_before(edit tx: Tx, entry_ids: [Int], numbers: [BandNumber]) -> Set<Missing> {
  Set.of(tx.all<Missing>("""
    select entry.id as entry_id, missing.number
    from {access.entries()}
      cross join lateral (
        select stocktake.id from {access.stocktakes()}
        where stocktake.kit_id = entry.kit_id and stocktake.day < entry.day
          and not stocktake.is_struck
        order by stocktake.day desc limit 1) previous
      join {bands()} missing on missing.stocktake_id = previous.id
    where entry.id = any({entry_ids}) and missing.number = any({numbers})
    """))
}
