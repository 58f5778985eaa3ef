// The bands that the books have left in a kit.
import sql
import time { Date }
import ../access
import ./runs { PlacedBand }

// Returns the unused bands of the strings that the kit still has at the end of that day.
// `missing.bands` has to agree with this about which are unused.
pub fn of_kit(kit_id: Int, day: Date) -> sql.Rows<PlacedBand> {
  still_out = access.checkouts()
    .where("kit_id = {kit_id} and out_on <= {day} and (back_on is null or back_on > {day})")

  """
    select band.string_id, band_string.size, band.position, band.number
    from {access.strings()} join {access.bands()} on band.string_id = band_string.id
    where band_string.id in (select string_id from {still_out})
      and not exists (
        select 1 from {access.entries()}
        where entry.used = band.number and entry.standing = 'counted' and entry.day <= {day})
    """
}
