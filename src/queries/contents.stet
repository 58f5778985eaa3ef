// The bands that the books have left in a kit.
import sql { Row }
import time { Date }
import ../access { Checkouts }
import ../rules/codes { BandNumber, BandSize }

pub data KitBand is Row { size: BandSize, string_id: Int, position: Int, number: BandNumber }

// Returns the bands that the books have left on those checkouts' strings at the end of that day.
pub fn bands_left(checkouts: sql.Rows<Checkouts>, day: Date) -> sql.Rows<KitBand> {
  """
    select band_string.size, band.string_id, band.position, band.number
    from {access.strings()} join {access.bands()} on band.string_id = band_string.id
    where band_string.id in (select string_id from {checkouts})
      and not exists (
        select 1 from {access.entries()}
        where entry.used = band.number and entry.standing = 'counted' and entry.day <= {day})
    """
}

pub fn of_kit(kit_id: Int, day: Date) -> sql.Rows<KitBand> {
  still_out = access.checkouts()
    .where("kit_id = {kit_id} and out_on <= {day} and (back_on is null or back_on > {day})")
  bands_left(still_out, day)
}
