// Runs of bands that are next to each other on a string.
import json { Json }
import sql { Row }
import ../rules/codes { BandNumber, BandSize }

// A band, and where it is on its string.
pub data PlacedBand is Row { string_id: Int, size: BandSize, position: Int, number: BandNumber }

pub data Run is Json, Row {
  string_id: Int,
  size: BandSize,
  first: BandNumber,
  last: BandNumber,
  count: Int,
}

// Groups the bands into runs that are as long as they can be. No band may be given twice. Along a
// run, position and rank go up together, so their difference tells runs apart.
pub fn of(bands: sql.Rows<PlacedBand>) -> sql.Rows<Run> {
  """
    select string_id, size, min(number) as first, max(number) as last, count(*) as count
    from (
      select *, position - rank() over (partition by string_id order by position) as shift
      from {bands} placed
    ) ranked
    group by string_id, size, shift
    """
}
