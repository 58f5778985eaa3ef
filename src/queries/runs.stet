// Runs of bands that are next to each other on a string.
import json { Json }
import sql { Row }
import ../rules/codes { BandNumber, BandSize }

pub data Run is Json, Row {
  string_id: Int,
  size: BandSize,
  first: BandNumber,
  last: BandNumber,
  count: Int,
}
