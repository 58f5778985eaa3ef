// The bands that no entry uses: which of them were skipped, and how many are on hand.
import sql { Row }
import time { Date }
import server/db { Tx }
import ../access
import ../rules/codes { BandNumber, BandSize }
import ./last_found
import ./missing
import ./runs { PlacedBand }

data Unused is Row {
  string_id: Int,
  position: Int,
  number: BandNumber,
  last_found_on: Date?,
  is_skipped: Bool,
}

// Returns the bands that no counted or held entry uses. One is skipped if it wasn't found on or
// after the first day that a later band on its string went on a bird. A band can be lost or
// destroyed anywhere on its string, so those say nothing about the others, and nor does a
// contradicted entry.
fn unused(edit tx: Tx) -> sql.Rows<Unused> {
  // After some years most strings are used up, and it's much quicker to leave those out first.
  string_ids = tx.all<Int>("""
    select distinct string_id from {access.bands()}
    where not exists (
      select 1 from {access.entries()}
      where entry.used = band.number and entry.standing <> 'struck')
    """)

  """
    select string_id, position, number, last_found_on,
      coalesce(last_found_on < passed_on, passed_on is not null) as is_skipped
    from (
      select band.string_id, band.position, band.number, found.day as last_found_on,
        entry.id is null as is_unused,
        min(entry.day) filter (
          where entry.standing = 'counted' and entry.kind in ('fitted', 'replaced')
            and (found.day is null or found.day < entry.day)
        ) over (partition by band.string_id order by band.position desc) as passed_on
      from {access.bands()}
        left join {access.entries()} on entry.used = band.number and entry.standing <> 'struck'
        left join {last_found.by_band(string_ids)} found
          on found.string_id = band.string_id and found.position = band.position
      where band.string_id = any({string_ids})
    ) known
    where is_unused
    """
}

pub fn skipped(edit tx: Tx) -> sql.Rows<PlacedBand> {
  bands = unused(edit tx)
  """
    select string_id, size, position, number
    from {bands} unused join {access.strings()} on band_string.id = unused.string_id
    where is_skipped
    """
}

data OnHand is Row { size: BandSize, count: Size }

// Counts the unused bands in the store and the kits. One that was skipped, or that a held entry
// says was used, may well be gone, so it's left out. So is one that's missing from a stocktake,
// unless it was found on that day or later.
//
// This has to agree with `missing.bands`, which would be too slow here, since it has a row for each
// band on every night that it was missed. For an unused band, it comes to the same to ask whether a
// stocktake was compared with its string after the last day that it was found. That's asked once
// for all of a string's bands that share that day. src/model/muddle.tests compares both with the
// plain station, which has one definition.
pub fn load_on_hand(edit tx: Tx) -> Map<BandSize, Size> {
  bands = unused(edit tx)

  // With `not exists`, Postgres expects so much work that it spends a second compiling this.
  counts = tx.all<OnHand>("""
    select band_string.size, sum(alike.count)::bigint as count
    from (
      select string_id, last_found_on, count(*) as count from {bands} unused
      where not is_skipped group by string_id, last_found_on
    ) alike join {access.strings()} on band_string.id = alike.string_id
    where (
      select 1 from {missing.compared()} compared
      where compared.string_id = alike.string_id
        and compared.day > coalesce(alike.last_found_on, '-infinity')
      limit 1) is null
    group by band_string.size
    """)
  Map.of(counts, each => (each.size, each.count))
}
