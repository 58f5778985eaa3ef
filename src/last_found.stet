// Keeps the last day that each band was found, by a stocktake that isn't struck. That's all that
// the rules ask about a found band, so the reports don't have to read years of runs. It depends on
// no entry or checkout, so only recording or striking a stocktake changes it.
import sql { Row }
import time { Date }
import server/db { Tx }
import ./access { Leader, LastFound, Member }
import ./findings { Finding }

pub data FoundBand is Row { string_id: Int, position: Int, day: Date }

// Returns a row for each of those strings' bands that was found. A report on many bands joins these
// by key, which is much quicker than searching a string's ranges for each of its bands.
pub fn by_band(string_ids: [Int]) -> sql.Rows<FoundBand> {
  """
    select string_id, generate_series(first_position, last_position) as position, day
    from {access.last_found()} where string_id = any({string_ids})
    """
}

data OnString is Row { string_id: Int, finding: Finding }

// Takes in a stocktake whose runs have just been saved.
pub fn add(edit tx: Tx, member: Member, stocktake_id: Int) {
  string_ids = strings_in(edit tx, stocktake_id)
  found = tx.all<OnString>("""
    select string_id, first_position, last_position, day from {access.last_found()}
    where string_id = any({string_ids})
    union all
    select string_id, first_position, last_position, day
    from {access.found_runs()} join {access.stocktakes()} on stocktake.id = found_run.stocktake_id
    where stocktake.id = {stocktake_id}
    order by string_id
    """)
  save(edit tx, access.last_found_for(member), string_ids, found)
}

// Takes out a stocktake that has just been struck, by going back to all the others.
pub fn remove(edit tx: Tx, leader: Leader, stocktake_id: Int) {
  // One string at a time, since each may have years of runs.
  for string_id in strings_in(edit tx, stocktake_id) {
    found = tx.all<OnString>("""
      select string_id, first_position, last_position, max(day) as day
      from {access.found_runs()} join {access.stocktakes()} on stocktake.id = found_run.stocktake_id
      where string_id = {string_id} and not stocktake.is_struck
      group by string_id, first_position, last_position
      """)
    save(edit tx, access.last_found_to_redo(leader), [string_id], found)
  }
}

fn strings_in(edit tx: Tx, stocktake_id: Int) -> List<Int> {
  tx.all<Int>(
    "select distinct string_id from {access.found_runs()} where stocktake_id = {stocktake_id}"
  )
}

// Replaces those strings' rows. Each string's findings have to be together.
fn save(
  edit tx: Tx,
  rows: sql.Writable<LastFound, sql.Everyone>,
  string_ids: [Int],
  found: [OnString],
) {
  kept = found.chunks_by(each => each.string_id).flat_map(same => {
    latest = findings.latest(same.map(each => each.finding))
    latest.map(finding => OnString { string_id: same[0].string_id, finding })
  })

  tx.execute("delete from {rows} where string_id = any({string_ids})")
  _ = tx.insert_all(rows, kept)
}
