// Keeps the last day that each band was found, by a stocktake that isn't struck. That's all that
// the rules ask about a found band, so the reports don't have to read years of runs. It depends on
// no entry or checkout, so only recording or striking a stocktake changes it.
import sql { Row }
import time { Date }
import server/db { Tx }
import ../access { LastFound, Leader, Member }
import ../rules/findings { Finding }

pub data FoundBand is Row { string_id: Int, position: Int, day: Date }

// Returns a row for each of those strings' bands that was found. A report on many bands joins these
// by key, which is much quicker than searching a string's ranges for each of its bands.
pub fn by_band(string_ids: [Int]) -> sql.Rows<FoundBand> {
  """
    select string_id, generate_series(first_position, last_position) as position, day
    from {access.last_found()} where string_id = any({string_ids})
    """
}

data OnString is Row { string_id: Int, finding: Finding }

// Takes in a stocktake whose runs have just been saved. Only the rows that they overlap can change.
pub fn add(edit tx: Tx, member: Member, stocktake_id: Int) {
  rows = access.last_found_for(member).where("""
    exists (
      select 1 from {access.found_runs()}
      where found_run.stocktake_id = {stocktake_id} and found_run.string_id = last_found.string_id
        and found_run.first_position <= last_found.last_position
        and found_run.last_position >= last_found.first_position)
    """)
  found = tx.all<OnString>("""
    select string_id, first_position, last_position, day from {rows}
    union all
    select string_id, first_position, last_position, day
    from {access.found_runs()} join {access.stocktakes()} on stocktake.id = found_run.stocktake_id
    where stocktake.id = {stocktake_id}
    order by string_id
    """)
  replace_rows(edit tx, rows, found)
}

// Takes out a stocktake that has just been struck, by going back to all the others.
pub fn remove(edit tx: Tx, leader: Leader, stocktake_id: Int) {
  string_ids = tx.all<Int>(
    "select distinct string_id from {access.found_runs()} where stocktake_id = {stocktake_id}"
  )

  // One string at a time, since each may have years of runs.
  for string_id in string_ids {
    found = tx.all<OnString>("""
      select string_id, first_position, last_position, max(day) as day
      from {access.found_runs()} join {access.stocktakes()} on stocktake.id = found_run.stocktake_id
      where string_id = {string_id} and not stocktake.is_struck
      group by string_id, first_position, last_position
      """)
    replace_rows(edit tx, access.last_found_to_redo(leader).where("string_id = {string_id}"), found)
  }
}

// Each string's findings have to be together.
fn replace_rows(edit tx: Tx, rows: sql.Writable<LastFound, sql.Everyone>, found: [OnString]) {
  kept = found.chunks_by(each => each.string_id).flat_map(same => {
    latest = findings.latest(same.map(each => each.finding))
    latest.map(finding => OnString { string_id: same[0].string_id, finding })
  })

  tx.execute("delete from {rows}")
  _ = tx.insert_all(rows, kept)
}
