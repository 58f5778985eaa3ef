// One number can be on thousands of entries, as when a spreadsheet's column is filled down, or a
// client keeps retrying without an idempotency key.
import keys
import server/scenarios
import ./samples { report }
import ./scenes { decide, enter, fit, leader, with_station }

with scenarios
with Keys, keys.KeyChecks = scenes.station_keys()

// Adds copies of an entry, which would take too long through the route.
fn repeat(id: Int, times: Int) {
  expect not scenes.refuses("""
    insert into entry
      (kind, day, kit_id, band, old_band, species, is_foreign, standing, problems, recorded_by)
    select kind, day, kit_id, band, old_band, species, is_foreign, standing, problems, recorded_by
    from entry, generate_series(1, {times}::int) where id = {id}
    """)
}

test "a skip is listed beside a number that was written a thousand times" {
  with_station(ann => {
    for band in ["101", "103", "101"] { _ = fit(ann, band) }
    repeat(3, 1500)
    expect ann.get("/skips").text_at("items.0.first") == "102"
  })
}

test "a page of conflicts doesn't repeat all of a number's entries beside each one" {
  with_station(ann => {
    for band in ["101", "101"] { _ = fit(ann, band) }
    repeat(2, 1500)
    expect ann.get("/conflicts").body.size < 1_000_000
  })
}

test "a fitting can be corrected after thousands of recaptures" {
  with_station(ann => {
    _ = fit(ann, "101", 12)
    _ = enter(ann, report(:recaptured, "101", 13))
    repeat(2, 6000)
    expect decide([`{"entry_id":1,"action":"correct","changes":{"size":"1"}}`]).status() == 200
  })
}
