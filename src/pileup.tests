// One number can be on thousands of entries, as when a spreadsheet's column is filled down, or a
// client keeps retrying without an idempotency key.
import keys
import server/scenarios
import ./samples { replacement, sheet_line, spoiled }
import ./scenes { decide, enter, fit, leader, with_station }
import ./rules/ledger { SheetLine }

with scenarios
with Keys, keys.KeyChecks = scenes.station_keys()

// Adds copies of an entry, which would take too long through the route.
fn repeat(id: Int, times: Int) {
  scenes.run_sql("""
    insert into entry
      (kind, day, kit_id, band, old_band, species, is_foreign, standing, problems, recorded_by)
    select kind, day, kit_id, band, old_band, species, is_foreign, standing, problems, recorded_by
    from entry, generate_series(1, {times}::int) where id = {id}
    """)
}

test "a skip is listed beside a number that was written a thousand times" {
  with_station(ann => {
    for band in ["101", "103", "101"] { _ = fit(ann, band) }
    repeat(3, 1500)
    expect ann.get("/skips").text_at("items.0.first") == "102"
  })
}

test "a skip blames a number's counted entry and its earliest held ones, 20 in all" {
  with_station(ann => {
    _ = fit(ann, "101")

    // Entries 2 to 26 are from a kit that didn't have the string, so they take none of the places.
    repeat(enter(ann, SheetLine { ..sheet_line(:fitted, "103", 13), kit_id: 2 }).int_at("id"), 24)

    // Entries 27 to 51 are held for their old band, and so the one that counts has a later id.
    repeat(enter(ann, replacement("999", "103", 13)).int_at("id"), 24)
    _ = fit(ann, "103")
    expect scenes.suggested(ann.get("/skips"))
      == ["52:102"] + List.filled_by(19, at => "{27 + at}:102")
  })
}

test "a page of conflicts doesn't repeat all of a number's entries beside each one" {
  with_station(ann => {
    for band in ["101", "101"] { _ = fit(ann, band) }
    repeat(2, 1500)
    expect ann.get("/conflicts").body.size < 1_000_000
  })
}

test "a conflict with too many related entries keeps those that it clashes with" {
  with_station(ann => {
    _ = fit(ann, "101", 12)
    repeat(enter(ann, sheet_line(:recaptured, "101", 13)).int_at("id"), 150)
    latest = enter(ann, sheet_line(:recaptured, "101", 15)).int_at("id")
    _ = enter(ann, replacement("101", "102", 14))
    repeat(fit(ann, "101", 16).int_at("id"), 150)

    found = ann.get("/conflicts?limit=1")
    expect found.json_at("items.0.problems_now") == `["seen_later"]`
    expect found.int_at("items.0.related.size") == 100
      and found.int_at("items.0.related_count") == 304
    expect found.int_at("items.0.related.0.id") == 1
      and found.int_at("items.0.related.99.id") == latest
  })
}

test "struck entries are the first to be left out of a conflict's related ones" {
  with_station(ann => {
    _ = scenes.withdraw(ann, fit(ann, "101").int_at("id"))
    repeat(1, 9)
    for _ in 11..=12 { _ = fit(ann, "101") }
    repeat(enter(ann, sheet_line(:recaptured, "101", 11)).int_at("id"), 96)  // 13 to 109 are held.

    found = ann.get("/conflicts?limit=1")
    expect found.int_at("items.0.entry.id") == 12 and found.int_at("items.0.related_count") == 108
    ids = scenes.items(found, "items.0.related").map(entry => entry.int_at("id"))
    expect ids == List.filled_by(97, at => 13 + at) + [1, 2, 11]
  })
}

test "a fitting can be corrected after thousands of recaptures" {
  with_station(ann => {
    _ = fit(ann, "101", 12)
    _ = enter(ann, sheet_line(:recaptured, "101", 13))
    repeat(2, 6000)
    expect decide([`{"entry_id":1,"action":"correct","changes":{"size":"1"}}`]).status() == 200
  })
}

test "a fitting can be withdrawn after someone else's thousands of recaptures" {
  set_time_limit(120s)
  with_station(ann => {
    _ = fit(ann, "101", 12)
    _ = enter(leader(), sheet_line(:recaptured, "101", 13))
    repeat(2, 6000)
    expect scenes.withdraw(ann, 1).status() == 200
    expect ann.get("/entries?standing=counted").json_at("items") == "[]"
  })
}

test "every route copes with thousands of any kind of entry about one band" {
  set_time_limit(120s)
  with_station(ann => {
    for band in ["101", "103"] { _ = fit(ann, band) }
    _ = enter(ann, sheet_line(:recaptured, "101", 11))
    line = each(
      sheet_line(:fitted, "101", 13),
      sheet_line(:fitted, "702", 13),
      spoiled(:lost, "101", 13),
      sheet_line(:recaptured, "101", 13),
      sheet_line(:recaptured, "102", 13),
      SheetLine { ..sheet_line(:recaptured, "702", 13), is_foreign: true },
      replacement("101", "103", 13),
    )

    repeat(enter(ann, line).int_at("id"), 6000)
    expect enter(ann, line).status() == 201

    // A page has a size of its own, whatever has piled up.
    for path in ["/conflicts", "/skips", "/entries?band={line.band}"] {
      page = ann.get(path)
      expect page.status() == 200 and page.body.size < 1_000_000
    }

    for path in ["/bands/101", "/stock", "/kits/1/contents", "/forecast?through=2027-10-31"] {
      expect ann.get(path).status() == 200
    }

    corrected = decide([`{"entry_id":1,"action":"correct","changes":{"size":"1"}}`])
    expect decide([scenes.striking(corrected.int_at("entries.1.id"))]).status() == 200
  })
}
