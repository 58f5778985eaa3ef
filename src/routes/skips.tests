import keys
import server/scenarios
import ../samples { replacement, sheet_line, spoiled }
import ../scenes {
  correcting, decide, enter, find, fit, on_hand, skipped, suggested, with_one_string, with_station,
}
import ../rules/ledger { SheetLine }

with scenarios
with Keys, keys.KeyChecks = scenes.station_keys()

test "a skipped number points to the entry that's out of order" {
  with_station(ann => {
    for band in ["101", "102", "108", "104", "105"] { _ = fit(ann, band) }
    found = ann.get("/skips")
    expect found.int_at("items.size") == 2 and suggested(found, 0) == ["3:103"]
    expect found.text_at("items.1.first") == "106" and found.text_at("items.1.last") == "107"
    expect found.int_at("items.1.count") == 2 and suggested(found, 1) == []

    next = ann.get("/skips?limit=1").text_at("next")
    expect ann.get("/skips?after={next}").text_at("items.0.first") == "106"

    _ = decide([correcting(3, "103")])
    expect ann.get("/skips").int_at("items.size") == 0
  })
}

test "a band that was simply passed over casts no doubt on its neighbors" {
  with_station(ann => {
    for band in ["101", "102", "104", "105"] { _ = fit(ann, band) }
    expect ann.get("/skips").json_at("items")
      == `[{"string_id":1,"size":"1","first":"103","last":"103","count":1,"suggestions":[]}]`

    _ = enter(ann, spoiled(:lost, "103", 13))
    expect ann.get("/skips").int_at("items.size") == 0
  })
}

test "a skipped number points to a held entry from its kit, and not to another kit's" {
  with_station(ann => {
    for band in ["101", "102", "104", "105", "703"] { _ = fit(ann, band) }
    _ = enter(ann, SheetLine { ..sheet_line(:fitted, "903", 12), kit_id: 2 })
    expect suggested(ann.get("/skips")) == ["5:103"]
  })
}

test "a correction keeps its entry's place in the day's order" {
  with_station(ann => {
    for band in ["101", "702", "108", "104"] { _ = fit(ann, band) }
    _ = decide([correcting(2, "102")])
    expect ann.get("/skips").int_at("items.0.suggestions.0.neighbors") == 2
  })
}

test "destroying a string's last band skips none of the others, and orders nothing" {
  with_one_string(ann => {
    _ = enter(ann, spoiled(:destroyed, "200"))
    expect skipped(ann) == []
    expect ann.get("/forecast?through=2027-05-31").json_at("sizes")
      == `[{"size":"1","on_hand":99,"needed":50}]`
  })
}

test "a replacement moves a string along, and spoiled bands on either side aren't on hand" {
  with_one_string(ann => {
    _ = fit(ann, "101")
    _ = enter(ann, spoiled(:lost, "103"))
    _ = enter(ann, spoiled(:destroyed, "200"))
    _ = enter(ann, replacement("101", "105", 12))
    expect skipped(ann) == ["102-102", "104-104"] and on_hand(ann) == 94
    expect ann.get("/kits/1/contents").int_at("sizes.0.count") == 96
  })
}

test "a miscopied loss is blamed for a skip" {
  with_one_string(ann => {
    for band in ["101", "102"] { _ = fit(ann, band) }
    _ = enter(ann, spoiled(:lost, "108"))
    for band in ["104", "105"] { _ = fit(ann, band) }
    expect skipped(ann) == ["103-103"] and on_hand(ann) == 94
    expect ann.get("/skips").json_at("items.0.suggestions")
      == `[{"entry_id":3,"written":"108","band":"103","slip":"look_alike","neighbors":2}]`
  })
}

test "a fitting that's corrected to a loss no longer skips the bands before it" {
  with_one_string(ann => {
    for band in ["101", "102", "150"] { _ = fit(ann, band) }
    expect skipped(ann) == ["103-149"] and on_hand(ann) == 50

    _ = decide([`{"entry_id":3,"action":"correct","changes":{"kind":"lost","species":null}}`])
    expect skipped(ann) == [] and on_hand(ann) == 97

    _ = decide([scenes.striking(4)])
    expect skipped(ann) == [] and on_hand(ann) == 98
  })
}

test "a 9 that was written for a 4 is a look-alike" {
  with_one_string(ann => {
    for band in ["101", "102", "103", "109", "105"] { _ = fit(ann, band) }
    expect ann.get("/skips").json_at("items.0.suggestions.0")
      == `{"entry_id":4,"written":"109","band":"104","slip":"look_alike","neighbors":2}`
  })
}

test "a letter that's written for a digit isn't a slip" {
  with_one_string(ann => {
    for band in ["101", "102", "1O3", "104"] { _ = fit(ann, band) }
    expect scenes.outcome(ann.get("/entries/3")) == "held not_received"
    expect suggested(ann.get("/conflicts")) == [] and skipped(ann) == ["103-103"]
    expect ann.get("/skips").json_at("items.0.suggestions")
      == `[{"entry_id":4,"written":"104","band":"103","slip":"wrong_digit","neighbors":1}]`
  })
}

test "the last number of a skipped run is tried too" {
  with_one_string(ann => {
    for band in ["101", "102", "705", "106"] { _ = fit(ann, band) }
    expect skipped(ann) == ["103-105"]
    expect ann.get("/skips").json_at("items.0.suggestions.0")
      == `{"entry_id":3,"written":"705","band":"105","slip":"look_alike","neighbors":1}`
  })
}

test "a skip keeps its suggestions after its string goes back to the store" {
  with_one_string(ann => {
    for band in ["101", "102", "108", "104", "105"] { _ = fit(ann, band) }
    expect scenes.give_back(1, each("2026-09-12", "2026-09-20")).status() == 200
    expect ann.get("/skips").json_at("items.0.suggestions")
      == `[{"entry_id":3,"written":"108","band":"103","slip":"look_alike","neighbors":2}]`
  })
}

test "a band that only a held recapture names is on hand, and may be suggested once it's skipped" {
  with_one_string(ann => {
    _ = enter(ann, sheet_line(:recaptured, "103", 12))
    expect on_hand(ann) == 100
    for band in ["101", "102", "703", "104"] { _ = fit(ann, band) }

    // 104 is blamed too, since it's the next of this string's numbers to be written after 102.
    expect suggested(ann.get("/skips")) == ["4:103", "5:103"]
  })
}

test "a band that's spoiled elsewhere on the string hides no suggestion" {
  with_one_string(ann => {
    for band in ["101", "102"] { _ = fit(ann, band) }
    _ = enter(ann, spoiled(:destroyed, "200"))
    _ = fit(ann, "108")
    expect skipped(ann) == ["103-107"]
    expect ann.get("/skips").json_at("items.0.suggestions")
      == `[{"entry_id":4,"written":"108","band":"103","slip":"look_alike","neighbors":1}]`

    _ = decide([scenes.striking(3)])
    expect suggested(ann.get("/skips")) == ["4:103"]
  })
}

test "an earlier loss of the band just before is a neighbor" {
  with_one_string(ann => {
    _ = fit(ann, "101")
    _ = enter(ann, spoiled(:lost, "102"))
    _ = fit(ann, "108")
    expect skipped(ann) == ["103-107"]
    expect ann.get("/skips").json_at("items.0.suggestions")
      == `[{"entry_id":3,"written":"108","band":"103","slip":"look_alike","neighbors":1}]`
  })
}

test "a later loss is a neighbor if it has the band just after, and is otherwise ignored" {
  with_one_string(ann => {
    _ = fit(ann, "703")
    for band in ["102", "150", "104"] { _ = enter(ann, spoiled(:lost, band)) }
    _ = fit(ann, "105")
    expect ann.get("/conflicts").json_at("items.0.suggestions")
      == `[{"entry_id":1,"written":"703","band":"103","slip":"look_alike","neighbors":1}]`
  })
}

test "a number that's found once it was passed over isn't skipped, however far its string goes on" {
  with_one_string(ann => {
    for band in ["101", "102", "104"] { _ = fit(ann, band) }
    expect skipped(ann) == ["103-103"] and on_hand(ann) == 96

    _ = find(ann, [("103", "103"), ("105", "200")])
    expect skipped(ann) == [] and on_hand(ann) == 97

    for band in ["105", "107"] { _ = fit(ann, band, 13) }
    expect skipped(ann) == ["106-106"] and on_hand(ann) == 94
  })
}

test "a number is passed over on the earliest day, whichever entry is nearest or came first" {
  with_one_string(ann => {
    _ = fit(ann, "102", 14)
    _ = find(ann, [("101", "101")], 13, kit_id: 2)
    expect skipped(ann) == ["101-101"]

    _ = fit(ann, "103", 13)
    expect skipped(ann) == []

    // That entry is now contradicted, so it passes nothing over.
    _ = find(ann, [("103", "103")], 14, kit_id: 2)
    expect skipped(ann) == ["101-101"]
  })
}

test "a contradicted entry is blamed for a skip, even if that doesn't mend the order" {
  with_one_string(ann => {
    for band in ["101", "102", "104", "105", "106", "107", "108"] { _ = fit(ann, band) }
    expect suggested(ann.get("/skips")) == []

    _ = find(ann, [("108", "200")])
    expect suggested(ann.get("/skips")) == ["7:103"]
  })
}
