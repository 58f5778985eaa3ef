import keys
import server/scenarios
import ./ledger { Report }
import ./samples { report }
import ./scenes { correcting, decide, enter, fit, suggested, with_station }

with scenarios
with Keys, keys.KeyChecks = scenes.station_keys()

test "a skipped number points to the entry that's out of order" {
  with_station(ann => {
    for band in ["101", "102", "108", "104", "105"] { _ = fit(ann, band) }
    found = ann.get("/skips")
    expect found.int_at("items.size") == 2 and suggested(found, 0) == ["3:103"]
    expect found.text_at("items.1.first") == "106" and found.text_at("items.1.last") == "107"
    expect found.int_at("items.1.count") == 2 and suggested(found, 1) == []

    next = ann.get("/skips?limit=1").text_at("next")
    expect ann.get("/skips?after={next}").text_at("items.0.first") == "106"

    _ = decide([correcting(3, "103")])
    expect ann.get("/skips").int_at("items.size") == 0
  })
}

test "a band that was simply passed over casts no doubt on its neighbors" {
  with_station(ann => {
    for band in ["101", "102", "104", "105"] { _ = fit(ann, band) }
    expect ann.get("/skips").json_at("items")
      == `[{"string_id":1,"size":"1","first":"103","last":"103","count":1,"suggestions":[]}]`

    _ = enter(ann, Report { ..report(:lost, "103", 13), species: none })
    expect ann.get("/skips").int_at("items.size") == 0
  })
}

test "a skipped number points to a held entry from its kit, and not to another kit's" {
  with_station(ann => {
    for band in ["101", "102", "104", "105", "703"] { _ = fit(ann, band) }
    _ = enter(ann, Report { ..report(:fitted, "903", 12), kit_id: 2 })
    expect suggested(ann.get("/skips")) == ["5:103"]
  })
}

test "a correction keeps its entry's place in the day's order" {
  with_station(ann => {
    for band in ["101", "702", "108", "104"] { _ = fit(ann, band) }
    _ = decide([correcting(2, "102")])
    expect ann.get("/skips").int_at("items.0.suggestions.0.neighbors") == 2
  })
}
