import keys
import server/scenarios
import ../samples { replacement, sheet_line, spoiled }
import ../scenes { enter, fit, status_of, with_station }

with scenarios
with Keys, keys.KeyChecks = scenes.station_keys()

test "each band has one status, and they add up to what was received" {
  with_station(ann => {
    _ = scenes.give_back(3, "2026-09-02")
    _ = fit(ann, "101")
    _ = enter(ann, replacement("101", "102", 13))
    _ = enter(ann, spoiled(:lost, "103", 13))
    _ = enter(ann, spoiled(:destroyed, "104", 13))

    statuses = ["101", "102", "103", "104", "105", "301"].map(band => status_of(band))
    expect statuses == ["replaced", "fitted", "lost", "destroyed", "in_kit", "in_store"]
    expect ann.get("/bands/105").int_at("kit_id") == 1 and ann.get("/bands/999").status() == 404
    expect ann.get("/stock").json_at("sizes.1")
      == `{"size":"1","received":100,"in_store":50,"in_kit":46,"fitted":1,"replaced":1,"lost":1,`
        + `"destroyed":1}`
  })
}

test "a recapture uses no band" {
  with_station(ann => {
    _ = fit(ann, "101")
    before = ann.get("/stock").body
    for band in ["101", "102", "999"] { _ = enter(ann, sheet_line(:recaptured, band, 13)) }
    expect ann.get("/stock").body == before
    expect ann.get("/bands/101").int_at("entries.size") == 2
  })
}

test "a held entry changes no status, but marks its band as disputed" {
  with_station(ann => {
    _ = fit(ann, "301")
    expect status_of("301") == "in_kit"
    expect ann.get("/bands/301").json_at("is_disputed") == "true"
    expect ann.get("/bands/302").json_at("is_disputed") == "false"
  })
}
