import keys
import server/scenarios { kill, start, wait }
import ../samples { replacement, sheet_line }
import ../scenes { enter, fit, leader, refusal, set_catches, with_station }

with scenarios
with Keys, keys.KeyChecks = scenes.station_keys()

test "the forecast says which sizes run out, when, and what to order" {
  with_station(ann => {
    _ = set_catches(2025, [("2025-04-20", "YEWA", 60), ("2025-04-21", "SOSP", 20)])
    _ = set_catches(2026, [
      ("2026-02-28", "YEWA", 900),
      ("2026-03-01", "YEWA", 50),
      ("2026-05-31", "YEWA", 150),
      ("2026-06-01", "YEWA", 900),
    ])

    found = ann.get("/forecast?through=2027-05-31")
    expect found.json_at("seasons") == `[{"year":2026,"birds":200},{"year":2025,"birds":80}]`
    expect found.json_at("sizes.0")
      == `{"size":"0","on_hand":50,"needed":200,"runs_out_on":"2027-04-20",`
        + `"order":{"strings":2,"bands":200,"by":"2027-01-30","is_late":true}}`
    expect found.json_at("sizes.1") == `{"size":"1","on_hand":100,"needed":20}`

    tuned =
      ann.get("/forecast?through=2027-05-31&years=1&margin_percent=0&lead_days=7&string_length=25")
    expect tuned.json_at("sizes.0.order")
      == `{"strings":6,"bands":150,"by":"2027-05-24","is_late":false}`
  })
}

test "a size that the station has none of is ordered too" {
  with_station(ann => {
    scenes.set_species("AMRO", ["2"])
    _ = set_catches(2026, [("2026-04-01", "AMRO", 1)])
    expect ann.get("/forecast?through=2027-05-31").int_at("sizes.2.order.bands") == 100
  })
}

test "entries count as catches, apart from recaptures, and a day isn't counted twice" {
  with_station(ann => {
    for band in ["101", "102", "999"] { _ = fit(ann, band, 12) }
    _ = enter(ann, sheet_line(:recaptured, "101", 13))
    _ = enter(ann, replacement("102", "103", 14))
    _ = fit(ann, "104", 15)
    _ = scenes.decide([scenes.striking(6)])
    _ = set_catches(2026, [("2026-09-12", "SOSP", 2)])
    expect ann.get("/forecast?through=2027-10-31").int_at("sizes.1.needed") == 4
  })
}

test "demand follows the sizes that a species has been given" {
  with_station(ann => {
    _ = scenes.check_out(scenes.add_string("1B", "401", 10), 1, "2026-09-01")
    for n in 401..=410 { _ = fit(ann, "{n}") }
    _ = set_catches(2026, [("2026-04-01", "SOSP", 80)])
    found = ann.get("/forecast?through=2027-05-31")
    expect found.int_at("sizes.1.needed") == 40 and found.int_at("sizes.2.needed") == 40
    expect found.int_at("sizes.2.on_hand") == 0
  })
}

test "a size that a season's birds really took is ordered, whatever their usual one is" {
  with_station(ann => {
    _ = scenes.check_out(scenes.add_string("1B", "401", 16), 1, "2026-09-01")
    for n in 401..=410 { _ = fit(ann, "{n}") }
    expect ann.get("/forecast?through=2027-10-31").json_at("sizes.2")
      == `{"size":"1B","on_hand":6,"needed":10,"runs_out_on":"2027-09-12",`
        + `"order":{"strings":1,"bands":100,"by":"2027-08-13","is_late":false}}`
  })
}

test "a size that the species no longer wears isn't ordered for it" {
  with_station(ann => {
    for n in 101..=150 { _ = fit(ann, "{n}") }
    scenes.set_species("SOSP", ["1C"])
    found = ann.get("/forecast?through=2027-10-31")
    expect found.json_at("sizes.1") == `{"size":"1","on_hand":50,"needed":0}`
    expect found.text_at("sizes.2.size") == "1C" and found.int_at("sizes.2.needed") == 50
  })
}

test "a size that was waived for one bird isn't ordered for its species" {
  with_station(ann => {
    _ = fit(ann, "201")
    expect scenes.decide([scenes.accepting(1, allow_unusual_size: true)]).status() == 200
    expect ann.get("/forecast?through=2027-10-31").json_at("sizes")
      == `[{"size":"0","on_hand":49,"needed":0},{"size":"1","on_hand":100,"needed":1}]`
  })
}

test "bands that were skipped or are in dispute aren't counted on" {
  with_station(ann => {
    for band in ["101", "105", "310"] { _ = fit(ann, band) }
    expect ann.get("/forecast?through=2027-10-31").int_at("sizes.1.on_hand") == 94
  })
}

test "a season may cross the new year, and a leap day isn't lost" {
  with_station(ann => {
    _ = set_catches(2023, [("2023-12-01", "SOSP", 100)])
    _ = set_catches(2024, [("2024-02-29", "SOSP", 1)])
    expect ann.get("/forecast?through=2028-02-29").text_at("sizes.1.runs_out_on") == "2028-02-29"

    kill()
    wait(scenarios.day * 400)
    start([])
    expect ann.get("/forecast?through=2029-02-28").text_at("sizes.1.runs_out_on") == "2029-02-28"
  })
}

test "a forecast needs an earlier season, and an end within a year" {
  with_station(_ => {
    expect refusal(leader().get("/forecast?through=2027-05-31")) == "409 no_earlier_seasons"
    for through in ["2027-02-28", "2028-03-01", "9999-12-31"] {
      expect leader().get("/forecast?through={through}").text_at("field") == "through"
    }
  })
}

test "one bird makes a season, and a sheet that's sent twice doubles its catch until it's struck" {
  scenes.with_one_string(ann => {
    forecast = "/forecast?through=2027-10-31"
    _ = set_catches(2026, [])
    expect refusal(ann.get(forecast)) == "409 no_earlier_seasons"

    _ = fit(ann, "101")
    expect ann.get(forecast).json_at("seasons") == `[{"year":2026,"birds":1}]`
    expect ann.get(forecast).json_at("sizes") == `[{"size":"1","on_hand":99,"needed":1}]`

    scenes.fit_run(ann, 102, 140)
    scenes.fit_run(ann, 101, 140)
    expect ann.get(forecast).json_at("sizes")
      == `[{"size":"1","on_hand":60,"needed":80,"runs_out_on":"2027-09-12",`
        + `"order":{"strings":1,"bands":100,"by":"2027-08-13","is_late":false}}]`

    expect scenes.decide(List.filled_by(40, at => scenes.striking(41 + at))).status() == 200
    expect ann.get(forecast).json_at("sizes") == `[{"size":"1","on_hand":60,"needed":40}]`
  })
}
