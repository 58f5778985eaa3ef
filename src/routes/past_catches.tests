import keys
import server/scenarios
import ../scenes { set_catches, with_station }

with scenarios
with Keys, keys.KeyChecks = scenes.station_keys()

test "a leader replaces one year's totals, and leaves the others alone" {
  with_station(ann => {
    expect ann.put("/past-catches/2025", `{"catches":[]}`).status() == 403
    expect set_catches(2024, [("2024-12-31", "SOSP", 7)]).status() == 204
    expect set_catches(2025, [("2025-04-01", "SOSP", 5), ("2025-04-01", "YEWA", 6)]).status() == 204
    expect set_catches(2025, [("2025-01-01", "yewa", 9)]).status() == 204
    expect ann.get("/past-catches/2025").json_at("catches")
      == `[{"day":"2025-01-01","species":"YEWA","birds":9}]`
    expect ann.get("/past-catches/2024").int_at("catches.size") == 1
  })
}

test "a year with one bad total is refused whole" {
  with_station(ann => {
    good = ("2027-01-05", "SOSP", 5)
    wrong = [
      ("catches[1].day", ("2026-01-05", "SOSP", 5)),
      ("catches[1].day", ("2027-04-05", "SOSP", 5)),
      ("catches[1].species", ("2027-01-05", "DODO", 5)),
      ("catches[1].birds", ("2027-01-06", "SOSP", -1)),
      ("catches[1]", good),
    ]
    for (field, total) in wrong {
      expect set_catches(2027, [good, total]).text_at("field") == field
    }

    expect ann.get("/past-catches/2027").int_at("catches.size") == 0
  })
}
