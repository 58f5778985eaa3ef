import keys
import server/scenarios
import ../scenes { add_bander, fit, leader, refusal, with_server, with_station }

with scenarios
with Keys, keys.KeyChecks = scenes.station_keys()

test "a leader adds kits, each with its own name" {
  with_server(() => {
    expect add_bander("ann").post("/kits", `{"name":"Dune"}`).status() == 403
    expect scenes.add_kit("Dune") == 1
    expect refusal(leader().post("/kits", `{"name":"Dune"}`)) == "409 name_taken"
    expect leader().get("/kits").json_at("items") == `[{"id":1,"name":"Dune"}]`
  })
}

test "a kit holds the unused bands of the strings that it has that day" {
  with_station(ann => {
    for (band, day) in [("101", 12), ("102", 12), ("105", 13)] { _ = fit(ann, band, day) }
    _ = scenes.give_back(1, "2026-09-15")
    _ = scenes.check_out(1, 2, "2026-09-15")

    expect ann.get("/kits/1/contents?day=2026-08-31").int_at("sizes.size") == 0
    expect ann.get("/kits/1/contents?day=2026-09-01").int_at("sizes.1.count") == 50
    expect ann.get("/kits/1/contents?day=2026-09-12").int_at("sizes.1.count") == 48
    expect ann.get("/kits/1/contents?day=2026-09-14").json_at("sizes.1.runs")
      == `[{"string_id":1,"first":"103","last":"104","count":2},`
        + `{"string_id":1,"first":"106","last":"150","count":45}]`

    expect ann.get("/kits/1/contents?day=2026-09-15").int_at("sizes.size") == 1
    expect ann.get("/kits/2/contents").int_at("sizes.0.count") == 97
    expect ann.get("/kits/3/contents").status() == 404
  })
}
