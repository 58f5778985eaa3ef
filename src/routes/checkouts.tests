import json
import keys
import tasks
import server/scenarios
import ../samples
import ../scenes { add_bander, add_kit, add_string, give_back, leader, refusal, with_server }
import ../rules/ledger { SheetLine }

with scenarios
with Keys, keys.KeyChecks = scenes.station_keys()

test "a string is in one kit at a time, but may change kits during a day" {
  with_server(() => {
    (dune, marsh, string) = (add_kit("Dune"), add_kit("Marsh"), add_string("0", "1001", 10))
    id = scenes.check_out(string, dune, "2026-09-01").int_at("id")
    expect scenes.check_out(string, marsh, "2026-09-05").status() == 409
    expect scenes.check_out(string, marsh, "2026-08-01").status() == 409
    expect give_back(id, "2026-09-05").text_at("back_on") == "2026-09-05"
    expect refusal(give_back(id, "2026-09-06")) == "409 already_back"
    expect scenes.check_out(string, marsh, "2026-09-04").status() == 409
    expect scenes.check_out(string, marsh, "2026-09-05").status() == 201
    expect leader().get("/checkouts?string_id={string}").int_at("items.size") == 2
    expect leader().get("/checkouts?kit_id={dune}").int_at("items.size") == 1
  })
}

test "any number of kits can have a string on the day that it goes out" {
  scenes.with_one_string(ann => {
    for name in ["Cove", "Reef"] { _ = add_kit(name) }
    for kit_id in 2..=4 {
      terms = json.object().put("string_id", 1).put("kit_id", kit_id).put("out_on", "2026-09-01")
      expect ann.post("/checkouts", terms.put("back_on", "2026-09-01").finish()).status() == 201
    }

    for kit_id in 1..=4 {
      written = SheetLine { ..samples.sheet_line(:fitted, "10{kit_id}", 1), kit_id }
      expect scenes.outcome(scenes.enter(ann, written)) == "counted"
    }
  })
}

test "when two kits take a string at once, only one gets it" {
  with_server(() => {
    (kits, string) = ([add_kit("Dune"), add_kit("Marsh")], add_string("0", "1001", 10))
    statuses = tasks.map_index(2, i => scenes.check_out(string, kits[i], "2026-09-01").status())
    expect statuses.sorted() == [201, 409]
  })
}

test "a checkout needs a kit, a string, and days in order" {
  with_server(() => {
    (kit, string) = (add_kit("Dune"), add_string("0", "1001", 10))
    expect scenes.check_out(string, 99, "2026-09-01").text_at("field") == "kit_id"
    expect scenes.check_out(99, kit, "2026-09-01").text_at("field") == "string_id"
    expect scenes.check_out(string, kit, "2019-12-31").text_at("field") == "out_on"
    expect refusal(scenes.check_out(string, kit, "2027-09-01")) == "400 future_day"
    id = scenes.check_out(string, kit, "2026-09-01").int_at("id")
    expect give_back(id, "2026-08-31").text_at("field") == "back_on"
    expect refusal(give_back(id, "2027-09-01")) == "400 future_day"
    expect give_back(99, "2026-09-02").status() == 404
  })
}

test "only a leader amends or cancels a checkout" {
  with_server(() => {
    (ann, _, marsh) = (add_bander("ann"), add_kit("Dune"), add_kit("Marsh"))
    string = add_string("0", "1001", 10)
    expect ann.post("/checkouts", `{"string_id":1,"kit_id":1,"out_on":"2026-09-01"}`).status()
      == 201

    amended = `{"string_id":1,"kit_id":2,"out_on":"2026-09-02"}`
    expect ann.put("/checkouts/1", amended).status() == 403
    expect leader().put("/checkouts/1", amended).int_at("kit_id") == marsh

    expect refusal(leader().delete("/strings/{string}")) == "409 checked_out"
    expect ann.delete("/checkouts/1").status() == 403
    expect leader().delete("/checkouts/1").status() == 204
    expect leader().delete("/strings/{string}").status() == 204
  })
}
