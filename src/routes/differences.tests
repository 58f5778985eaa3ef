import keys
import server/scenarios { Reply, TestClient }
import ../samples { replacement, spoiled }
import ../scenes {
  enter, find, fit, leader, on_hand, skipped, strike_stocktake, suggested, with_one_string,
}

with scenarios
with Keys, keys.KeyChecks = scenes.station_keys()

fn compare(id: Int, query: Str = "") -> Reply {
  leader().get("/stocktakes/{id}/differences{query}")
}

// Returns each difference, as in "missing 103-105".
fn listed(page: Reply) -> List<Text> {
  scenes.items(page).map(each => "{each.text_at("kind")} {scenes.ends_of(each)}")
}

fn write_172_for_112(bander: TestClient) {
  for band in 101..=111 { _ = fit(bander, "{band}") }
  _ = fit(bander, "172")
}

fn expect_172_is_caught(bander: TestClient) {
  hint = `"suggestions":[{"entry_id":12,"written":"172","band":"112","slip":"look_alike","neighbors":1}]}`
  expect compare(1).json_at("items")
    == `[{"kind":"missing","string_id":1,"size":"1","first":"112","last":"112","count":1,`
      + hint
      + `,{"kind":"still_there","string_id":1,"size":"1","first":"172","last":"172","count":1,`
      + `"entry_id":12,`
      + hint
      + "]"
  expect skipped(bander) == [] and bander.get("/conflicts").json_at("items") == "[]"

  band = bander.get("/bands/172")
  expect band.text_at("status") == "fitted" and band.json_at("is_disputed") == "true"
  expect bander.get("/forecast?through=2027-05-31").json_at("sizes")
    == `[{"size":"1","on_hand":87,"needed":50}]`
}

test "a stocktake catches a miscopied number, and the correction clears its differences" {
  with_one_string(ann => {
    write_172_for_112(ann)
    expect on_hand(ann) == 28

    _ = find(ann, [("113", "200")])
    expect_172_is_caught(ann)

    _ = scenes.decide([scenes.correcting(12, "112")])
    expect listed(compare(1)) == [] and on_hand(ann) == 88
    expect ann.get("/bands/172").json_at("is_disputed") == "false"
  })
}

test "a stocktake may come before its day's entries, and doesn't vouch for later days" {
  with_one_string(ann => {
    _ = find(ann, [("113", "200")])
    write_172_for_112(ann)
    expect_172_is_caught(ann)

    for band in ["113", "115"] { _ = fit(ann, band, 13) }
    expect skipped(ann) == ["112-112", "114-114"] and on_hand(ann) == 84
    expect listed(compare(1)) == ["missing 112-112", "still_there 172-172"]
  })
}

test "bands from a sheet that was never entered are missing, until the stocktake is struck" {
  with_one_string(ann => {
    for band in 101..=120 { _ = fit(ann, "{band}") }
    before = ann.get("/forecast?through=2027-05-31")
    expect before.json_at("sizes") == `[{"size":"1","on_hand":80,"needed":50}]`

    _ = find(ann, [("161", "200")])
    found = compare(1)
    expect listed(found) == ["missing 121-160"]
    expect found.int_at("items.0.count") == 40 and suggested(found) == [] and on_hand(ann) == 40
    expect ann.get("/forecast?through=2027-05-31").json_at("sizes.0.order")
      == `{"strings":1,"bands":100,"by":"2027-03-21","is_late":false}`
    expect ann.get("/kits/1/contents").int_at("sizes.0.count") == 80

    expect ann.post("/stocktakes/1/strike", `{"note":"Mine."}`).status() == 403
    expect strike_stocktake(1).json_at("is_struck") == "true"
    expect listed(compare(1)) == [] and on_hand(ann) == 80
    expect strike_stocktake(1).status() == 409 and find(ann, [("121", "200")]).status() == 201
  })
}

test "a missing band only blames the entries that a skip would" {
  with_one_string(ann => {
    for band in ["101", "102", "102"] { _ = fit(ann, band) }
    _ = find(ann, [("104", "200")])
    expect listed(compare(1)) == ["missing 103-103"]
    expect compare(1).json_at("items.0.suggestions")
      == `[{"entry_id":3,"written":"102","band":"103","slip":"one_behind","neighbors":1}]`
  })
}

test "a string in the wrong kit is missing from one and stray in the other" {
  with_one_string(ann => {
    _ = find(ann, [])
    expect listed(compare(1)) == ["missing 101-200"] and on_hand(ann) == 0

    _ = find(ann, [("151", "200"), ("101", "150")], kit_id: 2)
    expect listed(compare(2)) == ["stray 101-200"] and suggested(compare(2)) == []
    expect on_hand(ann) == 100

    _ = leader().put("/checkouts/1", `{"string_id":1,"kit_id":2,"out_on":"2026-09-01"}`)
    expect listed(compare(1)) == [] and listed(compare(2)) == []
  })
}

test "a string from the store is stray, and a run never crosses to another string" {
  with_one_string(ann => {
    _ = scenes.add_string("1", "201", 100)
    for kit_id in [1, 2] { _ = find(ann, [("101", "200"), ("201", "300")], 12, kit_id) }
    expect listed(compare(1)) == ["stray 201-300"]
    expect listed(compare(2)) == ["stray 101-200", "stray 201-300"]
    expect find(ann, []).status() == 409 and leader().delete("/strings/2").status() == 409
  })
}

test "each used band is still there by itself, and splits a stray run, over any pages" {
  with_one_string(ann => {
    _ = fit(ann, "103", 11)
    _ = enter(ann, replacement("103", "104", 12))
    _ = enter(ann, spoiled(:destroyed, "105"))
    _ = fit(ann, "106", 13)
    _ = enter(ann, replacement("999", "107", 12))  // held
    _ = find(ann, [("101", "110")], kit_id: 2)

    page = compare(1, "?limit=3")
    expect listed(page) == ["stray 101-102", "still_there 103-103", "still_there 104-104"]
    expect listed(compare(1, "?after={page.text_at("next")}"))
      == ["still_there 105-105", "stray 106-110"]
    expect compare(2).status() == 404
  })
}

test "bands that a stocktake missed stay missing when their string is returned that day" {
  with_one_string(ann => {
    is_returned_first = each(false, true)
    if is_returned_first { _ = scenes.give_back(1, "2026-09-12") }
    _ = find(ann, [("161", "200")])
    if not is_returned_first { _ = scenes.give_back(1, "2026-09-12") }

    expect listed(compare(1)) == ["missing 101-160"] and on_hand(ann) == 40
    expect ann.get("/forecast?through=2027-05-31").json_at("sizes.0.order")
      == `{"strings":1,"bands":100,"by":"2027-03-21","is_late":false}`
    expect ann.get("/kits/1/contents?day=2026-09-12").json_at("sizes") == "[]"
  })
}

test "a string that's returned that day isn't missing if none of it is found" {
  with_one_string(ann => {
    _ = scenes.give_back(1, "2026-09-12")
    _ = find(ann, [])
    expect listed(compare(1)) == [] and on_hand(ann) == 100
  })
}

test "a string that goes out after the evening's stocktake isn't missing until the next" {
  with_one_string(ann => {
    _ = find(ann, [("101", "200")])
    _ = scenes.check_out(scenes.add_string("1", "201", 100), 1, "2026-09-12")
    expect listed(compare(1)) == [] and on_hand(ann) == 200
    expect ann.get("/kits/1/contents?day=2026-09-12").int_at("sizes.0.count") == 200

    _ = find(ann, [("101", "200")], 13)
    expect listed(compare(2)) == ["missing 201-300"] and on_hand(ann) == 100
  })
}

test "a string that comes back and goes out again on one day is compared once" {
  with_one_string(ann => {
    _ = scenes.give_back(1, "2026-09-12")
    _ = scenes.check_out(1, each(1, 2), "2026-09-12")
    _ = find(ann, [("161", "200")])
    _ = find(ann, [], kit_id: 2)
    expect listed(compare(1)) == ["missing 101-160"] and listed(compare(2)) == []
    expect on_hand(ann) == 40
  })
}

test "bands that are passed over at a string's end aren't skipped, but can go missing" {
  with_one_string(ann => {
    _ = scenes.check_out(scenes.add_second_string(), 1, "2026-09-01")
    scenes.fit_run(ann, 101, 198)
    _ = fit(ann, "203")
    expect skipped(ann) == ["201-202"] and on_hand(ann) == 99
    expect scenes.items(ann.get("/kits/1/contents"), "sizes.0.runs").map(scenes.ends_of)
      == ["199-200", "201-202", "204-300"]

    _ = find(ann, [("204", "300")])
    expect listed(compare(1)) == ["missing 199-200", "missing 201-202"] and on_hand(ann) == 97
  })
}

type Position = Int where 0 <= it < 100

test "moving a string on a stocktake's day doesn't change how much of it was seen to be left" (
  ends: [Position; 2],
) {
  with_one_string(ann => {
    (first, last) = (101 + min(ends[0], ends[1]), 101 + max(ends[0], ends[1]))
    _ = find(ann, [("{first}", "{last}")])
    before = compare(1).body
    for days in [
      `"out_on":"2026-09-01","back_on":"2026-09-12"`,
      `"out_on":"2026-09-12","back_on":"2026-09-12"`,
      `"out_on":"2026-09-12"`,
    ] {
      expect leader().put("/checkouts/1", `{"string_id":1,"kit_id":1,` + days + `}`).status() == 200
      expect compare(1).body == before and on_hand(ann) == last - first + 1
    }
  })
}

fn write_108_for_103(bander: TestClient) {
  for band in ["101", "102", "108", "104", "105", "106", "107", "108"] { _ = fit(bander, band) }
}

test "a band that was missing the night before isn't suggested, until that stocktake is struck" {
  with_one_string(ann => {
    _ = find(ann, [("101", "102"), ("104", "200")], 11)
    if each(true, false) { _ = find(ann, [("103", "103")], 11, kit_id: 2) }
    write_108_for_103(ann)

    expect skipped(ann) == ["103-103"] and suggested(ann.get("/skips")) == []
    expect listed(compare(1)) == ["missing 103-103"] and suggested(compare(1)) == []
    before = suggested(ann.get("/conflicts"))
    expect before.size == 22 and not before.any(hint => hint.ends_with(":103"))

    _ = strike_stocktake(1)
    after = suggested(ann.get("/conflicts"))
    expect after.size == 24 and after[0] == "3:103"
  })
}

test "only the latest stocktake before an entry's day can rule out a missing band" {
  with_one_string(ann => {
    _ = find(ann, [("101", "102"), ("104", "200")], 10)
    _ = find(ann, [("101", "200")], 11)
    write_108_for_103(ann)
    _ = find(ann, [("109", "200")])
    for path in ["/skips", "/conflicts"] {
      expect ann.get(path).json_at("items.0.suggestions")
        == `[{"entry_id":3,"written":"108","band":"103","slip":"look_alike","neighbors":2},`
          + `{"entry_id":8,"written":"108","band":"103","slip":"look_alike","neighbors":0}]`
    }
  })
}

test "a missing band is suggested for an entry from before that stocktake, and not for a later one" {
  with_one_string(ann => {
    for band in ["101", "102", "108"] { _ = fit(ann, band, 10) }
    _ = find(ann, [("104", "107"), ("109", "200")], 11)
    scenes.fit_run(ann, 104, 108)

    first = `{"entry_id":3,"written":"108","band":"103","slip":"look_alike","neighbors":2}`
    conflicts = ann.get("/conflicts")
    expect conflicts.int_at("items.0.entry.id") == 8
    expect conflicts.json_at("items.0.suggestions.0") == first
    others = suggested(conflicts)[1..]
    expect others.size == 11 and others.all(hint => hint.starts_with("8:") and hint != "8:103")

    expect skipped(ann) == ["103-103"] and listed(compare(1)) == ["missing 103-103"]
    for list in [ann.get("/skips"), compare(1)] {
      expect list.json_at("items.0.suggestions") == "[{first}]"
    }
  })
}

test "a missing band that turns up can be fitted, or named in a correction" {
  with_one_string(ann => {
    _ = find(ann, [("104", "200")], 11)
    expect scenes.outcome(fit(ann, "101")) == "counted"
    expect scenes.decide([scenes.correcting(1, "103")]).status() == 200
  })
}
