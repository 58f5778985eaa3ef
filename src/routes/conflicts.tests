import keys
import server/scenarios { kill, start }
import ../samples { replacement, sheet_line, spoiled }
import ../scenes {
  accepting, correcting, decide, enter, find, fit, suggested, with_one_string, with_station,
}
import ../rules/ledger { SheetLine }

with scenarios
with Keys, keys.KeyChecks = scenes.station_keys()

test "an 8 that was written for a 3 is found when the real 8 comes up" {
  with_station(ann => {
    for band in ["101", "102", "108", "104", "105", "106", "107", "108"] { _ = fit(ann, band) }
    found = ann.get("/conflicts")
    expect found.int_at("items.size") == 1 and found.int_at("items.0.entry.id") == 8
    expect found.int_at("items.0.related.0.id") == 3
    expect found.json_at("items.0.suggestions.0")
      == `{"entry_id":3,"written":"108","band":"103","slip":"look_alike","neighbors":2}`

    _ = decide([correcting(3, "103")])
    waiting = ann.get("/conflicts")
    expect waiting.json_at("items.0.problems_now") == "[]" and suggested(waiting) == []
    _ = decide([accepting(8)])
    expect ann.get("/conflicts").int_at("items.size") == 0
  })
}

test "a number that was written twice running suggests the next" {
  with_station(ann => {
    for band in ["108", "109", "109", "111"] { _ = fit(ann, band) }
    expect suggested(ann.get("/conflicts"))[0] == "3:110"
  })
}

test "suggestions keep to the kit, the size and the day" {
  with_station(ann => {
    _ = fit(ann, "725")
    expect suggested(ann.get("/conflicts")) == ["1:125"]
    _ = scenes.give_back(3, "2026-09-13")
    _ = scenes.check_out(3, 1, "2026-09-13")
    expect suggested(ann.get("/conflicts")) == ["1:125"]

    _ = decide([scenes.striking(1)])
    _ = enter(ann, spoiled(:lost, "725", 13))
    expect suggested(ann.get("/conflicts")) == ["2:125", "2:225", "2:325"]
  })
}

test "a suggestion has the written size, even if the species can't wear it" {
  with_one_string(ann => {
    _ = scenes.check_out(scenes.add_second_string(size: "2"), 1, "2026-09-01")
    reply = enter(ann, SheetLine { ..sheet_line(:fitted, "701", 12), size: samples.size("2") })
    expect scenes.outcome(reply) == "held not_received"
    expect ann.get("/conflicts").json_at("items.0.suggestions")
      == `[{"entry_id":1,"written":"701","band":"201","slip":"look_alike","neighbors":1}]`

    expect scenes.refusal(decide([correcting(1, "201")])) == "409 unusual_size"
    expect decide([correcting(1, "201", allow_unusual_size: true)]).status() == 200
  })
}

test "there are no suggestions for a band that a bird was already wearing" {
  with_station(ann => {
    _ = enter(ann, sheet_line(:recaptured, "108", 12))
    _ = enter(ann, replacement("109", "101", 12))
    found = ann.get("/conflicts")
    expect suggested(found, 0) == [] and suggested(found, 1) == []
  })
}

test "a replacement's new band is never taken for the one that came off" {
  with_station(ann => {
    _ = enter(ann, replacement("123", "723", 12))
    expect suggested(ann.get("/conflicts")) == []
  })
}

test "a conflict outlasts a restart and a late checkout, until the leader resolves it" {
  with_station(ann => {
    string = scenes.add_string("1", "401", 10)
    _ = fit(ann, "401")
    _ = scenes.check_out(string, 1, "2026-09-01")
    kill()
    start([])
    found = ann.get("/conflicts")
    expect found.json_at("items.0.entry.problems") == `["not_in_kit"]`
    expect found.json_at("items.0.problems_now") == "[]"
    expect decide([accepting(1)]).status() == 200
    expect ann.get("/conflicts").int_at("items.size") == 0
  })
}

test "entries that came in before their checkout still show which band was next" {
  with_station(ann => {
    string = scenes.add_string("1", "401", 10)
    for band in ["401", "402", "703", "404"] { _ = fit(ann, band) }
    _ = scenes.check_out(string, 1, "2026-09-01")
    expect suggested(ann.get("/conflicts"), 2) == ["3:403", "3:103"]
  })
}

test "a repeated number gets no suggestions until one of its two entries counts" {
  with_one_string(ann => {
    string = scenes.add_second_string()
    for band in ["201", "202", "208", "204", "205", "206", "207", "208"] { _ = fit(ann, band) }
    _ = scenes.check_out(string, 1, "2026-09-01")
    conflicts = scenes.items(ann.get("/conflicts"))
    expect conflicts.size == 8 and scenes.skipped(ann) == []
    for conflict in conflicts {
      expect conflict.json_at("problems_now") == "[]" and conflict.json_at("suggestions") == "[]"
    }

    decisions = List.filled_by(8, at => accepting(at + 1))
    expect scenes.refusal(decide(decisions)) == "409 already_used"
    expect scenes.standings() == "held held held held held held held held"

    expect decide(decisions[..7]).status() == 200
    found = ann.get("/conflicts")
    expect found.int_at("items.0.entry.id") == 8
    expect found.json_at("items.0.suggestions.0")
      == `{"entry_id":3,"written":"208","band":"203","slip":"look_alike","neighbors":2}`
  })
}

test "every conflict is on some page" {
  with_station(ann => {
    for band in ["997", "998", "999"] { _ = fit(ann, band) }
    next = ann.get("/conflicts?limit=2").text_at("next")
    expect ann.get("/conflicts?after={next}").int_at("items.0.entry.id") == 3
  })
}

test "a stocktake narrows a repeated number's suggestions to the band that's gone" {
  with_one_string(ann => {
    for band in ["101", "102", "102"] { _ = fit(ann, band) }
    expect suggested(ann.get("/conflicts")).size == 34

    _ = find(ann, [("104", "200")])
    expect ann.get("/conflicts").json_at("items.0.suggestions")
      == `[{"entry_id":3,"written":"102","band":"103","slip":"one_behind","neighbors":1},`
        + `{"entry_id":2,"written":"102","band":"103","slip":"one_behind","neighbors":0}]`
  })
}

test "a band is ruled out if it's found in any kit on the entry's day or later, and not before" {
  with_one_string(ann => {
    _ = fit(ann, "703", 12)
    _ = find(ann, [("101", "200")], 11)
    expect suggested(ann.get("/conflicts")) == ["1:103"]

    _ = find(ann, [("103", "103")], each(12, 13), kit_id: 2)
    expect suggested(ann.get("/conflicts")) == []

    _ = scenes.strike_stocktake(2)
    expect suggested(ann.get("/conflicts")) == ["1:103"]
  })
}

test "a contradicted entry is blamed when its number really comes up" {
  with_one_string(ann => {
    for band in ["101", "103"] { _ = fit(ann, band) }
    _ = find(ann, [("103", "200")])
    expect scenes.outcome(fit(ann, "103", 13)) == "held already_used"
    expect suggested(ann.get("/conflicts"))[0] == "2:102"
  })
}

test "a conflict still shows what it clashed with, once that's withdrawn, struck or corrected" {
  with_one_string(ann => {
    _ = fit(ann, "101")
    _ = fit(scenes.add_bander("bo"), "101")
    removal = match each(0..3) {
      0 => scenes.withdraw(ann, 1)
      1 => decide([scenes.striking(1)])
      else => decide([correcting(1, "102")])
    }

    expect removal.status() == 200
    found = ann.get("/conflicts")
    expect found.int_at("items.0.related_count") == 1 and found.int_at("items.0.related.size") == 1
    expect found.int_at("items.0.related.0.id") == 1
      and found.text_at("items.0.related.0.standing") == "struck"
    expect found.json_at("items.0.problems_now") == "[]" and suggested(found) == []
  })
}
