import json
import keys
import tasks
import server/scenarios
import ../samples { replacement, sheet_line }
import ../scenes {
  accepting, correcting, decide, enter, fit, refusal, refuses, standings, striking, with_station,
}
import ../rules/ledger { SheetLine }

with scenarios
with Keys, keys.KeyChecks = scenes.station_keys()

test "a leader settles a repeat by correcting the first entry and accepting the second" {
  with_station(ann => {
    for band in ["108", "108"] { _ = fit(ann, band) }
    expect ann.post("/resolutions", `{"note":"x","decisions":[{"entry_id":1,"action":"strike"}]}`)
        .status()
      == 403
    expect refusal(decide([accepting(2)])) == "409 already_used"
    expect refusal(decide([accepting(2), correcting(1, "999")])) == "409 not_received"
    expect standings() == "counted held"

    expect decide([accepting(2), correcting(1, "103")]).int_at("entries.size") == 3
    expect standings() == "struck counted counted"
    original = ann.get("/entries/1")
    expect original.text_at("band") == "108" and original.text_at("decisions.0.action") == "correct"
    expect original.int_at("corrected_by") == 3 and ann.get("/entries/3").int_at("corrects") == 1
    expect ann.get("/bands/103").text_at("status") == "fitted"
  })
}

test "two entries can trade numbers, and a struck entry frees its band" {
  with_station(ann => {
    for band in ["101", "102"] { _ = fit(ann, band) }
    expect decide([correcting(1, "102"), correcting(2, "101")]).status() == 200
    expect decide([striking(4)]).status() == 200
    expect ann.get("/bands/101").text_at("status") == "in_kit"
  })
}

test "a decision has to suit its entry" {
  with_station(ann => {
    _ = fit(ann, "101")
    expect refusal(decide([accepting(1)])) == "409 already_counted"
    expect decide([striking(9)]).status() == 404
    expect decide([striking(1), striking(1)]).text_at("field") == "decisions"
    expect decide([`{"entry_id":1,"action":"correct"}`]).text_at("field") == "changes"
    expect decide([`{"entry_id":1,"action":"correct","changes":{"kind":"lost"}}`]).status() == 400
    lost = `{"entry_id":1,"action":"correct","changes":{"kind":"lost","species":null}}`
    expect decide([lost]).text_at("entries.1.kind") == "lost"
    expect refusal(decide([accepting(1)])) == "409 already_struck"
  })
}

fn clearing(id: Int, field: Str) -> Text {
  `{"entry_id":` + "{id}" + `,"action":"correct","changes":{"` + field + `":null}}`
}

test "a correction that clears is_foreign is judged as one of our birds" {
  with_station(ann => {
    _ = enter(ann, SheetLine { ..sheet_line(:recaptured, "999", 12), is_foreign: true })
    reply = decide([clearing(1, "is_foreign")])
    expect reply.status() == 409 and reply.text_at("code") == "worn_not_received"
  })
}

test "a null in a correction clears its field, or is refused if the entry needs that" {
  with_station(ann => {
    _ = fit(ann, "101", 12)
    written = SheetLine {
      ..replacement("101", "102", 13),
      size: samples.size("1"),
      is_foreign: true,
    }

    _ = enter(ann, written)
    field = each(json.parse(json.encode(written)).root().entries().map(entry => copy entry.name))

    reply = decide([clearing(2, field)])
    match field {
      "size" => expect reply.status() == 200 and not reply.json_at("entries.1").contains("size")
      "is_foreign" => expect reply.json_at("entries.1.is_foreign") == "false"
      else => expect reply.status() == 400 and standings() == "counted counted"
    }
  })
}

test "a leader may allow an unusual size, but nothing else" {
  with_station(ann => {
    for band in ["201", "301"] { _ = fit(ann, band) }
    expect refusal(decide([accepting(1)])) == "409 unusual_size"
    expect decide([accepting(1, allow_unusual_size: true)]).status() == 200
    expect refusal(decide([accepting(2, allow_unusual_size: true)])) == "409 not_in_kit"
  })
}

test "entries that rested on a struck fitting are held again, down a line of replacements" {
  with_station(ann => {
    _ = fit(ann, "101", 12)
    _ = enter(ann, replacement("101", "102", 13))
    _ = enter(ann, sheet_line(:recaptured, "102", 14))
    _ = decide([`{"entry_id":1,"action":"correct","changes":{"day":"2026-09-11"}}`])
    expect standings() == "struck counted counted counted"

    expect decide([correcting(4, "107")]).int_at("entries.size") == 4
    expect standings() == "struck held held struck counted"
    expect ann.get("/entries/3").text_at("problems.0") == "not_on_a_bird"
  })
}

test "replacements can't vouch for each other in a ring, even on one day" {
  with_station(ann => {
    last_day = each(12, 13)
    _ = fit(ann, "101", 12)
    _ = enter(ann, replacement("101", "102", 12))
    _ = enter(ann, replacement("102", "103", 12))
    _ = enter(ann, sheet_line(:recaptured, "101", 12))
    _ = enter(ann, replacement("103", "101", last_day))
    expect standings() == "counted counted counted counted held"

    // Without the fitting, nothing says how the bird got its first band.
    expect decide([striking(1), accepting(5)]).status() == 200
    expect standings() == "struck held held held held"
    expect ann.get("/stock").int_at("sizes.1.replaced") == 0
  })
}

test "when two leaders give one band to two entries at once, one is refused" {
  with_station(ann => {
    for band in ["998", "999"] { _ = fit(ann, band) }
    statuses = tasks.map_index(2, i => decide([correcting(i + 1, "101")]).status())
    expect statuses.sorted() == [200, 409]
  })
}

test "a recapture that comes in while its fitting's species is corrected ends up held" {
  with_station(ann => {
    _ = fit(ann, "101")
    correction =
      `{"entry_id":1,"action":"correct","changes":{"species":"YEWA"},"allow_unusual_size":true}`
    statuses = simulate(only: [], () => tasks.map_index(2, i => {
      (if i == 0 {
        decide([correction])
      } else {
        enter(ann, sheet_line(:recaptured, "101", 13))
      }).status()
    }))

    expect statuses == [200, 201]
    expect ann.get("/entries?day=2026-09-13").text_at("items.0.standing") == "held"
  })
}

test "the database lets an entry stop being held only by a leader's new decision" {
  with_station(ann => {
    _ = fit(ann, "201")
    expect refuses("update entry set standing = 'struck'")
    expect refuses("""
      insert into decision (entry_id, action, note, leader_id) values (1, 'strike', 'by ann', 2)
      """)
    _ = decide([accepting(1, allow_unusual_size: true)])
    scenes.run_sql("update entry set standing = 'held'")
    expect refuses("update entry set standing = 'counted'")
  })
}
