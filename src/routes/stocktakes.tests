import keys
import tasks
import server/scenarios
import ../samples
import ../scenes { find, leader, on_hand, refusal, strike_stocktake, with_one_string }

with scenarios
with Keys, keys.KeyChecks = scenes.station_keys()

fn listed(query: Str = "") -> List<Int> {
  scenes.items(leader().get("/stocktakes{query}")).map(stocktake => stocktake.int_at("id"))
}

test "a stocktake is listed as it was recorded" {
  with_one_string(ann => {
    reply = find(ann, [("1-51", "200"), ("101", "150")])
    expect reply.status() == 201
    expect reply.body
      == `{"id":1,"kit_id":1,"day":"2026-09-12","recorded_by":2,"is_struck":false,`
        + `"runs":[{"first":"151","last":"200"},{"first":"101","last":"150"}]}`
    empty = find(ann, [], kit_id: 2)
    expect empty.json_at("runs") == "[]"
    expect ann.get("/stocktakes").json_at("items") == "[{reply.body},{empty.body}]"
  })
}

test "stocktakes are filtered by kit and day, and paged by id" {
  with_one_string(ann => {
    for (day, kit_id) in [(13, 1), (12, 2), (12, 1)] { _ = find(ann, [], day, kit_id) }
    expect listed("?kit_id=1") == [1, 3] and listed("?day=2026-09-12") == [2, 3]
    expect listed("?kit_id=1&day=2026-09-12") == [3] and listed("?limit=2") == [1, 2]
    expect listed("?after={ann.get("/stocktakes?limit=2").text_at("next")}") == [3]
  })
}

test "a run's ends are received bands of one string, in order" {
  with_one_string(ann => {
    _ = scenes.add_string("1", "201", 100)
    runs = [
      ("150", "140"),
      ("190", "210"),
      ("110", "290"),
      ("301", "301"),
      ("201", "301"),
      ("101", "?"),
    ]
    for run in runs {
      reply = find(ann, [run])
      expect reply.status() == 400 and reply.text_at("field") == "runs"
    }

    expect listed() == []
  })
}

test "runs can't overlap, in whichever order they're given" {
  with_one_string(ann => {
    for run in [("150", "200"), ("101", "110"), ("120", "120"), ("101", "200")] {
      reply = find(ann, [("110", "150"), run])
      expect reply.status() == 400 and reply.text_at("field") == "runs"
    }

    expect find(ann, [("101", "150"), ("150", "200")]).text_at("field") == "runs" and listed() == []
    _ = scenes.add_string("1", "201", 100)
    expect find(ann, [("101", "200"), ("201", "300")]).status() == 201
  })
}

test "a stocktake has 100 runs at most" {
  with_one_string(ann => {
    _ = scenes.add_string("1", "201", 100)
    bands = List.filled_by(101, at => "{101 + at}")
    runs = bands.map(band => (band[..], band[..]))
    refused = find(ann, runs)
    expect refused.status() == 400 and refused.text_at("field") == "runs"
    expect find(ann, runs[..100]).int_at("runs.size") == 100
  })
}

test "a stocktake needs a kit, a day that has come, and its runs" {
  with_one_string(ann => {
    expect find(ann, [], kit_id: 3).text_at("field") == "kit_id"
    early = ann.post("/stocktakes", `{"kit_id":1,"day":"2027-03-03","runs":[]}`)
    expect refusal(early) == "400 future_day" and early.text_at("field") == "day"
    expect ann.post("/stocktakes", `{"kit_id":1,"day":"2026-09-12"}`).text_at("field") == "runs"
    expect listed() == []
  })
}

test "a kit has one stocktake a day, until a leader strikes it" {
  with_one_string(ann => {
    _ = find(ann, [("161", "200")])
    expect refusal(find(ann, [])) == "409 already_taken"
    expect ann.post("/stocktakes/1/strike", `{"note":"Mine."}`).status() == 403
    expect leader().post("/stocktakes/1/strike", `{"note":""}`).status() == 400
    expect strike_stocktake(9).status() == 404

    struck = strike_stocktake(1)
    expect struck.status() == 200 and struck.json_at("is_struck") == "true"
    expect struck.text_at("note") == "Miscounted." and struck.text_at("runs.0.first") == "161"
    expect ann.get("/stocktakes").json_at("items") == "[{struck.body}]"
    expect refusal(strike_stocktake(1)) == "409 already_struck"
    expect find(ann, []).status() == 201
  })
}

test "when three banders record one kit's stocktake at once, one is saved" {
  with_one_string(ann => {
    statuses =
      simulate(only: [], () => tasks.map_index(3, _ => find(ann, [("101", "200")]).status()))
    expect statuses.sorted() == [201, 409, 409] and listed().size == 1
  })
}

test "a string can't be removed until every stocktake that found it is struck" {
  with_one_string(ann => {
    _ = scenes.add_string("1", "201", 100)
    _ = find(ann, [("101", "200"), ("201", "300")])
    _ = find(ann, [("250", "250")], 11, kit_id: 2)
    for id in [1, 2] {
      expect refusal(leader().delete("/strings/2")) == "409 was_found"
      _ = strike_stocktake(id)
    }

    expect leader().delete("/strings/2").status() == 204
    expect ann.get("/stocktakes").json_at("items.0.runs.1") == `{"first":"201","last":"300"}`
  })
}

test "if a string is found and removed at once, one of the two is refused" {
  with_one_string(ann => {
    _ = scenes.add_string("1", "201", 100)
    statuses = simulate(only: [], () => tasks.map_index(2, at => {
      if at == 0 {
        find(ann, [("201", "300")]).status()
      } else {
        leader().delete("/strings/2").status()
      }
    }))

    expect statuses == [201, 409] or statuses == [400, 204]
  })
}

test "a used band is disputed if it's found on that day or later, and keeps its status" {
  with_one_string(ann => {
    _ = scenes.fit(ann, "101", 12)
    _ = find(ann, [("101", "200")], 11)
    expect ann.get("/bands/101").json_at("is_disputed") == "false"

    _ = find(ann, [("101", "101")], each(12, 13), kit_id: 2)
    band = ann.get("/bands/101")
    expect band.json_at("is_disputed") == "true" and band.text_at("status") == "fitted"
    expect refusal(scenes.decide([scenes.accepting(1)])) == "409 already_counted"

    _ = scenes.decide([scenes.striking(1)])
    expect ann.get("/bands/101").json_at("is_disputed") == "false"
  })
}

test "a missing band isn't on hand until it's found on that day or later" {
  with_one_string(ann => {
    _ = find(ann, [("111", "200")], 13)
    _ = find(ann, [("101", "200")], 12)
    expect on_hand(ann) == 90

    _ = scenes.give_back(1, "2026-09-14")
    expect on_hand(ann) == 90

    _ = find(ann, [("101", "104")], each(13, 14), kit_id: 2)
    expect on_hand(ann) == 94

    _ = strike_stocktake(3)
    expect on_hand(ann) == 90

    _ = strike_stocktake(1)
    expect on_hand(ann) == 100
  })
}

test "a whole string only goes missing between the days that it goes out and comes back" {
  with_one_string(ann => {
    _ = scenes.give_back(1, "2026-09-12")
    _ = find(ann, [], 12)
    expect on_hand(ann) == 100

    _ = find(ann, [], 1)
    expect on_hand(ann) == 100

    _ = find(ann, [], each(2, 11))
    expect on_hand(ann) == 0
  })
}

test "a lost band that turns up isn't on hand until its entry is struck" {
  with_one_string(ann => {
    _ = scenes.enter(ann, samples.spoiled(:lost, "150"))
    _ = find(ann, [("101", "200")], 13)
    expect on_hand(ann) == 99

    _ = scenes.decide([scenes.striking(1)])
    expect on_hand(ann) == 100
  })
}

test "stocktakes and a strike that touch one string at once all take effect" {
  with_one_string(ann => {
    _ = find(ann, [("101", "200")], 14)
    statuses = simulate(only: [], () => tasks.map_index(3, at => match at {
      0 => strike_stocktake(1).status()
      1 => find(ann, [("101", "130")], 12).status()
      else => find(ann, [("121", "150")], 13, kit_id: 2).status()
    }))

    expect statuses == [200, 201, 201] and on_hand(ann) == 50
  })
}
