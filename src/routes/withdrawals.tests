import keys
import tasks
import server/scenarios { TestClient }
import ../samples { replacement, sheet_line, spoiled }
import ../scenes {
  add_bander, decide, enter, fit, fit_run, leader, on_hand, refusal, skipped, standings, status_of,
  with_one_string, withdraw,
}

with scenarios
with Keys, keys.KeyChecks = scenes.station_keys()

fn stock_of(status: Str) -> Int { leader().get("/stock").int_at("sizes.0.{status}") }

// ## Who may withdraw an entry, and what that changes

test "a withdrawn entry stays on record, and its band can be fitted again" {
  with_one_string(ann => {
    fit_run(ann, 101, 103)
    as_written = ann.get("/entries").json_at("items.2")
    scenarios.wait(5m)
    reply = withdraw(ann, 3, "No such bird.")
    expect reply.status() == 200 and reply.body == as_written.replace("counted", "struck")
    expect status_of("103") == "in_kit"
    expect stock_of("fitted") == 2 and stock_of("in_kit") == 98 and on_hand(ann) == 98

    entry = ann.get("/entries/3")
    expect entry.text_at("band") == "103" and entry.json_at("decisions") == "[]"
    expect entry.text_at("withdrawn.note") == "No such bird."
    expect entry.text_at("withdrawn.at").starts_with("2027-03-01T09:05")
    expect not ann.get("/entries/2").contains("withdrawn")
    expect scenes.outcome(fit(ann, "103")) == "counted"
  })
}

test "withdrawing a miscopied number ends its skip, and the order that it caused" {
  with_one_string(ann => {
    forecast = "/forecast?through=2027-05-31"
    fit_run(ann, 101, 111)
    _ = fit(ann, "172")
    expect skipped(ann) == ["112-171"] and on_hand(ann) == 28
    expect ann.get(forecast).int_at("sizes.0.order.strings") == 1

    expect withdraw(ann, 12).status() == 200
    expect skipped(ann) == []
    expect ann.get(forecast).json_at("sizes") == `[{"size":"1","on_hand":89,"needed":50}]`
    _ = fit(ann, "112")
    expect on_hand(ann) == 88
  })
}

test "an entry that's withdrawn from between two others leaves a skip, and only goes once" {
  with_one_string(ann => {
    fit_run(ann, 101, 103)
    expect withdraw(ann, 2, "First.").status() == 200
    expect skipped(ann) == ["102-102"] and stock_of("in_kit") == 98 and on_hand(ann) == 97
    expect refusal(withdraw(ann, 2, "Second.")) == "409 already_struck"
    expect ann.get("/entries/2").text_at("withdrawn.note") == "First."
  })
}

test "only the member who recorded an entry may withdraw it, with a note" {
  with_one_string(ann => {
    _ = fit(ann, "101")
    for other in [add_bander("bo"), leader()] { expect withdraw(other, 1).status() == 403 }
    for length in [0, 1001] {
      reply = withdraw(ann, 1, "x".repeat(length))
      expect reply.status() == 400 and reply.text_at("field") == "note"
    }

    expect withdraw(ann, 99).status() == 404
    expect standings() == "counted" and not ann.get("/entries/1").contains("withdrawn")
  })
}

test "only a member's last ten entries can be withdrawn, counting struck ones" {
  with_one_string(ann => {
    fit_run(ann, 101, 111)
    fit_run(add_bander("bo"), 112, 115)
    expect refusal(withdraw(ann, 1)) == "409 too_late"
    expect withdraw(ann, 2).status() == 200
    expect refusal(withdraw(ann, 1)) == "409 too_late"
  })
}

test "withdrawing a replacement puts the old band back on its bird" {
  with_one_string(ann => {
    _ = fit(ann, "101")
    _ = enter(ann, replacement("101", "102", 13))
    expect withdraw(ann, 2).status() == 200
    expect status_of("101") == "fitted" and status_of("102") == "in_kit" and on_hand(ann) == 99
  })
}

test "a band whose loss is withdrawn is missing from the stocktake that didn't find it" {
  with_one_string(ann => {
    _ = fit(ann, "101")
    _ = enter(ann, spoiled(:lost, "102"))
    _ = scenes.find(ann, [("103", "200")])
    expect ann.get("/stocktakes/1/differences").json_at("items") == "[]"

    expect withdraw(ann, 2).status() == 200
    expect stock_of("lost") == 0 and on_hand(ann) == 98
    differences = ann.get("/stocktakes/1/differences")
    expect differences.int_at("items.size") == 1
    expect ["kind", "first", "last"].map(field => differences.text_at("items.0.{field}"))
      == ["missing", "102", "102"]
  })
}

// ## Conflicts and resolutions

test "a held entry can't be withdrawn, even once the entry that it repeats has been" {
  with_one_string(ann => {
    for band in ["101", "101"] { _ = fit(ann, band) }
    conflicts = ann.get("/conflicts").body
    expect refusal(withdraw(ann, 2)) == "409 needs_leader"
    expect ann.get("/conflicts").body == conflicts

    expect withdraw(ann, 1).status() == 200
    expect refusal(withdraw(ann, 2)) == "409 needs_leader"
    expect ann.get("/conflicts").int_at("items.0.entry.id") == 2
    expect decide([scenes.accepting(2)]).status() == 200
  })
}

test "an old entry that's struck gets already_struck, and one that's held gets too_late" {
  with_one_string(ann => {
    for band in ["101", "101"] { _ = fit(ann, band, 20) }
    _ = decide([scenes.striking(1)])
    fit_run(ann, 901, 910)  // These are held, and have an earlier day.
    expect refusal(withdraw(ann, 1)) == "409 already_struck"
    expect refusal(withdraw(ann, 2)) == "409 too_late"
    expect not ann.get("/entries/1").contains("withdrawn")
  })
}

test "anyone's entries that rested on a withdrawn fitting are held, down a line of replacements" {
  with_one_string(ann => {
    bo = add_bander("bo")
    _ = fit(ann, "101")
    _ = enter(bo, replacement("101", "102", 13))
    _ = enter(bo, sheet_line(:recaptured, "102", 14))
    expect withdraw(ann, 1).status() == 200
    expect standings() == "struck held held"
    expect scenes.outcome(bo.get("/entries/3")) == "held not_on_a_bird"
  })
}

test "an accepted entry can be withdrawn, and a correction only by the leader who made it" {
  with_one_string(ann => {
    for band in ["108", "108"] { _ = fit(ann, band) }
    _ = decide([scenes.correcting(1, "103"), scenes.accepting(2)])
    expect withdraw(ann, 2).status() == 200
    expect ann.get("/entries/2").int_at("decisions.size") == 1
    expect refusal(decide([scenes.accepting(2)])) == "409 already_struck"

    expect withdraw(ann, 3).status() == 403
    expect withdraw(leader(), 3).status() == 200
    expect standings() == "struck struck struck"
  })
}

// ## Races and retries

test "of two withdrawals and a leader's strike at once, just one is saved" {
  with_one_string(ann => {
    _ = fit(ann, "101")
    statuses = simulate(only: [], () => tasks.map_index(3, i => {
      (if i == 0 { decide([scenes.striking(1)]) } else { withdraw(ann, 1) }).status()
    }))

    expect statuses.sorted() == [200, 409, 409]
    entry = ann.get("/entries/1")
    expect entry.contains("withdrawn") == (statuses[0] == 409)
    expect entry.int_at("decisions.size") == if statuses[0] == 200 { 1 } else { 0 }
  })
}

test "a recapture that comes in while its fitting is withdrawn ends up held" {
  with_one_string(ann => {
    _ = fit(ann, "101")
    statuses = simulate(only: [], () => tasks.map_index(2, i => {
      (if i == 0 {
        withdraw(ann, 1)
      } else {
        enter(leader(), sheet_line(:recaptured, "101", 13))
      }).status()
    }))

    expect statuses == [200, 201] and standings() == "struck held"
  })
}

test "a recapture that's withdrawn along with its fitting either goes first or stays held" {
  with_one_string(ann => {
    members = [ann, add_bander("bo")]
    _ = fit(ann, "101")
    _ = enter(members[1], sheet_line(:recaptured, "101", 13))
    statuses =
      simulate(only: [], () => tasks.map_index(2, i => withdraw(members[i], i + 1).status()))
    expect (statuses == [200, 200] and standings() == "struck struck")
      or (statuses == [200, 409] and standings() == "struck held")
  })
}

test "a withdrawal that's retried after a lost reply gets that reply" {
  with_one_string(ann => {
    _ = fit(ann, "101")
    retrying = ann.with_header("idempotency-key", "oops")
    _ = simulate(only: [:lost_reply], () => withdraw(retrying, 1))
    expect withdraw(retrying, 1).text_at("standing") == "struck"
    expect withdraw(leader().with_header("idempotency-key", "oops"), 1).status() == 403
  })
}
