// Calls that are sent at once, on a station with some history. Postgres reads a large table in
// other ways than a small one, and that changes how it notices a race.
import keys
import tasks
import server/scenarios { TestClient }
import ./samples { replacement }
import ./scenes { correcting, decide, enter, fit, on_hand, outcome, refusal }
import ./rules/ledger { SheetLine }

with scenarios
with Keys, keys.KeyChecks = scenes.station_keys()

// Kit 1 also has 10000 to 15999, and entries 1 to 5000 have fitted them up to 14999. The scene is
// given two banders.
fn with_history(scene: fn([TestClient])) {
  scenes.with_one_string(ann => {
    for first in 10000..16000 by 1000 {
      _ = scenes.check_out(scenes.add_string("1", "{first}", 1000), 1, "2026-09-01")
    }

    scenes.run_sql("""
      insert into entry (kind, day, kit_id, band, species, standing, recorded_by)
      select 'fitted', '2026-09-12', 1, number::text, 'SOSP', 'counted', 2
      from generate_series(10000, 14999) number
      """)
    scenes.run_sql("analyze")
    scene([ann, scenes.add_bander("bo")])
  })
}

test "of two fittings of one band at once, one counts and one is held" {
  set_time_limit(120s)
  with_history(banders => {
    for band in 15000..=15099 {
      replies = tasks.map_index(2, at => fit(banders[at], "{band}"))
      expect replies.map(reply => reply.status()) == [201, 201]
      expect replies.map(outcome).sorted() == ["counted", "held already_used"]
    }

    expect banders[0].get("/entries?standing=held").int_at("items.size") == 100
  })
}

test "of two replacements of one band at once, one is held, and neither new band is on hand" {
  set_time_limit(120s)
  with_history(banders => {
    _ = fit(banders[0], "15100")
    before = on_hand(banders[0])
    replies = tasks.map_index(2, at => enter(banders[at], replacement("15100", "{15101 + at}", 12)))
    expect replies.map(reply => reply.status()) == [201, 201]
    expect replies.map(outcome).sorted() == ["counted", "held already_replaced"]
    expect on_hand(banders[0]) == before - 2
  })
}

test "if a correction and a fitting want one band at once, the loser is told why" {
  set_time_limit(120s)
  with_history(banders => {
    replies = tasks.map_index(2, at => {
      if at == 0 { decide([correcting(1, "15103")]) } else { fit(banders[1], "15103") }
    })

    if replies[0].status() == 200 {
      expect outcome(replies[1]) == "held already_used"
    } else {
      expect refusal(replies[0]) == "409 already_used" and outcome(replies[1]) == "counted"
    }
  })
}

// ## Any two calls

// Each is about the bands and entries of a `Trial`.
type Call =
  | fit_spare
  | lose_spare
  | accept_fitting
  | correct_to_spare
  | recapture_later
  | replace_with_spare
  | replace_with_other
  | accept_replacement
  | replace_foreign
  | replace_foreign_with_other
  | withdraw_fitting
  | strike_fitting

// Five bands that nothing else names, and three entries about them.
data Trial {
  worn: Text,     // `fitting` put it on a bird, and `held_replacement` would take it off.
  spare: Text,    // `held_fitting` would use it.
  other: Text,    // unused
  foreign: Text,  // not one of ours
  fitting: Int,
  held_fitting: Int,
  held_replacement: Int,
}

// Receives a string that begins at `first`. The held entries came before its checkout, so they have
// no problem left.
fn begin_trial(bander: TestClient, first: Int) -> Trial {
  string = scenes.add_string("1", "{first}", 4)
  (worn, spare) = ("{first}", "{first + 1}")
  held_fitting = fit(bander, spare).int_at("id")
  held_replacement = enter(bander, replacement(worn, "{first + 3}", 12)).int_at("id")
  _ = scenes.check_out(string, 1, "2026-09-01")
  Trial {
    worn,
    spare,
    other: "{first + 2}",
    foreign: "F{first}",
    fitting: fit(bander, worn).int_at("id"),
    held_fitting,
    held_replacement,
  }
}

// Returns what the caller is told, without any ids.
fn Trial.send(self, bander: TestClient, call: Call) -> Text {
  off_foreign = SheetLine { ..replacement(@foreign, @spare, 12), is_foreign: true }
  reply = match call {
    :fit_spare => fit(bander, @spare)
    :lose_spare => enter(bander, samples.spoiled(:lost, @spare))
    :accept_fitting => decide([scenes.accepting(@held_fitting)])
    :correct_to_spare => decide([correcting(@fitting, @spare)])
    :recapture_later => enter(bander, samples.sheet_line(:recaptured, @worn, 13))
    :replace_with_spare => enter(bander, replacement(@worn, @spare, 12))
    :replace_with_other => enter(bander, replacement(@worn, @other, 12))
    :accept_replacement => decide([scenes.accepting(@held_replacement)])
    :replace_foreign => enter(bander, off_foreign)
    :replace_foreign_with_other => {
      enter(bander, SheetLine { ..off_foreign, band: samples.number(@other) })
    }
    :withdraw_fitting => scenes.withdraw(bander, @fitting)
    :strike_fitting => decide([scenes.striking(@fitting)])
  }

  match reply.status() {
    200 => "done"
    201 => outcome(reply)
    else => if reply.contains("code") { refusal(reply) } else { reply.body }
  }
}

test "any two calls at once are answered as they would be in one order or the other" {
  set_time_limit(5m)
  with_history(banders => {
    ann = banders[0]
    var first = 20000, odd = List<(Call, Call)>()
    for at, a in Call.all {
      for b in Call.all[at..] {
        (forward, backward) = (begin_trial(ann, first), begin_trial(ann, first + 10))
        in_turn = [
          [a, b].map(call => forward.send(ann, call)),
          [b, a].map(call => backward.send(ann, call)).reversed(),
        ]

        racing = begin_trial(ann, first + 20)
        if not in_turn.has(tasks.map([a, b], call => racing.send(ann, call))) { odd.push((a, b)) }
        first += 30
      }
    }

    expect odd == []
  })
}
