// Calls that are sent at once, on a station with some history. Postgres reads a large table in
// other ways than a small one, and that changes how it notices a race.
import keys
import tasks
import server/scenarios { TestClient }
import ./samples { replacement }
import ./scenes { correcting, decide, enter, fit, on_hand, outcome, refusal }

with scenarios
with Keys, keys.KeyChecks = scenes.station_keys()

// Kit 1 also has 10000 to 15999, and entries 1 to 5000 have fitted them up to 14999. The scene is
// given two banders.
fn with_history(scene: fn([TestClient])) {
  scenes.with_one_string(ann => {
    for first in 10000..16000 by 1000 {
      _ = scenes.lend(scenes.add_string("1", "{first}", 1000), 1, "2026-09-01")
    }

    expect not scenes.refuses("""
      insert into entry (kind, day, kit_id, band, species, standing, recorded_by)
      select 'fitted', '2026-09-12', 1, number::text, 'SOSP', 'counted', 2
      from generate_series(10000, 14999) number
      """)
    expect not scenes.refuses("analyze")
    scene([ann, scenes.add_bander("bo")])
  })
}

test "of two fittings of one band at once, one counts and one is held" {
  set_time_limit(120s)
  with_history(banders => {
    for band in 15000..=15099 {
      replies = tasks.map_index(2, at => fit(banders[at], "{band}"))
      expect replies.map(reply => reply.status()) == [201, 201]
      expect replies.map(outcome).sorted() == ["counted", "held already_used"]
    }

    expect banders[0].get("/entries?standing=held").int_at("items.size") == 100
  })
}

test "of two replacements of one band at once, one is held, and neither new band is on hand" {
  set_time_limit(120s)
  with_history(banders => {
    _ = fit(banders[0], "15100")
    before = on_hand(banders[0])
    replies = tasks.map_index(2, at => enter(banders[at], replacement("15100", "{15101 + at}", 12)))
    expect replies.map(reply => reply.status()) == [201, 201]
    expect replies.map(outcome).sorted() == ["counted", "held already_replaced"]
    expect on_hand(banders[0]) == before - 2
  })
}

test "if a correction and a fitting want one band at once, the loser is told why" {
  set_time_limit(120s)
  with_history(banders => {
    replies = tasks.map_index(2, at => {
      if at == 0 { decide([correcting(1, "15103")]) } else { fit(banders[1], "15103") }
    })

    if replies[0].status() == 200 {
      expect outcome(replies[1]) == "held already_used"
    } else {
      expect refusal(replies[0]) == "409 already_used" and outcome(replies[1]) == "counted"
    }
  })
}
