// Sends the server a random muddle of entries, handovers and decisions about a few bands. After
// each, it checks NOTES.md's rules against a plain reading of the entries, which shares no code
// with the server.
import json { Json }
import keys
import random { Rng }
import server/scenarios { TestClient }
import ./scenes { accepting, correcting, decide, striking }

with scenarios
with Keys, keys.KeyChecks = scenes.station_keys()

const received: List<Text> = ["101", "102", "103", "104", "105", "106"]
const written: List<Text> = received + ["108"]

data Line is Json {
  id: Int,
  standing: Text,
  kind: Text,
  day: Text,
  kit_id: Int,
  band: Text,
  old_band: Text?,
}

data Stay is Json { id: Int, kit_id: Int, out_on: Text, back_on: Text? }
data Hint is Json { entry_id: Int, band: Text }
data Finding is Json { entry: Line?, suggestions: List<Hint> }

fn items<T: Json + Owned>(client: TestClient, path: Str) -> List<T> {
  reply = client.get(path)
  expect not reply.body.contains(`"next":"`)
  json.decode<List<T>>(reply.json_at("items"))
}

fn pick(edit rng: Rng, choices: [Text]) -> Text { choices[rng.below(choices.size)] }
fn pick_day(edit rng: Rng) -> Text { "2026-09-1{rng.below(4)}" }

fn record(edit rng: Rng, bander: TestClient) {
  kind = pick(edit rng, ["fitted", "fitted", "recaptured", "replaced", "lost", "destroyed"])
  var body = json.object().put("kind", kind).put("day", pick_day(edit rng))
  body = body.put("kit_id", if rng.below(4) == 0 { 2 } else { 1 })
  body = body.put("band", pick(edit rng, written))
  if kind == "replaced" { body = body.put("old_band", pick(edit rng, written)) }
  if kind != "lost" and kind != "destroyed" { body = body.put("species", "SOSP") }

  before = bander.get("/stock").body
  expect bander.post("/entries", body.finish()).status() == 201
  if kind == "recaptured" { expect bander.get("/stock").body == before }
}

fn hand_over(edit rng: Rng, bander: TestClient) {
  open = items<Stay>(bander, "/checkouts").first_where(stay => stay.back_on is none)
  reply = if open is some(stay) {
    scenes.give_back(stay.id, pick_day(edit rng))
  } else {
    scenes.lend(1, 1 + rng.below(2), pick_day(edit rng))
  }

  expect reply.status() is 200 | 201 | 400 | 409
}

// Returns the entry that was decided, unless the decision was refused.
fn settle(edit rng: Rng, lines: [Line]) -> Int? {
  id = (try rng.choice(lines)).id
  decision = pick(edit rng, [accepting(id), striking(id), correcting(id, pick(edit rng, written))])
  status = decide([decision]).status()
  expect status is 200 | 409
  if status == 200 { id } else { none }
}

fn was_in_kit(stays: [Stay], line: Line) -> Bool {
  stays.any(stay => {
    stay.kit_id == line.kit_id and stay.out_on <= line.day <= (stay.back_on else "9999")
  })
}

fn check_statuses(client: TestClient, counted: [Line], stays: [Stay]) {
  var statuses = List<Text>()
  for band in received {
    uses = counted.filter(line => line.band == band and line.kind != "recaptured")
    removals = counted.filter(line => line.old_band == band)
    expect uses.size <= 1 and removals.size <= 1
    expected: Text = match uses {
      [] => if stays.any(stay => stay.back_on is none) { "in_kit" } else { "in_store" }
      [use] if use.kind == "lost" or use.kind == "destroyed" => use.kind
      else => if removals.is_empty() { "fitted" } else { "replaced" }
    }

    expect client.get("/bands/{band}").text_at("status") == expected
    statuses.push(expected)
  }

  stock = client.get("/stock")
  for status in ["in_store", "in_kit", "fitted", "replaced", "lost", "destroyed"] {
    expect stock.int_at("sizes.0.{status}") == statuses.count(each => each == status)
  }
}

// The counted entries have to tell a story that could have happened.
fn check_story(counted: [Line], stays: [Stay]) {
  for line in counted {
    if line.kind != "recaptured" { expect received.has(line.band) and was_in_kit(stays, line) }
    worn =
      (if line.kind == "recaptured" { some(copy line.band) } else { line.old_band }) else continue
    expect counted.any(other => {
      other.band == worn and ["fitted", "replaced"].has(other.kind) and other.day <= line.day
    })

    expect not counted.any(other => other.old_band == worn and other.day < line.day)
  }
}

fn check_findings(client: TestClient, lines: [Line], stays: [Stay]) {
  conflicts = items<Finding>(client, "/conflicts")
  expect conflicts.filter_map(found => found.entry) == lines.filter(line => line.standing == "held")
  for found in conflicts + items<Finding>(client, "/skips") {
    for hint in found.suggestions {
      expect received.has(hint.band)
      expect lines.any(line => line.id == hint.entry_id and was_in_kit(stays, line))
      expect not lines.any(line => {
        line.band == hint.band and line.kind != "recaptured" and line.standing != "struck"
      })
    }
  }
}

test "the rules hold through any muddle" (seed: u64) {
  set_time_limit(120s)
  scenes.with_server(() => {
    scenes.set_species("SOSP", ["1"])
    for name in ["Dune", "Marsh"] { _ = scenes.add_kit(name) }
    _ = scenes.lend(scenes.add_string("1", "101", received.size), 1, "2026-09-10")
    ann = scenes.add_bander("ann")

    var rng = random.new(seed), lines = List<Line>()
    for _ in 0..20 {
      var decided: Int? = none
      match rng.below(10) {
        0 => hand_over(edit rng, ann)
        1..=3 => decided = settle(edit rng, lines)
        else => record(edit rng, ann)
      }

      // No entry is lost or rewritten, and only a decision about it lets one stop being held.
      before = replace(edit lines, items<Line>(ann, "/entries"))
      for at, line in before {
        expect lines[at] == Line { ..line, standing: lines[at].standing }
        if line.standing == "held" and decided != line.id { expect lines[at].standing == "held" }
      }

      stays = items<Stay>(ann, "/checkouts")
      counted = lines.filter(line => line.standing == "counted")
      check_statuses(ann, counted, stays)
      check_story(counted, stays)
      check_findings(ann, lines, stays)
    }
  })
}
