// Each step sends the server one drawn change, checks its reply, and makes the same change to the
// plain station.
import json
import random { Rng }
import server/scenarios { Reply, TestClient }
import ../scenes { leader }
import ./checks { check_loss, read_supply }
import ./draws { draw_decisions, draw_line, draw_move, draw_runs, moved, pick, pick_day }
import ./plain { BandString, Checkout, Decision, Line, Station, Stocktake }

// Stocks two kits with a few of `draws.numbers`.
pub fn set_up() {
  scenes.set_species("SOSP", ["1"])
  scenes.set_species("YEWA", ["0", "1"])
  _ = scenes.set_catches(2026, [("2026-04-20", "SOSP", 1)])  // so that there's always a forecast
  for name in ["Dune", "Marsh"] { _ = scenes.add_kit(name) }
  for (size, first, count, kit) in [("1", "101", 6, 1), ("0", "201", 3, 1), ("1", "107", 2, 2)] {
    _ = scenes.check_out(scenes.add_string(size, first, count), kit, "2026-09-10")
  }
}

// A crew is in the order of its accounts, whose ids start at 1.
pub fn add_crew() -> List<TestClient> {
  [leader(), scenes.add_bander("ann"), scenes.add_bander("bo")]
}

// Returns each field that a bander writes, as a member of a JSON object.
fn members(line: Line) -> List<Text> {
  [
    `"kind":` + json.encode(line.kind),
    `"day":` + json.encode(line.day),
    `"kit_id":` + json.encode(line.kit_id),
    `"band":` + json.encode(line.band),
    `"old_band":` + json.encode(line.old_band),
    `"species":` + json.encode(line.species),
    `"size":` + json.encode(line.size),
    `"is_foreign":` + json.encode(line.is_foreign),
  ]
}

pub fn send(bander: TestClient, line: Line) -> Reply {
  bander.post("/entries", `{` + members(line).join(",") + `}`)
}

// Most entries are Ann's, so that she gets past ten.
pub fn record(edit rng: Rng, edit station: Station, crew: [TestClient]) {
  recorded_by = if rng.chance(0.8) { 2 } else { 3 }
  bander = crew[recorded_by - 1]
  line = draw_line(edit rng, station)
  problems = station.problems(line)
  standing: Text = if problems.is_empty() { "counted" } else { "held" }

  before = bander.get("/stock").body
  before_loss = if line.kind is "lost" | "destroyed" { read_supply(bander) } else { none }
  reply = send(bander, line)
  expect reply.status() == 201 and scenes.outcome(reply) == ([standing] + problems).join(" ")
  if line.kind == "recaptured" { expect bander.get("/stock").body == before }
  if before_loss is some(supply) { check_loss(supply, read_supply(bander)) }
  station.lines.push(Line { ..line, id: reply.int_at("id"), standing, recorded_by })
}

fn terms(checkout: Checkout) -> Text {
  json.encode(checkout).replace(`"id":` + "{checkout.id},", "")
}

pub fn hand_over(edit rng: Rng, edit station: Station, bander: TestClient) {
  move = draw_move(edit rng, station)
  (reply, success) = match move {
    :check_out(new) => (bander.post("/checkouts", terms(new)), 201)
    :bring_back(checkout, day) => (scenes.give_back(checkout.id, day), 200)
    :amend(new) => (leader().put("/checkouts/{new.id}", terms(new)), 200)
    :cancel(gone) => (leader().delete("/checkouts/{gone.id}"), 204)
  }

  station = moved(station, move) catch refused {
    expect reply.status() == refused.status
    return
  }

  expect reply.status() == success
  for edit checkout in station.checkouts {
    if checkout.id == 0 { checkout.id = reply.int_at("id") }
  }
}

// Receives a string late, after its number may have been written down, or removes it again.
pub fn restock(edit rng: Rng, edit station: Station) {
  if station.string_of("701")?.id is some(id) {
    is_kept = station.checkouts.any(checkout => checkout.string_id == id)
      or station.stocktakes.any(taken => not taken.is_struck and taken.has("701"))
    expect leader().delete("/strings/{id}").status() == if is_kept { 409 } else { 204 }
    if not is_kept { station.strings.retain(string => string.id != id) }
    return
  }

  reply = scenes.deliver("0", "701", 1, pick_day(edit rng))
  is_on_a_bird = station.counted().any(line => line.worn() == "701")
  expect reply.status() == if is_on_a_bird { 409 } else { 201 }
  if not is_on_a_bird { station.strings.push(json.decode<BandString>(reply.body)) }
}

pub fn change_sizes(edit rng: Rng, edit station: Station) {
  at = rng.below(station.species.size)
  size = pick(edit rng, ["0", "1"])
  scenes.set_species(station.species[at].code, [size])
  station.species[at].sizes = [size]
}

fn wording(decision: Decision) -> Text {
  start = json.object()
    .put("entry_id", decision.line.id)
    .put("allow_unusual_size", decision.allows_unusual_size)
  match decision.verdict {
    :accept => start.put("action", "accept").finish()
    :strike => start.put("action", "strike").finish()
    :correct(new) => {
      changed = members(new).filter(member => not members(decision.line).has(member))
      changes = json.decode<json.RawJson>(`{` + changed.join(",") + `}`)
      start.put("action", "correct").put("changes", changes).finish()
    }
  }
}

pub fn settle(edit rng: Rng, edit station: Station) {
  decisions = draw_decisions(edit rng, station, rng.choice(station.lines) else return)
  reply = scenes.decide(decisions.map(wording))
  var after = station.resolved(decisions) catch refused {
    expect reply.status() == refused.status
    return
  }

  expect reply.status() == 200
  touched = json.decode<List<Line>>(reply.json_at("entries"))
  for at, correction in touched.last_items(after.lines.size - station.lines.size) {
    after.lines[station.lines.size + at].id = correction.id
  }

  expect touched == after.lines.filter(line => {
    not station.lines.has(line) or decisions.any(decision => decision.line.id == line.id)
  })

  station = after
}

pub fn withdraw(edit rng: Rng, edit station: Station, crew: [TestClient]) {
  line = rng.choice(station.lines) else return
  member_id = if rng.chance(0.7) { line.recorded_by } else { rng.between(1, crew.size) }
  reply = scenes.withdraw(crew[member_id - 1], line.id)
  checks.check_conflicts_are_kept(leader(), station)

  if member_id != line.recorded_by {
    expect reply.status() == 403
  } else if station.why_it_stays(line) is some(code) {
    expect scenes.refusal(reply) == "409 {code}"
  } else {
    expect reply.status() == 200
    station = station.with_struck(line)
  }
}

pub fn take_stock(edit rng: Rng, edit station: Station, bander: TestClient) {
  (kit_id, day) = (rng.between(1, 2), rng.between(10, 13))
  date: Text = "2026-09-{day}"
  runs = draw_runs(edit rng, station, kit_id, date)
  reply = scenes.find(bander, runs.map(run => (run.first[..], run.last[..])), day, kit_id)
  is_second = station.stocktakes.any(taken => {
    not taken.is_struck and taken.kit_id == kit_id and taken.day == date
  })

  expect reply.status() == if is_second { 409 } else { 201 }
  if not is_second {
    station.stocktakes.push(Stocktake { id: reply.int_at("id"), kit_id, day: date, runs })
  }
}

pub fn strike_stocktake(edit rng: Rng, edit station: Station) {
  if station.stocktakes.is_empty() { return }
  at = rng.below(station.stocktakes.size)
  edit taken = station.stocktakes[at]
  expect scenes.strike_stocktake(taken.id).status() == if taken.is_struck { 409 } else { 200 }
  taken.is_struck = true
}
