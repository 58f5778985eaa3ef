// Sends the server a random muddle of entries, handovers, stocktakes, decisions and withdrawals
// about a few bands. After each, it checks NOTES.md's rules, and compares the server with the
// station in plain.tests.
import format { Flat }
import json { Json }
import keys
import random { Rng }
import server/scenarios { Reply, TestClient }
import ./plain {
  BandString, Decision, Difference, Ends, Hint, Line, Refused, Run, Species, Station, Stay,
  Stocktake, Verdict,
}
import ./scenes { leader }

with scenarios
with Keys, keys.KeyChecks = scenes.station_keys()

// Returns the items on all the pages of a list.
fn read_all<T: Json + Owned>(client: TestClient, path: Str) -> List<T> {
  var reply = client.get(path), found = List<T>()
  loop {
    found.append(json.decode<List<T>>(reply.json_at("items")))
    if not reply.body.contains(`"next":"`) { return found }
    reply = client.get("{path}?after={reply.text_at("next")}")
  }
}

fn read_station(client: TestClient) -> Station {
  Station {
    species: read_all<Species>(client, "/species"),
    strings: read_all<BandString>(client, "/strings"),
    stays: read_all<Stay>(client, "/checkouts"),
    lines: read_all<Line>(client, "/entries"),
    stocktakes: read_all<Stocktake>(client, "/stocktakes"),
  }
}

// ## Steps

// 701 is received late if at all, and 702 never is.
const written: List<Text> = [
  "101", "102", "103", "104", "105", "106", "107", "108", "201", "202", "203", "701", "702",
]

fn set_up() {
  scenes.set_species("SOSP", ["1"])
  scenes.set_species("YEWA", ["0", "1"])
  _ = scenes.set_catches(2026, [("2026-04-20", "SOSP", 1)])  // so that there's always a forecast
  for name in ["Dune", "Marsh"] { _ = scenes.add_kit(name) }
  for (size, first, count, kit) in [("1", "101", 6, 1), ("0", "201", 3, 1), ("1", "107", 2, 2)] {
    _ = scenes.lend(scenes.add_string(size, first, count), kit, "2026-09-10")
  }
}

fn pick(edit rng: Rng, choices: [Text]) -> Text { choices[rng.below(choices.size)] }
fn pick_day(edit rng: Rng) -> Text { "2026-09-1{rng.below(4)}" }

fn pick_kind(edit rng: Rng) -> Text {
  if rng.chance(0.15) { return pick(edit rng, ["lost", "destroyed"]) }
  pick(edit rng, ["fitted", "recaptured", "replaced"])
}

fn any_line(edit rng: Rng, kind: Text) -> Line {
  var line = Line {
    kind,
    day: pick_day(edit rng),
    kit_id: rng.between(1, 2),
    band: pick(edit rng, written),
  }

  if kind == "replaced" { line.old_band = pick(edit rng, written) }
  if kind is not "lost" | "destroyed" { line.species = pick(edit rng, ["SOSP", "YEWA"]) }
  if kind != "recaptured" and rng.chance(0.3) { line.size = pick(edit rng, ["0", "1"]) }
  line.is_foreign = line.worn() is not none and rng.chance(0.2)
  line
}

// Draws one field again.
fn miscopied(edit rng: Rng, line: Line) -> Line {
  other = any_line(edit rng, line.kind)
  match rng.below(7) {
    0 => Line { ..line, day: other.day }
    1 => Line { ..line, kit_id: other.kit_id }
    2 => Line { ..line, band: other.band }
    3 => Line { ..line, old_band: other.old_band }
    4 => Line { ..line, species: other.species }
    5 => Line { ..line, size: other.size }
    else => Line { ..line, is_foreign: other.is_foreign }
  }
}

// Chance alone would seldom give a bird a history, so most lines are sound, or one slip from it.
fn draw_line(edit rng: Rng, station: Station) -> Line {
  kind = pick_kind(edit rng)
  var line = any_line(edit rng, kind)
  if rng.chance(0.25) { return line }
  for _ in 0..200 {
    if station.problems(line).is_empty() { break }
    line = any_line(edit rng, kind)
  }

  if rng.chance(0.5) { miscopied(edit rng, line) } else { line }
}

// Returns each field that a bander writes, as a member of a JSON object.
fn members(line: Line) -> List<Text> {
  [
    `"kind":` + json.encode(line.kind),
    `"day":` + json.encode(line.day),
    `"kit_id":` + json.encode(line.kit_id),
    `"band":` + json.encode(line.band),
    `"old_band":` + json.encode(line.old_band),
    `"species":` + json.encode(line.species),
    `"size":` + json.encode(line.size),
    `"is_foreign":` + json.encode(line.is_foreign),
  ]
}

fn send(bander: TestClient, line: Line) -> Reply {
  bander.post("/entries", `{` + members(line).join(",") + `}`)
}

// A crew is in the order of its accounts, whose ids start at 1.
fn add_crew() -> List<TestClient> {
  [leader(), scenes.add_bander("ann"), scenes.add_bander("bo")]
}

// Most entries are Ann's, so that she gets past ten.
fn record(edit rng: Rng, edit station: Station, crew: [TestClient]) {
  recorded_by = if rng.chance(0.8) { 2 } else { 3 }
  bander = crew[recorded_by - 1]
  line = draw_line(edit rng, station)
  problems = station.problems(line)
  standing: Text = if problems.is_empty() { "counted" } else { "held" }

  before = bander.get("/stock").body
  before_loss = if line.kind is "lost" | "destroyed" { read_supply(bander) } else { none }
  reply = send(bander, line)
  expect reply.status() == 201 and scenes.outcome(reply) == ([standing] + problems).join(" ")
  if line.kind == "recaptured" { expect bander.get("/stock").body == before }
  if before_loss is some(supply) { check_loss(supply, read_supply(bander)) }
  station.lines.push(Line { ..line, id: reply.int_at("id"), standing, recorded_by })
}

type Move = check_out(Stay) | bring_back(Stay, Text) | amend(Stay) | cancel(Stay)

fn any_move(edit rng: Rng, station: Station, kind: Int) -> Move {
  new = Stay {
    id: 0,
    string_id: station.strings[rng.below(station.strings.size)].id,
    kit_id: rng.between(1, 2),
    out_on: pick_day(edit rng),
    back_on: if rng.chance(0.7) { none } else { pick_day(edit rng) },
  }

  stay = rng.choice(station.stays) else return :check_out(new)
  match kind {
    0 => :cancel(stay)
    1 | 2 => :bring_back(stay, pick_day(edit rng))
    3 | 4 => :amend(Stay { ..new, id: stay.id })
    else => :check_out(new)
  }
}

fn moved(station: Station, move: Move) -> Station {
  stays = station.stays
  match move {
    :check_out(new) => station.with_stays(stays + [new])
    :cancel(gone) => station.with_stays(stays.filter(stay => stay.id != gone.id))
    :amend(new) => station.with_stays(stays.map(stay => if stay.id == new.id { new } else { stay }))
    :bring_back(stay, day) => {
      if stay.back_on is not none { fail Refused { status: 409 } }
      moved(station, :amend(Stay { ..stay, back_on: day }))
    }
  }
}

fn terms(stay: Stay) -> Text { json.encode(stay).replace(`"id":` + "{stay.id},", "") }

fn hand_over(edit rng: Rng, edit station: Station, bander: TestClient) {
  kind = rng.below(7)
  var move = any_move(edit rng, station, kind)
  for _ in 0..rng.below(5) {
    if not is_refused(() => moved(station, move)) { break }
    move = any_move(edit rng, station, kind)
  }

  (reply, success) = match move {
    :check_out(new) => (bander.post("/checkouts", terms(new)), 201)
    :bring_back(stay, day) => (scenes.give_back(stay.id, day), 200)
    :amend(new) => (leader().put("/checkouts/{new.id}", terms(new)), 200)
    :cancel(gone) => (leader().delete("/checkouts/{gone.id}"), 204)
  }

  station = moved(station, move) catch refused {
    expect reply.status() == refused.status
    return
  }

  expect reply.status() == success
  for edit stay in station.stays {
    if stay.id == 0 { stay.id = reply.int_at("id") }
  }
}

fn is_refused(change: fn() -> Station fails Refused) -> Bool {
  _ = change() catch _ { return true }
  false
}

// Receives a string late, after its number may have been written down, or removes it again.
fn restock(edit rng: Rng, edit station: Station) {
  if station.string_of("701")?.id is some(id) {
    is_kept = station.stays.any(stay => stay.string_id == id)
      or station.stocktakes.any(taken => not taken.is_struck and taken.has("701"))
    expect leader().delete("/strings/{id}").status() == if is_kept { 409 } else { 204 }
    if not is_kept { station.strings.retain(string => string.id != id) }
    return
  }

  reply = scenes.deliver("0", "701", 1, pick_day(edit rng))
  is_on_a_bird = station.counted().any(line => line.worn() == "701")
  expect reply.status() == if is_on_a_bird { 409 } else { 201 }
  if not is_on_a_bird { station.strings.push(json.decode<BandString>(reply.body)) }
}

fn change_sizes(edit rng: Rng, edit station: Station) {
  at = rng.below(station.species.size)
  size = pick(edit rng, ["0", "1"])
  scenes.set_species(station.species[at].code, [size])
  station.species[at].sizes = [size]
}

fn any_decision(edit rng: Rng, line: Line, others: [Line]) -> Decision {
  verdict: Verdict = match rng.below(7) {
    0 | 1 => :accept
    2 => :strike
    3 | 4 => :correct(miscopied(edit rng, line))
    5 => :correct(Line { ..line, band: pick(edit rng, others.map(other => other.band)) })
    else => :correct(Line { ..any_line(edit rng, pick_kind(edit rng)), band: line.band })
  }

  Decision { line, verdict, allows_unusual_size: rng.chance(0.3) }
}

// Decisions affect each other most when their entries name the same band.
fn draw_decisions(edit rng: Rng, station: Station, first: Line) -> List<Decision> {
  var lines = station.lines.filter(line => {
    is_related =
      line.band == first.band or line.old_band == first.band or line.band == first.old_band
    line == first or (line.standing != "struck" and rng.chance(if is_related { 0.4 } else { 0.08 }))
  })

  var tries = if rng.chance(0.3) { 1 } else { 30 }
  loop {
    rng.shuffle(edit lines)
    decisions = lines.map(line => any_decision(edit rng, line, lines))
    tries -= 1
    if tries == 0 or not is_refused(() => station.resolved(decisions)) { return decisions }
  }
}

fn wording(decision: Decision) -> Text {
  start = json.object()
    .put("entry_id", decision.line.id)
    .put("allow_unusual_size", decision.allows_unusual_size)
  match decision.verdict {
    :accept => start.put("action", "accept").finish()
    :strike => start.put("action", "strike").finish()
    :correct(new) => {
      changed = members(new).filter(member => not members(decision.line).has(member))
      changes = json.decode<json.RawJson>(`{` + changed.join(",") + `}`)
      start.put("action", "correct").put("changes", changes).finish()
    }
  }
}

fn settle(edit rng: Rng, edit station: Station) {
  decisions = draw_decisions(edit rng, station, rng.choice(station.lines) else return)
  reply = scenes.decide(decisions.map(wording))
  var after = station.resolved(decisions) catch refused {
    expect reply.status() == refused.status
    return
  }

  expect reply.status() == 200
  touched = json.decode<List<Line>>(reply.json_at("entries"))
  for at, correction in touched.last_items(after.lines.size - station.lines.size) {
    after.lines[station.lines.size + at].id = correction.id
  }

  expect touched == after.lines.filter(line => {
    not station.lines.has(line) or decisions.any(decision => decision.line.id == line.id)
  })

  station = after
}

fn withdraw(edit rng: Rng, edit station: Station, crew: [TestClient]) {
  line = rng.choice(station.lines) else return
  member_id = if rng.chance(0.7) { line.recorded_by } else { rng.between(1, crew.size) }
  reply = scenes.withdraw(crew[member_id - 1], line.id)

  // Whatever the rules for withdrawals, every conflict is still there for the leader.
  listed = read_all<Conflict>(leader(), "/conflicts").map(found => found.entry)
  expect station.lines.all(each => each.standing != "held" or listed.has(each))

  if member_id != line.recorded_by {
    expect reply.status() == 403
  } else if station.why_it_stays(line) is some(code) {
    expect scenes.refusal(reply) == "409 {code}"
  } else {
    expect reply.status() == 200
    station = station.with_struck(line)
  }
}

// Mostly finds what the books say. Some neighboring bands are in separate runs, in any order.
fn draw_runs(edit rng: Rng, station: Station, kit_id: Int, day: Text) -> List<Ends> {
  var runs = List<Ends>()
  for string in station.strings {
    left = station.left_in(kit_id, string.size, day)
    var is_open = false
    for band in string.bands() {
      is_found = left.any(run => run.has(band)) != rng.chance(0.25)
      if is_found and is_open and rng.chance(0.8) {
        runs[runs.size - 1].last = band
      } else if is_found {
        runs.push(Ends { first: band, last: band })
      }

      is_open = is_found
    }
  }

  rng.shuffle(edit runs)
  runs
}

fn take_stock(edit rng: Rng, edit station: Station, bander: TestClient) {
  (kit_id, day) = (rng.between(1, 2), rng.between(10, 13))
  date: Text = "2026-09-{day}"
  runs = draw_runs(edit rng, station, kit_id, date)
  reply = scenes.find(bander, runs.map(run => (run.first[..], run.last[..])), day, kit_id)
  is_second = station.stocktakes.any(taken => {
    not taken.is_struck and taken.kit_id == kit_id and taken.day == date
  })

  expect reply.status() == if is_second { 409 } else { 201 }
  if not is_second {
    station.stocktakes.push(Stocktake { id: reply.int_at("id"), kit_id, day: date, runs })
  }
}

fn strike_stocktake(edit rng: Rng, edit station: Station) {
  if station.stocktakes.is_empty() { return }
  at = rng.below(station.stocktakes.size)
  edit taken = station.stocktakes[at]
  expect scenes.strike_stocktake(taken.id).status() == if taken.is_struck { 409 } else { 200 }
  taken.is_struck = true
}

// ## Checks

data BandView is Json { size: Text, status: Text, kit_id: Int?, is_disputed: Bool }

fn check_statuses(client: TestClient, station: Station) {
  var views = List<BandView>()
  for string in station.strings {
    for band in string.bands() {
      status = station.status(band)
      expected = BandView {
        size: string.size,
        status,
        kit_id: if status == "in_kit" { station.kit_with(band) } else { none },
        is_disputed: station.lines.any(line => {
          (line.standing == "held" and (line.band == band or line.old_band == band))
            or (line.band == band and station.is_contradicted(line))
        }),
      }

      expect json.decode<BandView>(client.get("/bands/{band}").body) == expected
      views.push(expected)
    }
  }

  stock = client.get("/stock")
  for at, size in ["0", "1"] {
    sized = views.filter(view => view.size == size)
    expect stock.text_at("sizes.{at}.size") == size
      and stock.int_at("sizes.{at}.received") == sized.size
    for status in ["in_store", "in_kit", "fitted", "replaced", "lost", "destroyed"] {
      expect stock.int_at("sizes.{at}.{status}") == sized.count(view => view.status == status)
    }
  }
}

// The counted entries have to tell a story that could have happened. This doesn't ask
// `Station.problems`, so it would notice a mistake in the rules themselves.
fn check_story(station: Station) {
  counted = station.counted()
  for band in written {
    expect counted.count(line => line.uses(band)) <= 1
    expect counted.count(line => line.old_band == band) <= 1
    wearers = counted.filter(line => line.puts_on(band) or line.worn() == band)
    expect wearers.all(line => line.species == wearers[0].species)
  }

  for line in counted {
    if line.kind != "recaptured" { expect station.was_in_kit(line.band, line.kit_id, line.day) }
    expect station.has_origin(line)
    worn = line.worn() else continue
    if station.string_of(worn) is none {
      expect line.is_foreign
    } else {
      expect counted.any(other => other.puts_on(worn) and other.day <= line.day)
    }

    expect not counted.any(other => other.old_band == worn and other.day < line.day)
  }
}

data Conflict is Json {
  entry: Line,
  problems_now: List<Text>,
  related: List<Line>,
  related_count: Int,
  suggestions: List<Hint>,
}

data Skip is Json { run: Flat<Run>, suggestions: List<Hint> }

// No suggestion has a band used on or before a day when it was found, or one that the server itself
// lists as missing from that kit's last stocktake. This doesn't ask the plain station's rules.
fn check_against_stocktakes(client: TestClient, hints: [Hint], station: Station) {
  var differences = Map<Int, List<Difference>>()
  for hint in hints {
    line = station.lines.first_where(each => each.id == hint.entry_id) else panic("no such entry")
    expect station.stocktakes.all(
      taken => taken.is_struck or not taken.has(hint.band) or taken.day < line.day
    )

    id = station.stocktake_before(line)?.id else continue
    if not differences.has(id) {
      differences[id] = read_all<Difference>(client, "/stocktakes/{id}/differences")
    }

    expect not differences[id].any(each => each.kind == "missing" and each.run.value.has(hint.band))
  }
}

fn check_conflicts(client: TestClient, station: Station) {
  conflicts = read_all<Conflict>(client, "/conflicts")
  expect conflicts.map(found => found.entry)
    == station.lines.filter(line => line.standing == "held")
  check_against_stocktakes(client, conflicts.flat_map(found => found.suggestions), station)
  for found in conflicts {
    held = found.entry
    expect found.problems_now == station.problems(held)
    expect found.related == station.related(held) and found.related_count == found.related.size
    expect found.suggestions == station.conflict_hints(held)
  }
}

fn check_skips(client: TestClient, station: Station) {
  skips = read_all<Skip>(client, "/skips")
  expect skips.map(skip => skip.run.value) == station.skips()
  check_against_stocktakes(client, skips.flat_map(skip => skip.suggestions), station)
  for skip in skips {
    expect skip.suggestions == station.skip_hints(skip.run.value)
  }
}

// `unused` is the bands whose status is in_store or in_kit.
data Supply { skipped: List<Run>, on_hand: Int, unused: Int }

fn sum_of_sizes(reply: Reply, field: Str) -> Int {
  scenes.items(reply, "sizes").sum(each => each.int_at(field))
}

fn read_supply(client: TestClient) -> Supply {
  stock = client.get("/stock")
  Supply {
    skipped: read_all<Run>(client, "/skips"),
    on_hand: sum_of_sizes(client.get("/forecast?through=2027-05-31&years=1"), "on_hand"),
    unused: sum_of_sizes(stock, "in_store") + sum_of_sizes(stock, "in_kit"),
  }
}

// Losing or destroying one band costs the station no other. This doesn't ask the plain station, so
// it would notice a mistake in the rule for skips.
fn check_loss(before: Supply, after: Supply) {
  expect before.on_hand - 1 <= after.on_hand <= before.on_hand
  for run in after.skipped {
    expect before.skipped.any(earlier => earlier.has(run.first) and earlier.has(run.last))
  }
}

fn check_on_hand(client: TestClient, station: Station) {
  supply = read_supply(client)
  expect supply.on_hand == station.on_hand()

  // Whatever the rule, the forecast can't count on a band that's gone, or that may be.
  expect supply.on_hand <= supply.unused - supply.skipped.sum(run => run.count)
}

data Left is Json { size: Text, count: Int, runs: List<Run> }

fn check_kits(client: TestClient, station: Station, day: Text?) {
  query = day.map(given => "?day={given}") else ""
  for kit_id in 1..=2 {
    var expected = List<Left>()
    for size in ["0", "1"] {
      runs = station.left_in(kit_id, size, day else "2027-03-01")
      if not runs.is_empty() {
        expected.push(Left { size, count: runs.sum(run => run.count), runs })
      }
    }

    reply = client.get("/kits/{kit_id}/contents{query}")
    expect json.decode<List<Left>>(reply.json_at("sizes")) == expected
  }
}

fn check_differences(client: TestClient, station: Station, taken: Stocktake) {
  differences = read_all<Difference>(client, "/stocktakes/{taken.id}/differences")
  expect differences == station.differences(taken)
  check_against_stocktakes(client, differences.flat_map(each => each.suggestions), station)
  if taken.is_struck { return }

  // What it's compared with and its differences have to add up to what was found. Unless a string
  // moved that day, that goes by the server's own contents.
  reply = client.get("/kits/{taken.kit_id}/contents?day={taken.day}")
  contents = json.decode<List<Left>>(reply.json_at("sizes")).flat_map(left => left.runs)
  for string in station.strings {
    for band in string.bands() {
      compared = if not station.has_moved(string, taken) {
        contents.count(run => run.has(band))
      } else if station.is_expected(band, taken) {
        1
      } else {
        0
      }

      listed = differences.filter(each => each.run.value.has(band))
      change = listed.sum(each => if each.kind == "missing" { -1 } else { 1 })
      expect listed.size <= 1
      expect compared + change == if taken.has(band) { 1 } else { 0 }
    }
  }
}

test "the rules hold through any muddle" (seed: u64) {
  set_time_limit(120s)
  scenes.with_server(() => {
    set_up()
    crew = add_crew()
    ann = crew[1]
    var rng = random.new(seed), station = read_station(ann)
    for _ in 0..41 {
      match rng.below(41) {
        0 => restock(edit rng, edit station)
        1 => change_sizes(edit rng, edit station)
        2..=6 => hand_over(edit rng, edit station, ann)
        7..=13 => settle(edit rng, edit station)
        14..=18 => take_stock(edit rng, edit station, ann)
        19 => strike_stocktake(edit rng, edit station)
        20..=24 => withdraw(edit rng, edit station, crew)
        else => record(edit rng, edit station, crew)
      }

      // No entry is lost or rewritten, and only a decision about it lets one stop being held.
      expect read_station(ann) == station
      check_story(station)
      check_statuses(ann, station)
      check_conflicts(ann, station)
      check_skips(ann, station)
      check_on_hand(ann, station)
      check_kits(ann, station, if rng.chance(0.3) { none } else { pick_day(edit rng) })
      if rng.choice(station.stocktakes) is some(taken) { check_differences(ann, station, taken) }
    }
  })
}

// Draws ten entries and a stocktake on a new station, and has `remove` take away each counted entry
// in turn. It's given the member who recorded that. Returns the server's reports after each.
fn reports_after(seed: u64, remove: fn(TestClient, Int) -> Reply) -> List<Text> {
  var reports = List<Text>()
  scenes.with_server(() => {
    set_up()
    crew = add_crew()
    var rng = random.new(seed), station = read_station(leader())
    for _ in 0..10 { record(edit rng, edit station, crew) }
    take_stock(edit rng, edit station, leader())

    while rng.choice(read_station(leader()).counted()) is some(line) {
      expect remove(crew[line.recorded_by - 1], line.id).status() == 200
      for path in [
        "/stock", "/kits/1/contents", "/kits/2/contents", "/skips", "/forecast?through=2027-10-31",
      ] {
        reply = leader().get(path)
        expect reply.status() == 200
        reports.push(reply.body)
      }
    }
  })

  reports
}

test "the reports are the same after a withdrawal as after a leader's strike" (seed: u64) {
  set_time_limit(120s)
  expect reports_after(seed, (recorder, id) => scenes.withdraw(recorder, id))
    == reports_after(seed, (_, id) => scenes.decide([scenes.striking(id)]))
}

// ## Sheets
// The muddle's strings are too short for most slips, so this fills in longer ones as a bander
// would.

// The string's numbers may cross a hundred. Kit 1 has it from the 10th, and may hand it to kit 2 on
// the 12th. It may be back in the store by the end.
fn lend_long_string(edit rng: Rng, hundred: Int) {
  id = scenes.add_string("1", "{hundred - rng.below(20)}", 12)
  var checkout = scenes.lend(id, 1, "2026-09-10").int_at("id")
  if rng.chance(0.5) {
    expect scenes.give_back(checkout, "2026-09-12").status() == 200
    checkout = scenes.lend(id, 2, "2026-09-12").int_at("id")
  }

  if rng.chance(0.5) {
    expect scenes.give_back(checkout, "2026-09-13").status() == 200
  }
}

// Takes the bands in order, three a day, but passes over some and miscopies others.
fn fill_in_sheet(edit rng: Rng, station: Station, string: BandString) {
  for at, band in string.bands() {
    if rng.chance(0.2) { continue }
    day = "2026-09-1{at / 3}"
    slip = plain.Slip.all[rng.below(plain.Slip.all.size)]
    line = Line {
      ..any_line(edit rng, if rng.chance(0.7) { "fitted" } else { pick_kind(edit rng) }),
      day,
      kit_id: if station.was_in_kit(band, 1, day) { 1 } else { 2 },
      band: if rng.chance(0.3) { rng.choice(slip.miscopies(band)) else band } else { band },
    }

    expect send(leader(), line).status() == 201
  }
}

test "a miscopied sheet gets just the suggestions that the rules give it" (seed: u64) {
  set_time_limit(120s)
  scenes.with_server(() => {
    var rng = random.new(seed)
    for species in ["SOSP", "YEWA"] { scenes.set_species(species, ["1"]) }
    for name in ["Dune", "Marsh"] { _ = scenes.add_kit(name) }
    for hundred in [300, 800] { lend_long_string(edit rng, hundred) }
    stocked = read_station(leader())
    for string in stocked.strings { fill_in_sheet(edit rng, stocked, string) }

    var station = read_station(leader())
    check_skips(leader(), station)
    check_conflicts(leader(), station)

    for _ in 0..3 { take_stock(edit rng, edit station, leader()) }
    strike_stocktake(edit rng, edit station)
    check_skips(leader(), station)
    check_conflicts(leader(), station)
    for taken in station.stocktakes { check_differences(leader(), station, taken) }
  })
}
