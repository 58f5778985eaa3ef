// Draws a station's history and a question, and compares the whole forecast with one that's worked
// out a day at a time from README.md and NOTES.md. This shares no code with the server.
import json { Json }
import keys
import random { Rng }
import time { Date }
import server/scenarios
import ../scenes { leader }

with scenarios
with Keys, keys.KeyChecks = scenes.station_keys()

// Species share sizes, nobody wears size 3, and the station has none of size 2.
const sizes: List<Text> = ["0", "1", "1B", "2", "3"]

const wearers: List<(Text, List<Text>)> = [
  ("SOSP", ["1", "1B", "0"]),
  ("YEWA", ["0", "1"]),
  ("AMRO", ["2", "1B"]),
]

// Each has eight bands, from that number.
const strings: List<(Text, Int)> = [("0", 101), ("1", 201), ("1", 301), ("1B", 401), ("3", 501)]

data Line {
  kind: Text,
  day: Date,
  band: Int,
  size: Text,  // of the string that the number is on, or is just past
  species: Text,
  written_size: Text? = none,
  standing: Text = "",
}

data Total is Json { day: Date, species: Text, birds: Int }
data History { lines: List<Line>, totals: List<Total> }
data Question { today: Date, through: Date, years: Int, margin: Int, lead_days: Int, length: Int }

data Season { year: Int, birds: Int }
data Order { strings: Int, bands: Int, by: Date, is_late: Bool }
data Outlook { size: Text, on_hand: Int, needed: Int, runs_out_on: Date?, order: Order? }
data Forecast is Json { from: Date, through: Date, seasons: List<Season>, sizes: List<Outlook> }

fn after(day: Date, days: Int) -> Date { day.plus_days(days) else panic("it's near today") }

fn years_after(day: Date, years: Int) -> Date {
  year = day.year + years
  Date.of(year, day.month, day.day) else Date { year, month: 2, day: 28 }
}

// ## The plain forecast

fn History.entered_on(self, day: Date, species: Str) -> List<Line> {
  @lines.filter(line => {
    line.day == day
      and line.species == species
      and line.standing != "struck"
      and line.kind is "fitted" | "replaced"
  })
}

fn History.birds_on(self, day: Date, species: Str) -> Int {
  max(
    @entered_on(day, species).size,
    @totals.first_where(total => total.day == day and total.species == species)?.birds else 0,
  )
}

// Returns each day that may have had birds, with the day of the coming season that it stands for.
fn History.season(self, question: Question, years_ago: Int) -> List<(Date, Date)> {
  Set.of(@lines.map(line => line.day) + @totals.map(total => total.day))
    .map(day => (day, years_after(day, years_ago)))
    .filter(((_, coming)) => question.today <= coming <= question.through)
}

fn History.weight(self, species: Str, size: Str, wearable: [Text]) -> Int {
  fitted = @lines.count(line => {
    line.species == species
      and line.size == size
      and line.standing == "counted"
      and line.kind is "fitted" | "replaced"
  })

  if size == wearable[0] { fitted + 10 } else { fitted }
}

fn Line.known_size(self) -> Text? {
  @written_size
    else strings.first_where(((_, first)) => first <= @band < first + 8).map(string => string.0)
}

// Returns the more of what the season takes with its own sizes, and with all of its birds split.
fn History.bands_by(self, last: Date, size: Text, season: [(Date, Date)]) -> Int {
  days = season.filter(((_, coming)) => coming <= last).map(((day, _)) => day)
  max(@bands_on(days, size, keeps_sizes: true), @bands_on(days, size, keeps_sizes: false))
}

fn History.bands_on(self, days: [Date], size: Text, keeps_sizes: Bool) -> Int {
  wearers.sum(((species, wearable)) => {
    if not wearable.has(size) { return 0 }
    kept = days
      .flat_map(day => @entered_on(day, species))
      .filter_map(line => line.known_size())
      .filter(known => keeps_sizes and wearable.has(known))
    birds = days.sum(day => @birds_on(day, species)) - kept.size
    whole = wearable.sum(each => @weight(species, each, wearable))
    kept.count(known => known == size) + (birds * @weight(species, size, wearable)).ceil_div(whole)
  })
}

fn History.on_hand(self, size: Str) -> Int {
  uses = @lines.filter(line => line.kind != "recaptured" and line.standing != "struck")
  on_birds = uses.filter(use => use.standing == "counted" and use.kind is "fitted" | "replaced")
  var count = 0
  for (_, first) in strings.filter(string => string.0 == size) {
    for band in first..first + 8 {
      is_skipped = on_birds.any(use => band < use.band < first + 8)
      if not is_skipped and not uses.any(use => use.band == band) { count += 1 }
    }
  }

  count
}

fn History.outlook(self, size: Text, question: Question) -> Outlook {
  var taken = List<(Date, Int)>()
  for years_ago in 1..=question.years {
    season = @season(question, years_ago)
    for (_, day) in season { taken.push((day, @bands_by(day, size, season))) }
  }

  taken.sort()
  (on_hand, needed) = (@on_hand(size), taken.map(each => each.1).max() else 0)
  var count = 0
  while (on_hand + count * question.length) * 100 < needed * (100 + question.margin) { count += 1 }

  low = taken.first_where(((_, bands)) => on_hand * 100 < bands * (100 + question.margin))
  order = low.map(((day, _)) => {
    by = after(day, -question.lead_days)
    Order { strings: count, bands: count * question.length, by, is_late: by < question.today }
  })

  runs_out_on = taken.first_where(((_, bands)) => bands > on_hand).map(((day, _)) => day)
  Outlook { size, on_hand, needed, runs_out_on, order }
}

fn History.forecast(self, question: Question) -> Forecast {
  var seasons = List<Season>()
  for years_ago in 1..=question.years {
    birds = @season(question, years_ago)
      .sum(((day, _)) => { wearers.sum(((species, _)) => @birds_on(day, species)) })

    if birds > 0 {
      seasons.push(Season { year: question.today.year - years_ago, birds })
    }
  }

  outlooks =
    sizes.map(size => @outlook(size, question)).filter(each => each.on_hand + each.needed > 0)
  Forecast { from: question.today, through: question.through, seasons, sizes: outlooks }
}

// ## The harm

// Fits each season's counted bands again, one by one. This knows nothing of shares, so it would
// notice a mistake in the rule that the plain forecast follows too.
fn History.check_repeats(self, question: Question, found: Forecast) {
  for years_ago in 1..=question.years {
    var taken = Map<Text, Int>()
    for (day, coming) in @season(question, years_ago).sorted() {
      for line in @lines.filter(line => line.day == day and line.standing == "counted") {
        if line.kind is not "fitted" | "replaced" { continue }
        taken.increment(line.size)
        told = found.sizes.first_where(each => each.size == line.size) else panic("it's not listed")
        expect taken[line.size] <= told.needed
        expect taken[line.size] <= told.on_hand + (told.order?.bands else 0)
        if taken[line.size] > told.on_hand {
          expect told.runs_out_on is some(out_on) and out_on <= coming
        }
      }
    }
  }
}

// ## Drawing a station

fn pick<T: Copy + Owned>(edit rng: Rng, choices: [T]) -> T { choices[rng.below(choices.size)] }

// Seasons often begin or end beside a leap day, or cross the new year.
fn draw_question(edit rng: Rng) -> Question {
  ends = Date { year: pick(edit rng, [2028, 2029]), month: 2, day: 28 }
  days = pick(edit rng, [0, 1, 90, 200, 364])
  near = after(ends, rng.between(-1, 2))
  today = if days > 200 or rng.chance(0.5) { near } else { after(near, -days) }
  Question {
    today,
    through: after(today, days),
    years: rng.between(1, 6),
    margin: pick(edit rng, [0, 10, 50, 1000]),
    lead_days: pick(edit rng, [0, 1, 30, 365]),
    length: pick(edit rng, [1, 7, 100]),
  }
}

// Most days are at an edge of some year's season, so that they collide, and fall on both sides.
fn draw_day(edit rng: Rng, question: Question) -> Date {
  inside = pick(edit rng, question.today.through(question.through))
  day = pick(edit rng, [question.today, question.through, inside])
  after(years_after(day, -pick(edit rng, [1, 1, 2, 4, 5])), pick(edit rng, [-1, 0, 0, 1]))
}

fn draw_line(edit rng: Rng, question: Question, earlier: [Line]) -> Line {
  spoiled = pick(edit rng, ["lost", "destroyed"])
  kind = pick(edit rng, ["fitted", "fitted", "fitted", "replaced", "recaptured", spoiled])
  (size, first) = pick(edit rng, strings)
  band = first + pick(edit rng, [0, 1, 2, 3, 4, 7, 8])
  var species = pick(edit rng, wearers).0, day = draw_day(edit rng, question)
  if rng.chance(0.3) and earlier.last() is some(last) {
    species = last.species
    day = last.day
  }

  written_size = if kind != "recaptured" and rng.chance(0.2) { pick(edit rng, sizes) } else { none }
  record(edit rng, Line { kind, day, band, size, species, written_size })
}

// Birds of one species come through on one day, and all take the same size.
fn draw_flock(edit rng: Rng, question: Question) -> List<Line> {
  (species, wearable) = pick(edit rng, wearers)
  (size, first) = pick(edit rng, strings.filter(string => wearable.has(string.0)))
  day = years_after(pick(edit rng, question.today.through(question.through)), -rng.between(1, 2))
  List.filled_by(rng.below(7), at => {
    record(edit rng, Line { kind: "fitted", day, band: first + at, size, species })
  })
}

// Sends the line, and sometimes strikes it. Returns it with its standing.
fn record(edit rng: Rng, line: Line) -> Line {
  var body = json.object().put("kind", line.kind).put("day", line.day).put("kit_id", 1)
  body = body.put("band", "{line.band}").put("size", line.written_size)
  if line.kind is not "lost" | "destroyed" { body = body.put("species", line.species) }
  if line.kind == "replaced" {
    body = body.put("old_band", "F{line.band}").put("is_foreign", true)
  }

  reply = leader().post("/entries", body.finish())
  if rng.chance(0.85) { return Line { ..line, standing: reply.text_at("standing") } }

  expect scenes.decide([scenes.striking(reply.int_at("id"))]).status() == 200
  Line { ..line, standing: "struck" }
}

fn draw_totals(edit rng: Rng, question: Question, lines: [Line]) -> List<Total> {
  var places = Set.of(rng.sample(lines, 3).map(line => (line.day, copy line.species)))
  for _ in 0..rng.below(20) {
    places.add((draw_day(edit rng, question), pick(edit rng, wearers).0))
  }

  totals = places.map(((day, species)) => {
    Total { day, species, birds: pick(edit rng, [0, 1, 1, 2, 3, 5, 8, 30]) }
  })

  for year, catches in totals.group_by(total => total.day.year) {
    body = json.object().put("catches", catches).finish()
    expect leader().put("/past-catches/{year}", body).status() == 204
  }

  totals
}

// Stocks the station, and moves the clock to the day of the question.
fn set_up(edit rng: Rng, question: Question) {
  scenarios.move_clock(question.today.start_of_day() + pick(edit rng, [1h, 23h]) - Clock.now())
  for (species, wearable) in wearers { scenes.set_species(species, wearable.map(size => size[..])) }
  kit = scenes.add_kit("Dune")

  // One string stays in the store.
  in_store = pick(edit rng, strings).1
  for (size, first) in strings {
    id = scenes.add_string(size, "{first}", 8)
    if first != in_store {
      expect scenes.check_out(id, kit, "2020-01-01").status() == 201
    }
  }
}

fn draw_history(edit rng: Rng, question: Question) -> History {
  var lines = draw_flock(edit rng, question)
  for _ in 0..rng.below(20) { lines.push(draw_line(edit rng, question, lines)) }
  History { totals: draw_totals(edit rng, question, lines), lines }
}

fn ask(question: Question) -> scenarios.Reply {
  leader().get(
    "/forecast?through={question.through}&years={question.years}&margin_percent={question.margin}"
      + "&lead_days={question.lead_days}&string_length={question.length}"
  )
}

test "a drawn station's forecast is the plain one, and its order leaves nothing to order" (
  seed: u64,
) {
  set_time_limit(120s)
  scenes.with_server(() => {
    var rng = random.new(seed)
    question = draw_question(edit rng)
    set_up(edit rng, question)
    history = draw_history(edit rng, question)
    expected = history.forecast(question)
    if expected.seasons.is_empty() {
      expect scenes.refusal(ask(question)) == "409 no_earlier_seasons"
      return
    }

    found = json.decode_strict<Forecast>(ask(question).body)
    history.check_repeats(question, found)
    expect found == expected

    for outlook in expected.sizes {
      bands = outlook.order?.bands else 0
      for sent in 0..bands by 1000 {
        _ = scenes.add_string(
          outlook.size,
          "{outlook.size}N{sent.zero_pad(5)}",
          min(bands - sent, 1000),
        )
      }
    }

    restocked = json.decode<Forecast>(ask(question).body)
    expect restocked.sizes.all(outlook => outlook.order is none and outlook.runs_out_on is none)
  })
}

// Large past totals would hide a shortfall of a few bands, so this has none.
test "the forecast covers the bands that each drawn season really used" (seed: u64) {
  set_time_limit(120s)
  scenes.with_server(() => {
    var rng = random.new(seed), lines = List<Line>()
    question = Question { ..draw_question(edit rng), years: 2 }
    set_up(edit rng, question)
    for _ in 0..4 { lines.append(draw_flock(edit rng, question)) }
    history = History { lines, totals: [] }
    if history.forecast(question).seasons.is_empty() { return }
    history.check_repeats(question, json.decode<Forecast>(ask(question).body))
  })
}
