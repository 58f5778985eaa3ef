// A station as plain lists, with README.md's and NOTES.md's rules written the slow way. It shares
// no code with the server.
import format { Flat }
import json { Json }

const leader_id = 1

pub data Line {
  id: Int = 0,
  standing: Text = "counted",
  kind: Text,
  day: Text,
  kit_id: Int,
  band: Text,
  old_band: Text? = none,
  species: Text? = none,
  size: Text? = none,
  is_foreign: Bool = false,
  corrects: Int? = none,
  recorded_by: Int = leader_id,
}

pub data BandString { id: Int, size: Text, first: Text, count: Int, received_on: Text }
pub data Checkout { id: Int, string_id: Int, kit_id: Int, out_on: Text, back_on: Text? }
pub data Species { code: Text, sizes: List<Text> }
pub data Ends { first: Text, last: Text }
pub data Stocktake { id: Int, kit_id: Int, day: Text, runs: List<Ends>, is_struck: Bool = false }
pub Line is Json
pub BandString is Json
pub Checkout is Json
pub Species is Json
pub Stocktake is Json

pub data Station {
  species: List<Species>,
  strings: List<BandString>,
  checkouts: List<Checkout>,
  lines: List<Line>,
  stocktakes: List<Stocktake>,
}

// ## Bands

pub fn Line.uses(self, band: Str) -> Bool { @kind != "recaptured" and @band == band }
pub fn Line.puts_on(self, band: Str) -> Bool { @kind is "fitted" | "replaced" and @band == band }

pub fn Line.worn(self) -> Text? {
  if @kind == "recaptured" { @band } else { @old_band }
}

pub fn BandString.bands(self) -> List<Text> {
  List.filled_by(@count, at => "{(@first.to_int() else panic("a bad number")) + at}")
}

pub fn Station.counted(self) -> List<Line> { @lines.filter(line => line.standing == "counted") }

pub fn Station.string_of(self, band: Text) -> BandString? {
  @strings.first_where(string => string.bands().has(band))
}

pub fn Station.was_in_kit(self, band: Text, kit_id: Int, day: Text) -> Bool {
  @checkouts.any(checkout => {
    checkout.string_id == @string_of(band)?.id
      and checkout.kit_id == kit_id
      and checkout.out_on <= day <= (checkout.back_on else "9999")
  })
}

pub fn Station.kit_with(self, band: Text) -> Int? {
  @checkouts.first_where(
    checkout => checkout.string_id == @string_of(band)?.id and checkout.back_on is none
  )?.kit_id
}

// Returns whether a counted or a held entry says that the band was used.
pub fn Station.is_spoken_for(self, band: Str) -> Bool {
  @lines.any(line => line.uses(band) and line.standing != "struck")
}

pub fn Station.can_wear(self, code: Text?, size: Text) -> Bool {
  code is none or @species.any(each => each.code == code and each.sizes.has(size))
}

pub fn Station.status(self, band: Text) -> Text {
  counted = @counted()
  use = counted.first_where(line => line.uses(band))
    else return if @kit_with(band) is none { "in_store" } else { "in_kit" }

  if use.kind is "lost" | "destroyed" { return use.kind }
  if counted.any(line => line.old_band == band) { "replaced" } else { "fitted" }
}

// ## Entries

fn those_found(checks: [(Str, Bool)]) -> List<Text> {
  checks.filter(((_, is_found)) => is_found).map(((name, _)) => copy name)
}

fn Station.problems_using(self, line: Line) -> List<Text> {
  if line.kind == "recaptured" { return [] }
  string = @string_of(line.band) else return ["not_received"]
  those_found([
    ("already_used", @counted().any(other => other.uses(line.band))),
    ("not_in_kit", not @was_in_kit(line.band, line.kit_id, line.day)),
    ("other_size", (line.size else string.size) != string.size),
    ("unusual_size", not @can_wear(line.species, string.size)),
  ])
}

fn Station.problems_wearing(self, line: Line) -> List<Text> {
  worn = line.worn() else return []
  others = @counted().filter(other => other.id != line.id)
  sightings = others.filter(other => other.worn() == worn)
  fittings = others.filter(other => other.puts_on(worn) and other.day <= line.day)
  is_ours = @string_of(worn) is not none
  if is_ours and fittings.is_empty() { return ["not_on_a_bird"] }
  if not is_ours and not line.is_foreign { return ["worn_not_received"] }

  witnesses = if is_ours { fittings } else { sightings }
  (removals, is_removal) =
    (sightings.filter(other => other.kind == "replaced"), line.kind == "replaced")
  those_found([
    ("other_species", witnesses.any(other => other.species != line.species)),
    ("already_replaced", removals.any(other => is_removal or other.day < line.day)),
    ("seen_later", is_removal and sightings.any(other => other.day > line.day)),
  ])
}

pub fn Station.problems(self, line: Line) -> List<Text> {
  @problems_using(line) + @problems_wearing(line)
}

// ## Kits and skips

pub data Run { string_id: Int, first: Text, last: Text, count: Int }
pub Run is Json

// Groups the bands that pass the test with their neighbors on the string.
fn BandString.runs(self, test: fn(Text) -> Bool) -> List<Run> {
  @bands().split_where(band => not test(band)).filter_map(bands => {
    Run { string_id: @id, first: try bands.first(), last: try bands.last(), count: bands.size }
  })
}

// Returns what's left of one size at the end of that day.
pub fn Station.left_in(self, kit_id: Int, size: Str, day: Text) -> List<Run> {
  spent = @counted().filter(line => line.day <= day)
  checkouts = @checkouts.filter(checkout => {
    checkout.kit_id == kit_id and checkout.out_on <= day and day < (checkout.back_on else "9999")
  })

  @strings
    .filter(
      string => string.size == size and checkouts.any(checkout => checkout.string_id == string.id)
    )
    .flat_map(string => string.runs(band => not spent.any(line => line.uses(band))))
}

pub fn Station.skips(self) -> List<Run> {
  movers = @counted().filter(line => not @is_contradicted(line))
  @strings.flat_map(string => string.runs(band => {
    beyond = string.bands().filter(later => later > band)
    days = movers.filter(line => beyond.any(later => line.puts_on(later))).map(line => line.day)
    passed_on = days.sorted().first() else return false
    not @is_spoken_for(band) and not @was_found_since(band, passed_on)
  }))
}

pub fn Run.has(self, band: Text) -> Bool { @first <= band <= @last }

// Counts the bands of every size.
pub fn Station.on_hand(self) -> Int {
  skips = @skips()
  @strings
    .flat_map(string => string.bands())
    .filter(band => not @is_spoken_for(band) and not skips.any(run => run.has(band)))
    .count(
      band => @stocktakes.all(
        taken => not @is_missing(band, taken) or @was_found_since(band, taken.day)
      )
    )
}

// ## Stocktakes

pub fn Stocktake.has(self, band: Text) -> Bool {
  @runs.any(run => band.size == run.first.size and run.first <= band <= run.last)
}

fn Station.was_found_since(self, band: Text, day: Text) -> Bool {
  @stocktakes.any(taken => not taken.is_struck and taken.day >= day and taken.has(band))
}

// Returns whether the string went out to the stocktake's kit on its day, or came back from it.
pub fn Station.has_moved(self, string: BandString, taken: Stocktake) -> Bool {
  @checkouts.any(checkout => {
    checkout.string_id == string.id
      and checkout.kit_id == taken.kit_id
      and (checkout.out_on == taken.day or checkout.back_on == taken.day)
  })
}

pub fn Station.is_expected(self, band: Text, taken: Stocktake) -> Bool {
  string = @string_of(band) else return false
  if @has_moved(string, taken) {
    return string.bands().any(other => taken.has(other))
      and not @counted().any(line => line.uses(band) and line.day <= taken.day)
  }

  @left_in(taken.kit_id, string.size, taken.day).any(run => run.has(band))
}

fn Station.is_missing(self, band: Text, taken: Stocktake) -> Bool {
  not taken.is_struck and not taken.has(band) and @is_expected(band, taken)
}

// Returns the latest stocktake of the entry's kit before its day, leaving out struck ones.
pub fn Station.stocktake_before(self, line: Line) -> Stocktake? {
  @stocktakes
    .filter(taken => not taken.is_struck and taken.kit_id == line.kit_id and taken.day < line.day)
    .max_by(taken => taken.day)
}

fn Line.is_still_there(self, taken: Stocktake) -> Bool {
  not taken.is_struck
    and taken.has(@band)
    and @standing == "counted"
    and @uses(@band)
    and @day <= taken.day
}

pub fn Station.is_contradicted(self, line: Line) -> Bool {
  @stocktakes.any(taken => line.is_still_there(taken))
}

pub data Difference {
  kind: Text,
  size: Text,
  run: Flat<Run>,
  entry_id: Int? = none,
  suggestions: List<Hint>,
}

pub Difference is Json

pub fn Station.differences(self, taken: Stocktake) -> List<Difference> {
  if taken.is_struck { return [] }
  lines = @lines.filter(line => line.is_still_there(taken))
  var found = List<Difference>()
  for string in @strings {
    size = string.size
    for run in string.runs(band => @is_missing(band, taken)) {
      found.push(Difference {
        kind: "missing",
        size,
        run: Flat(run),
        suggestions: @skip_hints(run),
      })
    }

    for line in lines.filter(line => string.bands().has(line.band)) {
      run = Run { string_id: string.id, first: line.band, last: line.band, count: 1 }
      suggestions = best_first(@hints(line, @strings.flat_map(each => each.bands())))
      found.push(Difference {
        kind: "still_there",
        size,
        run: Flat(run),
        entry_id: line.id,
        suggestions,
      })
    }

    strays = string.runs(band => {
      taken.has(band) and not lines.any(line => line.band == band) and not @is_expected(band, taken)
    })

    found += strays.map(run => Difference { kind: "stray", size, run: Flat(run), suggestions: [] })
  }

  found.sorted_by(each => (each.run.value.string_id, value(each.run.value.first)))
}

// ## Slips

// What each digit from 0 to 9 may be read as.
const misreadings: List<Text> = ["689", "7", "7", "58", "9", "36", "0589", "12", "0369", "0468"]

// The likeliest come first.
pub type Slip = look_alike | swapped | one_behind | dropped_digit | extra_digit | wrong_digit
pub Slip is Json

// Returns what this slip can make of a number that's all digits.
pub fn Slip.miscopies(self, band: Str) -> List<Text> {
  var made = List<Text>()
  for at in 0..band.size {
    (before, here, after) = (band[..at], band[at..at + 1], band[at + 1..])
    made += match self {
      :look_alike => misreadings[value(here)].char_list().map(digit => "{before}{digit}{after}")
      :swapped if not after.is_empty() => ["{before}{after[..1]}{here}{after[1..]}"]
      :one_behind if value(band) > 0 => [(value(band) - 1).zero_pad(band.size)]
      :swapped | :one_behind => []
      :dropped_digit => ["{before}{after}"]
      :extra_digit => List.filled_by(10, digit => "{before}{digit}{here}{after}")
        + List.filled_by(10, digit => "{before}{here}{digit}{after}")
      :wrong_digit => List.filled_by(10, digit => "{before}{digit}{after}")
    }
  }

  made.filter(written => written != band)
}

fn value(digits: Str) -> Int { digits.to_int() else panic("a bad number") }

pub fn likeliest_slip(written: Text, band: Str) -> Slip? {
  Slip.all.first_where(slip => slip.miscopies(band).has(written))
}

// ## Suggestions

// A day's entries are in the order that they were recorded, and a correction keeps its entry's
// place.
fn Station.moment(self, line: Line) -> (Text, Int) {
  var first = line
  while @lines.first_where(other => other.id == first.corrects) is some(earlier) { first = earlier }
  (line.day, first.id)
}

// Returns how many of the entries around this one, on that band's string, took the bands beside it.
pub fn Station.neighbors(self, line: Line, band: Text) -> Int {
  bands = (@string_of(band) else return 0).bands()
  at = bands.find(band) else panic("it's on its own string")
  takings = @lines
    .filter(other => other.standing != "struck" and bands.any(each => other.uses(each)))
    .filter(other => @was_in_kit(other.band, other.kit_id, other.day))
    .filter(other => {
      other.kind is not "lost" | "destroyed"
        or (@moment(other) < @moment(line) and other.band == bands.get(at - 1))
        or (@moment(other) > @moment(line) and other.band == bands.get(at + 1))
    })
    .sorted_by(other => @moment(other))
  before = takings.last_where(other => @moment(other) < @moment(line))
  after = takings.first_where(other => @moment(other) > @moment(line))

  follows = before?.band == bands.get(at - 1)
  precedes = after is some(next) and next.band == bands.get(at + 1)
  [follows, precedes].count(is_next => is_next)
}

pub data Hint { entry_id: Int, written: Text, band: Text, slip: Slip, neighbors: Int }
pub Hint is Json

fn Station.could_have_meant(self, line: Line, band: Text) -> Bool {
  size = (@string_of(band) else return false).size
  @was_in_kit(band, line.kit_id, line.day)
    and not @is_spoken_for(band)
    and not @was_found_since(band, line.day)
    and not (@stocktake_before(line) is some(taken) and @is_missing(band, taken))
    and line.worn() != band
    and if line.size is none { @can_wear(line.species, size) } else { line.size == size }
}

fn Station.hints(self, line: Line, bands: [Text]) -> List<Hint> {
  bands.filter(band => @could_have_meant(line, band)).filter_map(band => {
    slip = try likeliest_slip(line.band, band)
    Hint { entry_id: line.id, written: line.band, band, slip, neighbors: @neighbors(line, band) }
  })
}

fn best_first(hints: [Hint]) -> List<Hint> {
  hints.sorted_by(hint => (-hint.neighbors, Int(hint.slip), hint.entry_id, value(hint.band)))
}

fn Station.is_held_for_its_band(self, line: Line) -> Bool {
  line.standing == "held" and not @problems_using(line).is_empty()
}

// This leaves out the limit of 100, which is tested in pileup.tests.
pub fn Station.related(self, held: Line) -> List<Line> {
  bands: List<Text> = [held.band, held.old_band else held.band]
  @lines
    .filter(line => line != held and bands.any(band => line.band == band or line.old_band == band))
    .sorted_by(line => (@moment(line), line.id))
}

pub fn Station.conflict_hints(self, held: Line) -> List<Hint> {
  if not @is_held_for_its_band(held) { return [] }
  bands = @strings.flat_map(string => string.bands())
  blamed = [held] + @counted().filter(line => line.uses(held.band))
  best_first(blamed.flat_map(line => @hints(line, bands)))
}

// This leaves out the limit of 20 entries with one number, which is tested in pileup.tests.
pub fn Station.skip_hints(self, run: Run) -> List<Hint> {
  ends: List<Text> = if run.count == 1 { [run.first] } else { [run.first, run.last] }
  var found = List<Hint>()
  for line in @lines.filter(line => line.standing != "struck" and line.kind != "recaptured") {
    found += @hints(line, ends).filter(hint => {
      @is_held_for_its_band(line)
        or @is_contradicted(line)
        or hint.neighbors > @neighbors(line, line.band)
    })
  }

  best_first(found)
}

// ## Checkouts

// A change that the server should refuse, with this status.
pub data Refused { status: Int }

fn Checkout.is_over_by(self, day: Text) -> Bool { @back_on is some(back_on) and back_on <= day }

// Returns the station with these checkouts in place of its own.
pub fn Station.with_checkouts(self, checkouts: [Checkout]) -> Station {
  for checkout in checkouts {
    had_come = @strings.any(
      string => string.id == checkout.string_id and string.received_on <= checkout.out_on
    )
    if not had_come or (checkout.back_on else "9999") < checkout.out_on {
      fail Refused { status: 400 }
    }
  }

  for at, checkout in checkouts {
    for other in checkouts[..at].filter(each => each.string_id == checkout.string_id) {
      if not checkout.is_over_by(other.out_on) and not other.is_over_by(checkout.out_on) {
        fail Refused { status: 409 }
      }
    }
  }

  after = Station { ..self, checkouts }
  for line in @counted() {
    if line.kind != "recaptured" and not after.was_in_kit(line.band, line.kit_id, line.day) {
      fail Refused { status: 409 }
    }
  }

  after
}

// ## Resolutions

pub type Verdict = accept | strike | correct(Line)
pub data Decision { line: Line, verdict: Verdict, allows_unusual_size: Bool }

// Returns whether the bird's bands lead back to a first fitting, or to a foreign band.
pub fn Station.has_origin(self, line: Line) -> Bool {
  counted = @counted()
  var worn = line.worn()
  for _ in 0..=counted.size {
    band = worn else return true
    if @string_of(band) is none { return true }
    worn = (counted.first_where(other => other.puts_on(band)) else return false).worn()
  }

  false
}

fn Station.set_standing(edit self, id: Int, standing: Str) {
  for edit line in @lines {
    if line.id == id { line.standing = standing }
  }
}

// Corrections get negative ids, since it's the server that chooses the real ones.
pub fn Station.resolved(take self, decisions: [Decision]) -> Station {
  for Decision { line, verdict, .. } in decisions {
    if line.standing == "struck" or (verdict is :accept and line.standing == "counted") {
      fail Refused { status: 409 }
    }

    if verdict is not :accept { @set_standing(line.id, "struck") }
  }

  for decision in decisions {
    line = match decision.verdict {
      :strike => continue
      :accept => decision.line
      :correct(new) => Line {
        ..new,
        id: -decision.line.id,
        standing: "counted",
        corrects: decision.line.id,
        recorded_by: leader_id,
      }
    }

    if not @problems(line)
        .all(problem => problem == "unusual_size" and decision.allows_unusual_size) {
      fail Refused { status: 409 }
    }

    if decision.verdict is :accept { @set_standing(line.id, "counted") } else { @lines.push(line) }
  }

  loop {
    counted = @counted()
    unfounded = counted.first_where(
      line => not (@problems_wearing(line).is_empty() and @has_origin(line))
    ) else return self
    @set_standing(unfounded.id, "held")
  }
}

// ## Withdrawals

// Returns the code that says why the member who recorded this entry can't withdraw it.
pub fn Station.why_it_stays(self, line: Line) -> Text? {
  theirs = @lines.filter(other => other.recorded_by == line.recorded_by)
  those_found([
    ("already_struck", line.standing == "struck"),
    ("too_late", not theirs.sorted_by(other => other.id).last_items(10).has(line)),
    ("needs_leader", line.standing == "held"),
  ]).first()
}

pub fn Station.with_struck(self, line: Line) -> Station {
  @resolved([Decision { line, verdict: :strike, allows_unusual_size: false }])
}
