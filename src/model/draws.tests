// Draws entries, handovers, decisions and stocktakes that suit a plain station. Nothing here calls
// the server.
import random { Rng }
import ./plain { Checkout, Decision, Ends, Line, Refused, Station, Verdict }

// The numbers that banders write. 701 is received late if at all, and 702 never is.
pub const numbers: List<Text> = [
  "101", "102", "103", "104", "105", "106", "107", "108", "201", "202", "203", "701", "702",
]

pub fn pick(edit rng: Rng, choices: [Text]) -> Text { choices[rng.below(choices.size)] }
pub fn pick_day(edit rng: Rng) -> Text { "2026-09-1{rng.below(4)}" }

pub fn pick_kind(edit rng: Rng) -> Text {
  if rng.chance(0.15) { return pick(edit rng, ["lost", "destroyed"]) }
  pick(edit rng, ["fitted", "recaptured", "replaced"])
}

pub fn any_line(edit rng: Rng, kind: Text) -> Line {
  var line = Line {
    kind,
    day: pick_day(edit rng),
    kit_id: rng.between(1, 2),
    band: pick(edit rng, numbers),
  }

  if kind == "replaced" { line.old_band = pick(edit rng, numbers) }
  if kind is not "lost" | "destroyed" { line.species = pick(edit rng, ["SOSP", "YEWA"]) }
  if kind != "recaptured" and rng.chance(0.3) { line.size = pick(edit rng, ["0", "1"]) }
  line.is_foreign = line.worn() is not none and rng.chance(0.2)
  line
}

// Draws one field again.
fn miscopied(edit rng: Rng, line: Line) -> Line {
  other = any_line(edit rng, line.kind)
  match rng.below(7) {
    0 => Line { ..line, day: other.day }
    1 => Line { ..line, kit_id: other.kit_id }
    2 => Line { ..line, band: other.band }
    3 => Line { ..line, old_band: other.old_band }
    4 => Line { ..line, species: other.species }
    5 => Line { ..line, size: other.size }
    else => Line { ..line, is_foreign: other.is_foreign }
  }
}

// Chance alone would seldom give a bird a history, so most lines are sound, or one slip from it.
pub fn draw_line(edit rng: Rng, station: Station) -> Line {
  kind = pick_kind(edit rng)
  var line = any_line(edit rng, kind)
  if rng.chance(0.25) { return line }
  for _ in 0..200 {
    if station.problems(line).is_empty() { break }
    line = any_line(edit rng, kind)
  }

  if rng.chance(0.5) { miscopied(edit rng, line) } else { line }
}

fn is_refused(change: fn() -> Station fails Refused) -> Bool {
  _ = change() catch _ { return true }
  false
}

pub type Move =
  | check_out(Checkout)
  | bring_back(Checkout, Text)
  | amend(Checkout)
  | cancel(Checkout)

fn any_move(edit rng: Rng, station: Station, kind: Int) -> Move {
  new = Checkout {
    id: 0,
    string_id: station.strings[rng.below(station.strings.size)].id,
    kit_id: rng.between(1, 2),
    out_on: pick_day(edit rng),
    back_on: if rng.chance(0.7) { none } else { pick_day(edit rng) },
  }

  checkout = rng.choice(station.checkouts) else return :check_out(new)
  match kind {
    0 => :cancel(checkout)
    1 | 2 => :bring_back(checkout, pick_day(edit rng))
    3 | 4 => :amend(Checkout { ..new, id: checkout.id })
    else => :check_out(new)
  }
}

pub fn moved(station: Station, move: Move) -> Station {
  checkouts = station.checkouts
  match move {
    :check_out(new) => station.with_checkouts(checkouts + [new])
    :cancel(gone) => station.with_checkouts(checkouts.filter(checkout => checkout.id != gone.id))
    :amend(new) => {
      station.with_checkouts(checkouts.map(each => if each.id == new.id { new } else { each }))
    }
    :bring_back(checkout, day) => {
      if checkout.back_on is not none { fail Refused { status: 409 } }
      moved(station, :amend(Checkout { ..checkout, back_on: day }))
    }
  }
}

// Most moves that would be refused are drawn again.
pub fn draw_move(edit rng: Rng, station: Station) -> Move {
  kind = rng.below(7)
  var move = any_move(edit rng, station, kind)
  for _ in 0..rng.below(5) {
    if not is_refused(() => moved(station, move)) { break }
    move = any_move(edit rng, station, kind)
  }

  move
}

fn any_decision(edit rng: Rng, line: Line, others: [Line]) -> Decision {
  verdict: Verdict = match rng.below(7) {
    0 | 1 => :accept
    2 => :strike
    3 | 4 => :correct(miscopied(edit rng, line))
    5 => :correct(Line { ..line, band: pick(edit rng, others.map(other => other.band)) })
    else => :correct(Line { ..any_line(edit rng, pick_kind(edit rng)), band: line.band })
  }

  Decision { line, verdict, allows_unusual_size: rng.chance(0.3) }
}

// Decisions affect each other most when their entries name the same band.
pub fn draw_decisions(edit rng: Rng, station: Station, first: Line) -> List<Decision> {
  var lines = station.lines.filter(line => {
    is_related =
      line.band == first.band or line.old_band == first.band or line.band == first.old_band
    line == first or (line.standing != "struck" and rng.chance(if is_related { 0.4 } else { 0.08 }))
  })

  var tries = if rng.chance(0.3) { 1 } else { 30 }
  loop {
    rng.shuffle(edit lines)
    decisions = lines.map(line => any_decision(edit rng, line, lines))
    tries -= 1
    if tries == 0 or not is_refused(() => station.resolved(decisions)) { return decisions }
  }
}

// Mostly finds what the books say. Some neighboring bands are in separate runs, in any order.
pub fn draw_runs(edit rng: Rng, station: Station, kit_id: Int, day: Text) -> List<Ends> {
  var runs = List<Ends>()
  for string in station.strings {
    left = station.left_in(kit_id, string.size, day)
    var is_open = false
    for band in string.bands() {
      is_found = left.any(run => run.has(band)) != rng.chance(0.25)
      if is_found and is_open and rng.chance(0.8) {
        runs[runs.size - 1].last = band
      } else if is_found {
        runs.push(Ends { first: band, last: band })
      }

      is_open = is_found
    }
  }

  rng.shuffle(edit runs)
  runs
}
