// Works out which band a miscopied entry may have meant.
import json { Json }
import sql { Row }
import time { Date }
import ./codes { BandNumber, BandSize }
import ./ledger { Band, Entry, SheetLine, uses, was_in_kit, was_still_there, wears }
import ./slips { Slip }

// An entry that uses a band, with that band's outline and the sizes that its species can wear.
pub data Suspect { entry: Entry, band: Band, wearable: List<BandSize>? }

// An entry's claim to have taken a band off a string. Lists of these are in order of day and line.
pub data Taking { day: Date, line: Int, string_id: Int, position: Int, is_spoiled: Bool }
pub Taking is Row

// A band can be lost or destroyed anywhere on its string. So that only says something about the
// order if it's at the position where the order would have it.
fn Taking.shows_order(self, string_id: Int, expected: Int) -> Bool {
  @string_id == string_id and (not @is_spoiled or @position == expected)
}

// A band that was missing from the latest stocktake of that entry's kit before its day.
pub data Missing { entry_id: Int, number: BandNumber }
pub Missing is Row

// The entries that may have been miscopied, the bands that they may have meant, and what the
// stocktakes and the other entries say about those.
pub data Evidence {
  suspects: List<Suspect>,
  candidates: List<Band>,
  missing: Set<Missing>,
  takings: List<Taking>,
}

pub data Suggestion {
  entry_id: Int,
  written: BandNumber,
  band: BandNumber,
  slip: Slip,
  neighbors: Int,  // from `Suspect.neighbors`
}

pub Suggestion is Json

// Not even a held entry says that the band was used.
spec fn is_unused(band: Band) -> Bool {
  every entry in band.entries { entry.standing is :struck or not uses(entry.written, band) }
}

spec fn is_right_size(band: Band, suspect: Suspect) -> Bool {
  band.stock is some(stock) and match suspect.entry.written.size {
    some(size) => size == stock.size
    none => not (suspect.wearable is some(sizes) and not sizes.has(stock.size))
  }
}

spec fn is_plausible(band: Band, suspect: Suspect, evidence: Evidence) -> Bool {
  is_unused(band)
    and not wears(suspect.entry.written, band.number)
    and was_in_kit(band, suspect.entry.written.kit_id, suspect.entry.written.day)
    and not was_still_there(band, suspect.entry.written.day)
    and not evidence.missing.has(Missing { entry_id: suspect.entry.id, number: band.number })
    and is_right_size(band, suspect)
}

fn Suspect.could_have_used(self, band: Band, evidence: Evidence) -> Bool {
  claim result == is_plausible(band, self, evidence)

  written = @entry.written
  stock = band.stock else return false
  if band.is_found_since(written.day) { return false }
  if evidence.missing.has(Missing { entry_id: @entry.id, number: band.number }) { return false }

  is_taken = band.entries.any(other => {
    other.standing is not :struck and other.written.used() == band.number
  })

  size_agrees = if written.size is some(size) {
    size == stock.size
  } else {
    @wearable.map(sizes => sizes.has(stock.size)) else true
  }

  came_off = written.worn() == band.number
  not is_taken and not came_off and size_agrees and stock.is_in_kit(written.kit_id, written.day)
}

// Bands are taken in order. So this counts how many of the two entries around this one, among those
// on the band's string, took the bands on either side of it. A string's start counts as one.
fn Suspect.neighbors(self, band: Band, takings: [Taking]) -> Int {
  stock = band.stock else return 0
  moment = (@entry.written.day, @entry.line)
  before = takings.last_where(other => {
    other.shows_order(stock.string_id, stock.position - 1) and (other.day, other.line) < moment
  })

  after = takings.first_where(other => {
    other.shows_order(stock.string_id, stock.position + 1) and (other.day, other.line) > moment
  })

  follows = (before?.position else -1) + 1 == stock.position
  precedes = after?.position == stock.position + 1
  [follows, precedes].count(is_next => is_next)
}

// Returns the corrections that would give the entry one of the candidates.
fn Suspect.suggest(self, evidence: Evidence) -> List<Suggestion> {
  // Each names an unused band of the right size, which was in that kit that day, hadn't gone
  // missing, and wasn't found that evening or later.
  claim every suggestion in result {
    suggestion.entry_id == @entry.id and any band in evidence.candidates {
      band.number == suggestion.band and is_plausible(band, self, evidence)
    }
  }

  // No such band is left out, if it's one slip from what was written.
  claim every band in evidence.candidates {
    if is_plausible(band, self, evidence)
        and slips.between(@entry.written.band, band.number) is not none {
      any suggestion in result {
        suggestion.band == band.number
          and suggestion.neighbors == @neighbors(band, evidence.takings)
      }
    }
  }

  written = @entry.written.band
  var found = List<Suggestion>()
  for band in evidence.candidates {
    if not @could_have_used(band, evidence) { continue }
    slip = slips.between(written, band.number) else continue
    neighbors = @neighbors(band, evidence.takings)
    found.push(Suggestion { entry_id: @entry.id, written, band: band.number, slip, neighbors })
  }

  found
}

// Like `suggest`, for candidates that were skipped or are missing. Most entries near a gap are one
// digit from it, so an entry that may be right is only blamed if the band would mend the order.
fn Suspect.suggest_for_gap(self, evidence: Evidence) -> List<Suggestion> {
  claim every suggestion in result {
    suggestion.entry_id == @entry.id and any band in evidence.candidates {
      band.number == suggestion.band and is_plausible(band, self, evidence)
    }
  }

  // No band that the entry can be blamed for is left out.
  claim every band in evidence.candidates {
    is_near = slips.between(@entry.written.band, band.number) is not none
    mends_order = @neighbors(band, evidence.takings) > @neighbors(@band, evidence.takings)
    if is_plausible(band, self, evidence) and is_near and (mends_order or @names_wrong_band()) {
      any suggestion in result { suggestion.band == band.number }
    }
  }

  least = if @names_wrong_band() { 0 } else { @neighbors(@band, evidence.takings) + 1 }
  @suggest(evidence).filter(suggestion => suggestion.neighbors >= least)
}

// Returns whether the band that the entry names can't be the one that was used.
pub fn Suspect.names_wrong_band(self) -> Bool {
  if @band.contradicts(@entry) { return true }
  @entry.standing is :held
    and not ledger.problems_using(@band, @entry.written, @wearable).is_empty()
}

// Puts the likeliest first: those that mend the order best, and then those with a common slip.
fn ranked(found: [Suggestion]) -> List<Suggestion> {
  // Ranking neither adds a suggestion nor loses one.
  claim is_permutation(result, found)

  found.sorted_by(each => (-each.neighbors, Int(each.slip), each.entry_id, each.band.code[..]))
}

// Returns the suggestions for a number that can't be right on one of the suspects' entries.
pub fn Evidence.explain_number(self) -> List<Suggestion> {
  ranked(@suspects.flat_map(suspect => suspect.suggest(self)))
}

// Returns the suggestions for a gap, whose ends are the candidates.
pub fn Evidence.explain_gap(self) -> List<Suggestion> {
  ranked(@suspects.flat_map(suspect => suspect.suggest_for_gap(self)))
}
