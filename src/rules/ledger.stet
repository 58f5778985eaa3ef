// What banders record, and the rules that decide whether a record can be true.
import json { Json }
import sql { Row }
import time { Date }
import ./codes { BandNumber, BandSize, SpeciesCode }

// ## Entries

pub type Kind = fitted | recaptured | replaced | lost | destroyed
pub Kind is Json, Row

// One line of a data sheet, as it was written.
pub data SheetLine {
  kind: Kind,
  day: Date,
  kit_id: Int,
  band: BandNumber,              // In a replacement, this is the new band.
  old_band: BandNumber? = none,  // the one that a replacement took off
  species: SpeciesCode? = none,
  size: BandSize? = none,    // the size that the bander meant to take
  is_foreign: Bool = false,  // whether the bird came with a band from outside our stock
}

pub SheetLine is Json, Row

// Returns the band that this takes out of stock.
pub fn SheetLine.used(self) -> BandNumber? {
  // A recapture uses no band, and anything else uses the one that it names.
  claim if @kind is :recaptured { result is none } else { result == some(@band) }

  match @kind {
    :fitted | :replaced | :lost | :destroyed => @band
    :recaptured => none
  }
}

pub spec fn wears(written: SheetLine, number: BandNumber) -> Bool {
  (written.kind is :recaptured and written.band == number)
    or (written.kind is :replaced and written.old_band == some(number))
}

// Returns the band that the bird was wearing when it was caught.
pub fn SheetLine.worn(self) -> BandNumber? {
  claim every number: BandNumber { (result == some(number)) == wears(self, number) }

  match @kind {
    :recaptured => @band
    :replaced => @old_band
    :fitted | :lost | :destroyed => none
  }
}

// Returns each number that this names, once.
pub fn SheetLine.numbers(self) -> List<BandNumber> {
  claim every number: BandNumber {
    result.count_of(number) == if number == @band or some(number) == @old_band { 1 } else { 0 }
  }

  if @old_band is some(old_band) and old_band != @band { [@band, old_band] } else { [@band] }
}

// Only a counted entry changes a band's status. A held one waits for the leader, who may strike it.
pub type Standing = counted | held | struck
pub Standing is Json, Row

// What a leader can do with an entry.
pub type Action = accept | correct | strike
pub Action is Json, Row

// `line` orders a day's entries. A correction has the line of the entry that it corrects.
pub data Entry { id: Int, line: Int, standing: Standing, written: SheetLine }
pub Entry is Row

// ## Bands

// A kit has a string on both the day that it goes out and the day that it comes back.
pub data Checkout { kit_id: Int, out_on: Date, back_on: Date? }
pub Checkout is Row

// What the station has on file for one of its own bands, apart from the entries.
pub data StockRecord {
  string_id: Int,
  position: Int,
  size: BandSize,
  checkouts: List<Checkout>,
  last_found_on: Date?,  // by a stocktake of any kit
}

// All that's known about a number. It only has a `stock` record if it was received.
pub data Band { number: BandNumber, stock: StockRecord?, entries: List<Entry> }

pub spec fn was_in_kit(band: Band, kit_id: Int, day: Date) -> Bool {
  band.stock is some(stock) and any checkout in stock.checkouts {
    checkout.kit_id == kit_id
      and not (day < checkout.out_on)
      and not (checkout.back_on is some(back_on) and back_on < day)
  }
}

pub spec fn uses(written: SheetLine, band: Band) -> Bool {
  written.kind is not :recaptured and written.band == band.number
}

pub fn StockRecord.is_in_kit(self, kit_id: Int, day: Date) -> Bool {
  @checkouts.any(
    checkout => checkout.kit_id == kit_id and checkout.out_on <= day <= (checkout.back_on else day)
  )
}

// A stocktake had the band in a kit at the end of that day, or of a later one.
pub spec fn was_still_there(band: Band, day: Date) -> Bool {
  band.stock is some(stock) and stock.last_found_on is some(found_on) and not (found_on < day)
}

pub fn Band.is_found_since(self, day: Date) -> Bool {
  @stock?.last_found_on is some(found_on) and found_on >= day
}

// Returns whether the entry counts, though a stocktake shows that it didn't use this band.
pub fn Band.contradicts(self, entry: Entry) -> Bool {
  claim result
    == (entry.standing is :counted
      and uses(entry.written, self)
      and was_still_there(self, entry.written.day))

  entry.standing is :counted
    and entry.written.used() == @number
    and @is_found_since(entry.written.day)
}

pub fn Band.is_disputed(self) -> Bool {
  @entries.any(entry => entry.standing is :held or @contradicts(entry))
}

// Returns whether any counted entry that names this band passes the test.
fn Band.has_counted(self, test: fn(SheetLine) -> Bool) -> Bool {
  @entries.any(entry => entry.standing is :counted and test(entry.written))
}

spec fn any_counted(band: Band, test: fn(SheetLine) -> Bool) -> Bool {
  any entry in band.entries { entry.standing is :counted and test(entry.written) }
}

spec fn puts_on(written: SheetLine, band: Band) -> Bool {
  uses(written, band) and written.kind is not :lost | :destroyed
}

// One of ours has to have been fitted by that day, and any other has to be called foreign.
spec fn was_on_a_bird(band: Band, written: SheetLine) -> Bool {
  if band.stock is none { return written.is_foreign }
  any_counted(band, other => puts_on(other, band) and not (written.day < other.day))
}

// A foreign band has no fitting here, so every sighting of it speaks for the species.
spec fn is_on_another_species(band: Band, written: SheetLine) -> Bool {
  any_counted(band, other => {
    (band.stock is none or puts_on(other, band)) and other.species != written.species
  })
}

// A band may still be seen on the day that it comes off, but it only comes off once.
spec fn had_come_off(band: Band, written: SheetLine) -> Bool {
  any_counted(band, other => {
    other.old_band == some(band.number) and (written.kind is :replaced or other.day < written.day)
  })
}

spec fn comes_off_too_soon(band: Band, written: SheetLine) -> Bool {
  written.kind is :replaced
    and any_counted(band, other => wears(other, band.number) and written.day < other.day)
}

spec fn could_be_worn(band: Band, written: SheetLine) -> Bool {
  was_on_a_bird(band, written)
    and not is_on_another_species(band, written)
    and not had_come_off(band, written)
    and not comes_off_too_soon(band, written)
}

// ## Conflicts

pub type Problem =
  // The band that's used
  | not_received
  | already_used
  | not_in_kit
  | other_size    // It isn't the size that was written down.
  | unusual_size  // It isn't one of the species' sizes.
  // The band that the bird was wearing
  | worn_not_received
  | not_on_a_bird
  | other_species
  | already_replaced
  | seen_later  // It was seen on the bird after the day that this takes it off.

pub Problem is Json, Row

// Returns why `written` can't have taken `band` out of stock. `wearable` is its species' sizes, or
// none if no bird was involved.
pub fn problems_using(band: Band, written: SheetLine, wearable: List<BandSize>?) -> List<Problem> {
  // An entry has no problem just when the band was in that kit, unused and of the right size.
  claim result.is_empty()
    == (band.stock is some(stock)
      and was_in_kit(band, written.kit_id, written.day)
      and (every entry in band.entries {
        not (entry.standing is :counted and uses(entry.written, band))
      })
      and (written.size is none or written.size == some(stock.size))
      and not (wearable is some(sizes) and not sizes.has(stock.size)))

  // Each problem is named just when it's there. A leader may waive `unusual_size`, so that one
  // mustn't stand for any other.
  claim result.has(:not_received) == (band.stock is none)
  claim if band.stock is some(stock) {
    result.has(:already_used) == any_counted(band, other => uses(other, band))
      and result.has(:not_in_kit) == not was_in_kit(band, written.kit_id, written.day)
      and result.has(:other_size) == (written.size is some(size) and size != stock.size)
      and result.has(:unusual_size) == (wearable is some(sizes) and not sizes.has(stock.size))
  }

  stock = band.stock else return [:not_received]
  var problems = List<Problem>()
  if band.has_counted(other => other.used() == band.number) { problems.push(:already_used) }
  if not stock.is_in_kit(written.kit_id, written.day) { problems.push(:not_in_kit) }
  if written.size is some(size) and size != stock.size { problems.push(:other_size) }
  if wearable is some(sizes) and not sizes.has(stock.size) { problems.push(:unusual_size) }
  problems
}

// Returns why the bird in `written` can't have been wearing `band`, whose entries mustn't include
// that line.
pub fn problems_wearing(band: Band, written: SheetLine) -> List<Problem> {
  // A band of ours isn't on a bird until it has been fitted.
  claim if result.is_empty() and band.stock is not none {
    any entry in band.entries {
      entry.standing is :counted
        and entry.written.kind is :fitted | :replaced
        and entry.written.band == band.number
        and not (written.day < entry.written.day)
    }
  }

  // One old band never uses up two new ones.
  claim if result.is_empty() and written.kind is :replaced {
    every entry in band.entries {
      not (entry.standing is :counted and entry.written.old_band == some(band.number))
    }
  }

  // A bird never changes its species, even by being called foreign.
  claim if result.is_empty() {
    not any_counted(band, other => puts_on(other, band) and other.species != written.species)
  }

  // A sighting that could be true is never held, and any other is.
  claim result.is_empty() == could_be_worn(band, written)

  // Each problem is named just when it's there. A band that wasn't on a bird has no others.
  spec is_on = was_on_a_bird(band, written)
  claim result.has(:worn_not_received) == (not is_on and band.stock is none)
  claim result.has(:not_on_a_bird) == (not is_on and band.stock is not none)
  claim result.has(:other_species) == (is_on and is_on_another_species(band, written))
  claim result.has(:already_replaced) == (is_on and had_come_off(band, written))
  claim result.has(:seen_later) == (is_on and comes_off_too_soon(band, written))

  // None of them is the one that a leader may waive.
  claim not result.has(:unusual_size)

  var problems = List<Problem>()
  if band.stock is none {
    if not written.is_foreign { return [:worn_not_received] }
    if band.has_counted(other => other.species != written.species) { problems.push(:other_species) }
  } else if not band.has_counted(other => is_fitting_of(other, band) and other.day <= written.day) {
    return [:not_on_a_bird]
  } else if band.has_counted(
    other => is_fitting_of(other, band) and other.species != written.species
  ) {
    problems.push(:other_species)
  }

  takes_off = written.kind is :replaced
  if band.has_counted(
    other => other.old_band == band.number and (takes_off or other.day < written.day)
  ) {
    problems.push(:already_replaced)
  }

  if takes_off
      and band.has_counted(other => other.worn() == band.number and written.day < other.day) {
    problems.push(:seen_later)
  }

  problems
}

// Returns whether it put this band on a bird, as a replacement does with its new one.
fn is_fitting_of(written: SheetLine, band: Band) -> Bool {
  written.kind is :fitted | :replaced and written.band == band.number
}

// Sheets come in in any order. Two sightings of a band that can't both be true are never both
// cleared, whichever is recorded first.
pub proof fn sightings_clash_in_either_order(
  band: Band,
  a: Entry,
  b: Entry,
  with_a: Band,
  with_b: Band,
) {
  require every entry in [a, b] {
    entry.standing is :counted
      and wears(entry.written, band.number)
      and (entry.written.old_band is none or entry.written.kind is :replaced)
      and could_be_worn(band, entry.written)
  }

  require with_a == Band { ..band, entries: with_a.entries }
    and with_a.entries == band.entries + [a]
  require with_b == Band { ..band, entries: with_b.entries }
    and with_b.entries == band.entries + [b]

  claim could_be_worn(with_a, b.written) == could_be_worn(with_b, a.written)
}

spec fn is_unfounded(entry: Entry, band: Band) -> Bool {
  others = Band { ..band, entries: band.entries.filter(other => other.id != entry.id) }
  entry.standing is :counted
    and wears(entry.written, band.number)
    and not could_be_worn(others, entry.written)
}

// Returns the counted entries that have a bird wearing this band and can't be true, with why not.
pub fn unfounded(band: Band) -> List<(Entry, List<Problem>)> {
  claim every found in result {
    band.entries.has(found.0) and is_unfounded(found.0, band) and not found.1.is_empty()
  }

  claim every entry in band.entries {
    if is_unfounded(entry, band) {
      any found in result { found.0 == entry }
    }
  }

  outline = band.outline()
  band.entries.filter_map(entry => {
    if entry.standing is not :counted or entry.written.worn() != band.number { return none }
    problems = problems_beside(band, outline, entry)
    if problems.is_empty() { none } else { (entry, problems) }
  })
}

// Judges one of a band's sightings by its other entries. Recaptures of our own band can't clash
// with each other, and there may be thousands, so those only look at the outline.
fn problems_beside(band: Band, outline: Band, entry: Entry) -> List<Problem> {
  proved require is_outline_of(outline, band)
  spec others = Band { ..band, entries: band.entries.filter(other => other.id != entry.id) }
  claim result.is_empty() == could_be_worn(others, entry.written)

  if entry.written.kind is :recaptured and band.stock is not none {
    return problems_wearing(outline.without(entry), entry.written)
  }

  problems_wearing(band.without(entry), entry.written)
}

// Returns the counted entry that put this band on a bird.
pub fn Band.fitting(self) -> Entry? {
  @entries.first_where(entry => entry.standing is :counted and is_fitting_of(entry.written, self))
}

spec fn is_outline_of(outline: Band, band: Band) -> Bool {
  outline.number == band.number and outline.stock == band.stock and every entry: Entry {
    is_decisive = uses(entry.written, band) or entry.written.old_band == some(band.number)
    outline.entries.has(entry)
      == (band.entries.has(entry) and entry.standing is :counted and is_decisive)
  }
}

// Keeps just the counted entries that used this band or took it off, so there are two at most.
pub fn Band.outline(self) -> Band {
  claim is_outline_of(result, self)

  entries = @entries.filter(entry => {
    entry.standing is :counted
      and (entry.written.used() == @number or entry.written.old_band == @number)
  })

  Band { number: @number, stock: @stock, entries }
}

pub fn Band.without(self, entry: Entry) -> Band {
  Band { ..self, entries: @entries.filter(other => other.id != entry.id) }
}
