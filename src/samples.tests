// Values for the tests of the rules. Days are in September 2026.
import time { Date }
import ./rules/codes { BandNumber, BandSize, SpeciesCode }
import ./rules/ledger { Band, Checkout, Entry, Kind, SheetLine, Standing, StockRecord }

pub fn number(text: Str) -> BandNumber { BandNumber.read(text) else panic("a bad number") }
pub fn size(text: Str) -> BandSize { BandSize.read(text) else panic("a bad size") }
pub fn species(text: Str) -> SpeciesCode { SpeciesCode.read(text) else panic("a bad species") }
pub fn september(day: Int) -> Date { Date.of(2026, 9, day) else panic("a bad day") }

// Returns a sheet line from kit 1 about a sparrow.
pub fn sheet_line(kind: Kind, band: Str, day: Int) -> SheetLine {
  SheetLine { kind, day: september(day), kit_id: 1, band: number(band), species: species("SOSP") }
}

pub fn replacement(old_band: Str, band: Str, day: Int) -> SheetLine {
  SheetLine { ..sheet_line(:replaced, band, day), old_band: number(old_band) }
}

// Returns a sheet line about a band that was lost or destroyed, which has no bird.
pub fn spoiled(kind: Kind, band: Str, day: Int = 12) -> SheetLine {
  SheetLine { ..sheet_line(kind, band, day), species: none }
}

pub fn entry(take written: SheetLine, standing: Standing = :counted, id: Int = 1) -> Entry {
  Entry { id, line: id, standing, written }
}

// Returns a band of size 1 from a string that begins at 101, and was in kit 1 from the 10th to the
// 20th.
pub fn band(text: Str, entries: [Entry] = []) -> Band {
  checkout = Checkout { kit_id: 1, out_on: september(10), back_on: september(20) }
  position = (text.to_int() else panic("a bad number")) - 101
  stock = StockRecord {
    string_id: 1,
    position,
    size: size("1"),
    checkouts: [checkout],
    last_found_on: none,
  }

  Band { number: number(text), stock, entries }
}
