// The codes that are stamped on bands and written on data sheets. People spell them in several
// ways, so each is read into one form, and "2811-12301" can't pass for another band than 281112301.

const max_length = 16
const separators = ascii_set(" -")

// Returns the text in capitals, if it's 1 to 16 letters and digits.
fn normalize(text: Str) -> Text? {
  if not (1 <= text.size <= max_length) { return none }
  if not text.bytes.all(byte => byte.is_digit() or byte.is_letter()) { return none }
  text.upper_ascii()
}

// A band's size, such as 0A or 1B.
pub type BandSize { pub readonly code: Text }
pub BandSize is Ordered

pub BandSize is Shown {
  fn text(self) -> Text { @code }
}

pub BandSize is FromText {
  misfit = "must be 1 to 16 letters and digits"
  fn read(text: Str) -> BandSize? { BandSize { code: try normalize(text) } }
}

// A species' code, such as SOSP.
pub type SpeciesCode { pub readonly code: Text }
pub SpeciesCode is Ordered

pub SpeciesCode is Shown {
  fn text(self) -> Text { @code }
}

pub SpeciesCode is FromText {
  misfit = "must be 1 to 16 letters and digits"
  fn read(text: Str) -> SpeciesCode? { SpeciesCode { code: try normalize(text) } }
}

// All that's stamped on a band. Leading zeros count, and hyphens and spaces don't.
pub type BandNumber { pub readonly code: Text }
pub BandNumber is Ordered

pub BandNumber is Shown {
  fn text(self) -> Text { @code }
}

pub BandNumber is FromText {
  misfit = "must be 1 to 16 letters and digits, apart from hyphens and spaces"
  fn read(text: Str) -> BandNumber? {
    BandNumber { code: try normalize(text.split_in(separators).list().join("")) }
  }
}

// Returns the number that's `steps` further along a string, or back if that's negative. Returns
// none if the digits at its end can't count that far.
pub fn BandNumber.plus(self, steps: i32) -> BandNumber? {
  start = @code.bytes.find_last_where(byte => not byte.is_digit()).map(at => at + 1) else 0
  digits = @code[start..]
  counted = try digits.to_int() + steps
  padded = counted.zero_pad(digits.size)
  if counted < 0 or padded.size > digits.size { return none }
  BandNumber { code: "{@code[..start]}{padded}" }
}

// Returns the numbers of a string's bands, in the order that they're taken.
pub fn string_numbers(first: BandNumber, count: u16) -> List<BandNumber>? {
  var numbers = List<BandNumber>()
  for position in 0..count { numbers.push(try first.plus(i32(position))) }
  numbers
}
