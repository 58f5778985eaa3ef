// The ways in which a band's number gets copied wrongly.
import json { Json }
import ./codes { BandNumber }

// The likeliest come first.
pub type Slip =
  | look_alike  // a digit read as one that resembles it
  | swapped     // two neighboring digits in the wrong order
  | one_behind  // the number of the band before it
  | dropped_digit
  | extra_digit
  | wrong_digit

pub Slip is Json

// Digits that are mistaken for each other, on a small band or in handwriting.
const look_alikes: List<Text> = [
  "06", "08", "09", "17", "27", "35", "38", "49", "56", "68", "69", "89",
]

// Returns the likeliest single slip by which `actual` could have been written as `written`.
pub fn between(written: BandNumber, actual: BandNumber) -> Slip? {
  (wrote, stamped) = (written.code.bytes, actual.code.bytes)
  if has_extra_digit(wrote, stamped) { return :extra_digit }
  if has_extra_digit(stamped, wrote) { return :dropped_digit }
  if wrote.size != stamped.size { return none }

  var differing = List<Int>()
  for at in 0..wrote.size {
    if wrote[at] == stamped[at] { continue }
    if not (wrote[at].is_digit() and stamped[at].is_digit()) { return none }
    differing.push(at)
  }

  match differing {
    [at] if look_alikes.any(pair => pair.has(wrote[at]) and pair.has(stamped[at])) => :look_alike
    [a, b] if b == a + 1 and wrote[a] == stamped[b] and wrote[b] == stamped[a] => :swapped
    _ if written.plus(1) == actual => :one_behind
    [_] => :wrong_digit
    else => none
  }
}

fn has_extra_digit(long: [u8], short: [u8]) -> Bool {
  if long.size != short.size + 1 { return false }
  var at = 0
  while at < short.size and long[at] == short[at] { at += 1 }
  long[at].is_digit() and long[at + 1..] == short[at..]
}

// Returns every number that's one slip from this one in either direction, and a few that aren't.
// There are a few hundred at most, so they can be looked up by key.
pub fn near(number: BandNumber) -> List<BandNumber> {
  code = number.code
  var spellings = List<Text>()
  for at in 0..=code.size {
    for digit in 0..=9 { spellings.push("{code[..at]}{digit}{code[at..]}") }
  }

  for at in 0..code.size {
    (before, here, after) = (code[..at], code[at..at + 1], code[at + 1..])
    spellings.push("{before}{after}")
    for digit in 0..=9 { spellings.push("{before}{digit}{after}") }
    if not after.is_empty() { spellings.push("{before}{after[..1]}{here}{after[1..]}") }
  }

  var numbers = Set.of(spellings.filter_map(spelling => BandNumber.read(spelling)))
  for step in [i32(-1), 1] {
    if number.plus(step) is some(neighbor) { numbers.add(neighbor) }
  }

  numbers.keys()
}
