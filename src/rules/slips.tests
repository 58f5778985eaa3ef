import ../samples { number }
import ../model/plain

fn slip(written: Str, actual: Str) -> Slip? { between(number(written), number(actual)) }

test slip {
  "12308", "12303"  => :look_alike
  "72303", "12303"  => :look_alike
  "12330", "12303"  => :swapped
  "12303", "12304"  => :one_behind
  "12399", "12400"  => :one_behind
  "1233", "12303"   => :dropped_digit
  "123003", "12303" => :extra_digit
  "12304", "12303"  => :wrong_digit
  "12303", "12303"  => none
  "12400", "12399"  => none
  "13302", "12303"  => none
  "A103", "B103"    => none
  "A103", "103"     => none
}

// This has each digit written for each other, in the first place and in the last.
test "any two short numbers have the plain version's slip, or none" {
  short = List.filled_by(10, n => "{n}") + List.filled_by(100, n => n.zero_pad(2))
  for written in short {
    for actual in short {
      expect slip(written, actual)?.name == plain.likeliest_slip(written, actual)?.name
    }
  }
}

test "each slip is recognized at any place in a long number" (n: u32) {
  actual = n.zero_pad(9)
  for written in plain.Slip.all.flat_map(kind => kind.miscopies(actual)) {
    expect slip(written, actual)?.name == plain.likeliest_slip(written, actual)?.name
  }
}

expect Slip.all.map(kind => kind.name) == plain.Slip.all.map(kind => kind.name)

test "the numbers near one include all that are a slip away, in either direction" {
  var all = List<BandNumber>()
  for prefix in ["", "A"] {
    for width in 1..=4 {
      for n in 0..10.pow(width) { all.push(number("{prefix}{n.zero_pad(width)}")) }
    }
  }

  center = number(each("7", "099", "100", "388", "A09"))
  found = Set.of(near(center))
  for other in all {
    if between(center, other) is not none or between(other, center) is not none {
      expect found.has(other)
    }
  }
}
