import ../samples { band, entry, number, replacement, sheet_line, size, species }

fn using(used: Band, written: SheetLine) -> List<Problem> {
  problems_using(used, written, some([size("1B"), size("1")]))
}

test "a band can be used from the day its string goes out to the day it comes back" {
  expect using(band("101"), sheet_line(:fitted, "101", each(10, 20))) == []
  expect using(band("101"), sheet_line(:fitted, "101", each(9, 21))) == [:not_in_kit]
  expect using(band("101"), SheetLine { ..sheet_line(:fitted, "101", 10), kit_id: 2 })
    == [:not_in_kit]
  expect using(Band { ..band("101"), stock: none }, sheet_line(:fitted, "101", 10))
    == [:not_received]
}

test "only a counted entry uses a band up, even if it's for a later day" {
  written = sheet_line(:fitted, "101", 11)
  later = sheet_line(each(Kind.fitted, :replaced, :lost, :destroyed), "101", 12)
  expect using(band("101", [entry(later)]), written) == [:already_used]
  expect using(band("101", [entry(later, :held), entry(later, :struck)]), written) == []
}

test "a band has to be of the size that was written, and one that the species wears" {
  written = sheet_line(:fitted, "101", 11)
  expect using(band("101"), SheetLine { ..written, size: size("1B") }) == [:other_size]
  expect problems_using(band("101"), written, some([size("0")])) == [:unusual_size]
  expect problems_using(band("101"), sheet_line(:lost, "101", 11), none) == []
}

test "a recaptured band has to have been fitted to that species by that day" {
  fitted = band("101", [entry(sheet_line(:fitted, "101", 12))])
  seen = sheet_line(:recaptured, "101", 12)
  expect problems_wearing(fitted, seen) == []
  expect problems_wearing(fitted, sheet_line(:recaptured, "101", 11)) == [:not_on_a_bird]
  expect problems_wearing(fitted, SheetLine { ..seen, species: species("GCKI") })
    == [:other_species]
  expect problems_wearing(band("101", [entry(sheet_line(:lost, "101", 12))]), seen)
    == [:not_on_a_bird]
  expect problems_wearing(band("101"), SheetLine { ..seen, is_foreign: true }) == [:not_on_a_bird]
}

test "a band comes off once, and isn't seen after that day" {
  fitting = entry(sheet_line(:fitted, "101", 12))
  taken_off = band("101", [fitting, entry(replacement("101", "102", 15))])
  expect problems_wearing(taken_off, sheet_line(:recaptured, "101", 15)) == []
  expect problems_wearing(taken_off, sheet_line(:recaptured, "101", 16)) == [:already_replaced]
  expect problems_wearing(taken_off, replacement("101", "103", 15)) == [:already_replaced]

  seen = band("101", [fitting, entry(sheet_line(:recaptured, "101", 15))])
  expect problems_wearing(seen, replacement("101", "102", 14)) == [:seen_later]
  expect problems_wearing(seen, replacement("101", "102", 15)) == []
}

test "a band from elsewhere has to be called foreign, and stay on one species" {
  seen = SheetLine { ..sheet_line(:recaptured, "999", 12), is_foreign: true }
  foreign = Band { number: number("999"), stock: none, entries: [entry(seen)] }
  expect problems_wearing(foreign, seen) == []
  expect problems_wearing(foreign, sheet_line(:recaptured, "999", 12)) == [:worn_not_received]
  expect problems_wearing(foreign, SheetLine { ..seen, species: species("GCKI") })
    == [:other_species]
}
