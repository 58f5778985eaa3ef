import ./samples { band, entry, number, replacement, report, size, species }

fn using(used: Band, written: Report) -> List<Problem> {
  problems_using(used, written, some([size("1B"), size("1")]))
}

test "a band can be used from the day its string goes out to the day it comes back" {
  expect using(band("101"), report(:fitted, "101", each(10, 20))) == []
  expect using(band("101"), report(:fitted, "101", each(9, 21))) == [:not_in_kit]
  expect using(band("101"), Report { ..report(:fitted, "101", 10), kit_id: 2 }) == [:not_in_kit]
  expect using(Band { ..band("101"), stock: none }, report(:fitted, "101", 10)) == [:not_received]
}

test "only a counted entry uses a band up, even if it's for a later day" {
  written = report(:fitted, "101", 11)
  later = report(each(Kind.fitted, :replaced, :lost, :destroyed), "101", 12)
  expect using(band("101", [entry(later)]), written) == [:already_used]
  expect using(band("101", [entry(later, :held), entry(later, :struck)]), written) == []
}

test "a band has to be of the size that was written, and one that the species wears" {
  written = report(:fitted, "101", 11)
  expect using(band("101"), Report { ..written, size: size("1B") }) == [:other_size]
  expect problems_using(band("101"), written, some([size("0")])) == [:unusual_size]
  expect problems_using(band("101"), report(:lost, "101", 11), none) == []
}

test "a recaptured band has to have been fitted to that species by that day" {
  fitted = band("101", [entry(report(:fitted, "101", 12))])
  seen = report(:recaptured, "101", 12)
  expect problems_wearing(fitted, seen) == []
  expect problems_wearing(fitted, report(:recaptured, "101", 11)) == [:not_on_a_bird]
  expect problems_wearing(fitted, Report { ..seen, species: species("GCKI") }) == [:other_species]
  expect problems_wearing(band("101", [entry(report(:lost, "101", 12))]), seen) == [:not_on_a_bird]
  expect problems_wearing(band("101"), Report { ..seen, is_foreign: true }) == [:not_on_a_bird]
}

test "a band comes off once, and isn't seen after that day" {
  fitting = entry(report(:fitted, "101", 12))
  taken_off = band("101", [fitting, entry(replacement("101", "102", 15))])
  expect problems_wearing(taken_off, report(:recaptured, "101", 15)) == []
  expect problems_wearing(taken_off, report(:recaptured, "101", 16)) == [:already_replaced]
  expect problems_wearing(taken_off, replacement("101", "103", 15)) == [:already_replaced]

  seen = band("101", [fitting, entry(report(:recaptured, "101", 15))])
  expect problems_wearing(seen, replacement("101", "102", 14)) == [:seen_later]
  expect problems_wearing(seen, replacement("101", "102", 15)) == []
}

test "a band from elsewhere has to be called foreign, and stay on one species" {
  seen = Report { ..report(:recaptured, "999", 12), is_foreign: true }
  foreign = Band { number: number("999"), stock: none, entries: [entry(seen)] }
  expect problems_wearing(foreign, seen) == []
  expect problems_wearing(foreign, report(:recaptured, "999", 12)) == [:worn_not_received]
  expect problems_wearing(foreign, Report { ..seen, species: species("GCKI") }) == [:other_species]
}
