import ../samples { band, entry, september, sheet_line, size }

fn suspect(written: SheetLine, id: Int = 1) -> Suspect {
  Suspect {
    entry: entry(written, :held, id),
    band: band(written.band.code),
    wearable: some([size("1")]),
  }
}

fn suggested(who: Suspect, candidates: [Band], takings: [Taking] = []) -> Text {
  evidence = Evidence { suspects: [who], candidates, missing: Set(), takings }
  evidence.explain_number().map(found => "{found.band}/{found.neighbors}").join(" ")
}

test "a suggestion is an unused band that was in that kit that day" {
  written = sheet_line(:fitted, "108", 12)
  expect suggested(suspect(written), [band("103"), band("147")]) == "103/0"
  expect suggested(suspect(sheet_line(:fitted, "108", each(9, 21))), [band("103")]) == ""
  expect suggested(suspect(SheetLine { ..written, kit_id: 2 }), [band("103")]) == ""

  later = entry(sheet_line(:fitted, "103", 19), each(ledger.Standing.counted, :held))
  expect suggested(suspect(written), [band("103", [later])]) == ""
}

test "a recapture of a band that was never fitted doesn't rule it out" {
  seen = entry(sheet_line(:recaptured, "103", 19), :held)
  expect suggested(suspect(sheet_line(:fitted, "108", 12)), [band("103", [seen])]) == "103/0"
}

test "a suggestion has the size that was written, or else one that the species wears" {
  written = sheet_line(:fitted, "108", 12)
  small = Suspect { ..suspect(written), wearable: some([size("0")]) }
  expect suggested(small, [band("103")]) == ""
  expect suggested(Suspect { ..small, wearable: none }, [band("103")]) == "103/0"
  expect suggested(suspect(SheetLine { ..written, size: size("1B") }), [band("103")]) == ""
}

test "the band that fits between its neighbors comes first, and then a look-alike" {
  takings = [(1, "103"), (2, "108"), (3, "105")].map(((line, text)) => {
    position = (text.to_int() else 0) - 101
    Taking { day: september(12), line, string_id: 1, position, is_spoiled: false }
  })

  candidates = ["102", "104", "106", "109"].map(text => band(text))
  expect suggested(suspect(sheet_line(:fitted, "108", 12), 2), candidates[..], takings[..])
    == "104/2 106/0 109/0 102/0"
}
