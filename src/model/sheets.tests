// Fills in data sheets as a bander would, with every kind of slip, and compares the suggestions
// with the plain station's. The strings in muddle.tests are too short for most slips.
import keys
import random { Rng }
import server/scenarios
import ../scenes { leader }
import ./checks { check_conflicts, check_differences, check_skips, read_station }
import ./draws
import ./plain { BandString, Line, Station }
import ./steps

with scenarios
with Keys, keys.KeyChecks = scenes.station_keys()

// The string's numbers may cross a hundred. Kit 1 has it from the 10th, and may hand it to kit 2 on
// the 12th. It may be back in the store by the end.
fn check_out_long_string(edit rng: Rng, hundred: Int) {
  id = scenes.add_string("1", "{hundred - rng.below(20)}", 12)
  var checkout = scenes.check_out(id, 1, "2026-09-10").int_at("id")
  if rng.chance(0.5) {
    expect scenes.give_back(checkout, "2026-09-12").status() == 200
    checkout = scenes.check_out(id, 2, "2026-09-12").int_at("id")
  }

  if rng.chance(0.5) {
    expect scenes.give_back(checkout, "2026-09-13").status() == 200
  }
}

// Takes the bands in order, three a day, but passes over some and miscopies others.
fn fill_in_sheet(edit rng: Rng, station: Station, string: BandString) {
  for at, band in string.bands() {
    if rng.chance(0.2) { continue }
    day = "2026-09-1{at / 3}"
    slip = plain.Slip.all[rng.below(plain.Slip.all.size)]
    line = Line {
      ..draws.any_line(
        edit rng,
        if rng.chance(0.7) { "fitted" } else { draws.pick_kind(edit rng) },
      ),
      day,
      kit_id: if station.was_in_kit(band, 1, day) { 1 } else { 2 },
      band: if rng.chance(0.3) { rng.choice(slip.miscopies(band)) else band } else { band },
    }

    expect steps.send(leader(), line).status() == 201
  }
}

test "a miscopied sheet gets just the suggestions that the rules give it" (seed: u64) {
  set_time_limit(120s)
  scenes.with_server(() => {
    var rng = random.new(seed)
    for species in ["SOSP", "YEWA"] { scenes.set_species(species, ["1"]) }
    for name in ["Dune", "Marsh"] { _ = scenes.add_kit(name) }
    for hundred in [300, 800] { check_out_long_string(edit rng, hundred) }
    stocked = read_station(leader())
    for string in stocked.strings { fill_in_sheet(edit rng, stocked, string) }

    var station = read_station(leader())
    check_skips(leader(), station)
    check_conflicts(leader(), station)

    for _ in 0..3 { steps.take_stock(edit rng, edit station, leader()) }
    steps.strike_stocktake(edit rng, edit station)
    check_skips(leader(), station)
    check_conflicts(leader(), station)
    for taken in station.stocktakes { check_differences(leader(), station, taken) }
  })
}
