// Sends the server a random muddle of entries, handovers, stocktakes, decisions and withdrawals
// about a few bands. After each, it checks NOTES.md's rules, and compares the server with the plain
// station.
import keys
import random
import server/scenarios
import ../scenes
import ./checks {
  check_conflicts, check_differences, check_kits, check_on_hand, check_skips, check_statuses,
  check_story, read_station,
}
import ./draws
import ./steps

with scenarios
with Keys, keys.KeyChecks = scenes.station_keys()

test "the rules hold through any muddle" (seed: u64) {
  set_time_limit(120s)
  scenes.with_server(() => {
    steps.set_up()
    crew = steps.add_crew()
    ann = crew[1]
    var rng = random.new(seed), station = read_station(ann)
    for _ in 0..41 {
      match rng.below(41) {
        0 => steps.restock(edit rng, edit station)
        1 => steps.change_sizes(edit rng, edit station)
        2..=6 => steps.hand_over(edit rng, edit station, ann)
        7..=13 => steps.settle(edit rng, edit station)
        14..=18 => steps.take_stock(edit rng, edit station, ann)
        19 => steps.strike_stocktake(edit rng, edit station)
        20..=24 => steps.withdraw(edit rng, edit station, crew)
        else => steps.record(edit rng, edit station, crew)
      }

      // No entry is lost or rewritten, and only a decision about it lets one stop being held.
      expect read_station(ann) == station
      check_story(station)
      check_statuses(ann, station)
      check_conflicts(ann, station)
      check_skips(ann, station)
      check_on_hand(ann, station)
      check_kits(ann, station, if rng.chance(0.3) { none } else { draws.pick_day(edit rng) })
      if rng.choice(station.stocktakes) is some(taken) { check_differences(ann, station, taken) }
    }
  })
}
