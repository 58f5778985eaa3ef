// Removes the same entries from two stations, by withdrawals on one and by a leader's strikes on
// the other, and compares what they then report.
import keys
import random
import server/scenarios { Reply, TestClient }
import ../scenes { leader }
import ./checks { read_station }
import ./steps

with scenarios
with Keys, keys.KeyChecks = scenes.station_keys()

// Draws ten entries and a stocktake on a new station, and has `remove` take away each counted entry
// in turn. It's given the member who recorded that. Returns the server's reports after each.
fn reports_after(seed: u64, remove: fn(TestClient, Int) -> Reply) -> List<Text> {
  var reports = List<Text>()
  scenes.with_server(() => {
    steps.set_up()
    crew = steps.add_crew()
    var rng = random.new(seed), station = read_station(leader())
    for _ in 0..10 { steps.record(edit rng, edit station, crew) }
    steps.take_stock(edit rng, edit station, leader())

    while rng.choice(read_station(leader()).counted()) is some(line) {
      expect remove(crew[line.recorded_by - 1], line.id).status() == 200
      for path in [
        "/stock", "/kits/1/contents", "/kits/2/contents", "/skips", "/forecast?through=2027-10-31",
      ] {
        reply = leader().get(path)
        expect reply.status() == 200
        reports.push(reply.body)
      }
    }
  })

  reports
}

test "the reports are the same after a withdrawal as after a leader's strike" (seed: u64) {
  set_time_limit(120s)
  expect reports_after(seed, (recorder, id) => scenes.withdraw(recorder, id))
    == reports_after(seed, (_, id) => scenes.decide([scenes.striking(id)]))
}
