// Tests that find every route by themselves, and try each with all sorts of callers and requests.
import server/access_test { Customer }
import server/request_search
import server/scenarios
import ./samples
import ./scenes { add_bander, leader, with_server }
import ./rules/ledger { SheetLine }

with scenarios
with Keys, KeyChecks = scenes.station_keys()

// Sends each route a request that works, for the tests below to copy and vary.
fn set_up_station(name: Str) -> Customer {
  bander = add_bander(name)
  kit = scenes.add_kit(name)
  scenes.set_species("SOSP", ["1"])
  _ = scenes.set_catches(2026, [("2026-04-01", "SOSP", 30)])

  string = scenes.add_string("1", "{kit}01", 10)
  _ = scenes.give_back(scenes.check_out(string, kit, "2026-08-01").int_at("id"), "2026-08-02")
  _ = scenes.check_out(string, kit, "2026-09-01")
  _ = scenes.add_string("1", "{kit}51", 10)

  ids = ["01", "08", "08", "09", "08"].map(ending => {
    scenes.enter(bander, SheetLine {
      ..samples.sheet_line(:fitted, "{kit}{ending}", 12),
      kit_id: kit,
    }).int_at("id")
  })

  _ = scenes.decide([scenes.striking(ids[0])])
  _ = scenes.decide([scenes.accepting(ids[2], allow_unusual_size: true), scenes.striking(ids[1])])
  _ = scenes.decide([scenes.correcting(ids[3], "{kit}03")])
  mistake = SheetLine { ..samples.sheet_line(:fitted, "{kit}04", 12), kit_id: kit }
  _ = scenes.withdraw(bander, scenes.enter(bander, mistake).int_at("id"))
  _ = scenes.strike_stocktake(scenes.find(bander, [("{kit}51", "{kit}60")], 12, kit).int_at("id"))
  _ = scenes.find(bander, [("{kit}05", "{kit}10")], 12, kit)
  for path in ["/bands/{kit}01", "/past-catches/2026", "/forecast?through=2027-05-31"] {
    _ = bander.get(path)
  }

  Customer {
    people: [leader(), bander],
    refused: [
      (
        bander,
        "POST PUT PATCH DELETE /* except /entries /entries/:id/withdraw /checkouts /checkouts/:id/return /stocktakes",
      ),
      (bander, "GET /accounts"),
    ],
  }
}

test "a bander can only record, withdraw and move strings, and a stranger can do nothing" {
  set_time_limit(5m)
  access_test.run(with_server, set_up_station, [:shared("/*")])
}

// Each search takes about half a minute, so all 128 seeds would take most of the test run.
type FewSeeds = u8 where it < 24

test "no request breaks one of the database's rules, panics or gets a 500" (seed: FewSeeds) {
  set_time_limit(5m)
  request_search.run(with_server, seed, set_up_station, requests: 250)
}
