// Tests of the server as a whole.
import server/access_test { Customer }
import server/request_search
import server/scenarios { TestClient, anonymous }
import ./ledger { Report }
import ./samples
import ./scenes { add_bander, leader, with_server }

with scenarios
with Keys, KeyChecks = scenes.station_keys()

test "only a leader hands out tokens, and a new token ends the last one" {
  with_server(() => {
    ann = add_bander("ann")
    expect anonymous().post("/accounts/2/token", "").status() == 401
    expect ann.post("/accounts/2/token", "").status() == 403
    expect leader().post("/accounts/2/token", "").status() == 201
    expect ann.post("/accounts/2/token", "").status() == 401
  })
}

test "a leader lists the accounts by id, with just their names and roles" {
  with_server(() => {
    _ = add_bander("North net")
    admin = `{"id":1,"name":"admin","role":"leader"}`
    north = `{"id":2,"name":"North net","role":"bander"}`
    expect leader().get("/accounts").json_at("items") == "[{admin},{north}]"

    first = leader().get("/accounts?limit=1")
    expect first.json_at("items") == "[{admin}]"
    expect leader().get("/accounts?after={first.text_at("next")}").json_at("items") == "[{north}]"
  })
}

test "any leader may list the accounts, and nobody else" {
  with_server(() => {
    _ = leader().post("/accounts", `{"name":"Bo","role":"leader"}`)
    expect add_bander("ann").get("/accounts").status() == 403
    expect anonymous().get("/accounts").status() == 401

    bo = scenes.with_token("bo", leader().post("/accounts/2/token", "").text_at("token"))
    names = scenes.items(bo.get("/accounts")).map(account => account.text_at("name"))
    expect names == ["admin", "Bo", "ann"]
  })
}

test "the admin's token is a setting, so it can't be replaced by a request" {
  with_server(() => {
    reply = leader().post("/accounts/1/token", "")
    expect reply.status() == 409 and reply.text_at("code") == "token_is_a_setting"
  })
}

test "a token that's stored for the admin doesn't sign in" {
  with_server(() => {
    ann = add_bander("ann")
    scenes.run_sql("""
      with gone as (delete from account where id = 2 returning token_hash)
      update account set token_hash = (select token_hash from gone) where id = 1
      """)
    expect ann.get("/kits").status() == 401
  })
}

type AccountId = Int where 1 <= it <= 3

test "only each account's latest token works, whichever are replaced" (ids: [AccountId; 5]) {
  with_server(() => {
    second = leader().post("/accounts", `{"name":"Bo","role":"leader"}`).int_at("id")
    bo = scenes.with_token("bo", leader().post("/accounts/{second}/token", "").text_at("token"))
    var issued: List<(Int, TestClient)> = [(1, leader()), (2, bo), (3, add_bander("ann"))]
    for id in ids {
      latest_leader = issued.last_where(each => each.0 == 2) else panic("Bo has a token")
      reply = latest_leader.1.post("/accounts/{id}/token", "")
      if reply.status() == 201 {
        issued.push((id, scenes.with_token("new", reply.text_at("token"))))
      }

      for at, (owner, client) in issued {
        is_latest = not issued[at + 1..].any(later => later.0 == owner)
        expect client.get("/kits").status() == if is_latest { 200 } else { 401 }
      }
    }
  })
}

// Sends each route a request that works, for the tests below to copy and vary.
fn set_up_station(name: Str) -> Customer {
  bander = add_bander(name)
  kit = scenes.add_kit(name)
  scenes.set_species("SOSP", ["1"])
  _ = scenes.set_catches(2026, [("2026-04-01", "SOSP", 30)])

  string = scenes.add_string("1", "{kit}01", 10)
  _ = scenes.give_back(scenes.lend(string, kit, "2026-08-01").int_at("id"), "2026-08-02")
  _ = scenes.lend(string, kit, "2026-09-01")
  _ = scenes.add_string("1", "{kit}51", 10)

  ids = ["01", "08", "08", "09", "08"].map(ending => {
    scenes.enter(bander, Report { ..samples.report(:fitted, "{kit}{ending}", 12), kit_id: kit })
      .int_at("id")
  })

  _ = scenes.decide([scenes.striking(ids[0])])
  _ = scenes.decide([scenes.accepting(ids[2], allow_unusual_size: true), scenes.striking(ids[1])])
  _ = scenes.decide([scenes.correcting(ids[3], "{kit}03")])
  mistake = Report { ..samples.report(:fitted, "{kit}04", 12), kit_id: kit }
  _ = scenes.withdraw(bander, scenes.enter(bander, mistake).int_at("id"))
  _ = scenes.strike_stocktake(scenes.find(bander, [("{kit}51", "{kit}60")], 12, kit).int_at("id"))
  _ = scenes.find(bander, [("{kit}05", "{kit}10")], 12, kit)
  for path in ["/bands/{kit}01", "/past-catches/2026", "/forecast?through=2027-05-31"] {
    _ = bander.get(path)
  }

  Customer {
    people: [leader(), bander],
    refused: [
      (
        bander,
        "POST PUT PATCH DELETE /* except /entries /entries/:id/withdraw /checkouts /checkouts/:id/return /stocktakes",
      ),
      (bander, "GET /accounts"),
    ],
  }
}

// This finds each route by itself, including any that are added later.
test "a bander can only record, withdraw and move strings, and a stranger can do nothing" {
  set_time_limit(5m)
  access_test.run(with_server, set_up_station, [:shared("/*")])
}

// Each search takes about half a minute, so all 128 seeds would take most of the test run.
type FewSeeds = u8 where it < 24

test "no request breaks one of the database's rules, panics or gets a 500" (seed: FewSeeds) {
  set_time_limit(5m)
  request_search.run(with_server, seed, set_up_station, requests: 250)
}
