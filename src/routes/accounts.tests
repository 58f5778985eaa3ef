import keys
import server/scenarios { TestClient, anonymous }
import ../scenes { add_bander, leader, with_server }

with scenarios
with Keys, keys.KeyChecks = scenes.station_keys()

test "only a leader hands out tokens, and a new token ends the last one" {
  with_server(() => {
    ann = add_bander("ann")
    expect anonymous().post("/accounts/2/token", "").status() == 401
    expect ann.post("/accounts/2/token", "").status() == 403
    expect leader().post("/accounts/2/token", "").status() == 201
    expect ann.post("/accounts/2/token", "").status() == 401
  })
}

test "a leader lists the accounts by id, with just their names and roles" {
  with_server(() => {
    _ = add_bander("North net")
    admin = `{"id":1,"name":"admin","role":"leader"}`
    north = `{"id":2,"name":"North net","role":"bander"}`
    expect leader().get("/accounts").json_at("items") == "[{admin},{north}]"

    first = leader().get("/accounts?limit=1")
    expect first.json_at("items") == "[{admin}]"
    expect leader().get("/accounts?after={first.text_at("next")}").json_at("items") == "[{north}]"
  })
}

test "any leader may list the accounts, and nobody else" {
  with_server(() => {
    _ = leader().post("/accounts", `{"name":"Bo","role":"leader"}`)
    expect add_bander("ann").get("/accounts").status() == 403
    expect anonymous().get("/accounts").status() == 401

    bo = scenes.with_token("bo", leader().post("/accounts/2/token", "").text_at("token"))
    names = scenes.items(bo.get("/accounts")).map(account => account.text_at("name"))
    expect names == ["admin", "Bo", "ann"]
  })
}

test "the admin's token is a setting, so it can't be replaced by a request" {
  with_server(() => {
    reply = leader().post("/accounts/1/token", "")
    expect reply.status() == 409 and reply.text_at("code") == "token_is_a_setting"
  })
}

test "a token that's stored for the admin doesn't sign in" {
  with_server(() => {
    ann = add_bander("ann")
    scenes.run_sql("""
      with gone as (delete from account where id = 2 returning token_hash)
      update account set token_hash = (select token_hash from gone) where id = 1
      """)
    expect ann.get("/kits").status() == 401
  })
}

type AccountId = Int where 1 <= it <= 3

test "only each account's latest token works, whichever are replaced" (ids: [AccountId; 5]) {
  with_server(() => {
    second = leader().post("/accounts", `{"name":"Bo","role":"leader"}`).int_at("id")
    bo = scenes.with_token("bo", leader().post("/accounts/{second}/token", "").text_at("token"))
    var issued: List<(Int, TestClient)> = [(1, leader()), (2, bo), (3, add_bander("ann"))]
    for id in ids {
      latest_leader = issued.last_where(each => each.0 == 2) else panic("Bo has a token")
      reply = latest_leader.1.post("/accounts/{id}/token", "")
      if reply.status() == 201 {
        issued.push((id, scenes.with_token("new", reply.text_at("token"))))
      }

      for at, (owner, client) in issued {
        is_latest = not issued[at + 1..].any(later => later.0 == owner)
        expect client.get("/kits").status() == if is_latest { 200 } else { 401 }
      }
    }
  })
}
