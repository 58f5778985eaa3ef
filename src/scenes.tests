// Helpers for the tests that run the real server beside an empty database, on a simulated network
// and clock. The clock starts on 2027-03-01.
import json
import keys { FakeKeys }
import server/db { Schema }
import server/scenarios { Reply, TestClient, as_user }
import server/test_db
import ./database
import ./main as program

const admin_token: Str = "the admin's token for tests"

// The test database accepts any client, so its password is empty.
pub fn station_keys() -> FakeKeys {
  FakeKeys.with_keys([("DATABASE_URL", "".bytes), ("ADMIN_TOKEN", admin_token.bytes)])
}

pub fn with_server(scene: fn()) { test_db.run(program.main, database.Migrations.steps, scene) }

fn with_token(name: Str, token: Str) -> TestClient {
  as_user(name).with_header("authorization", "Bearer {token}")
}

pub fn leader() -> TestClient { with_token("leader", admin_token) }

pub fn add_bander(name: Str) -> TestClient {
  body = json.object().put("name", name).put("role", "bander").finish()
  id = leader().post("/accounts", body).int_at("id")
  with_token(name, leader().post("/accounts/{id}/token", "").text_at("token"))
}

pub fn add_kit(name: Str) -> Int {
  leader().post("/kits", json.object().put("name", name).finish()).int_at("id")
}

pub fn deliver(size: Str, first: Str, count: Int, day: Str = "2020-01-01") -> Reply {
  body = json.object().put("size", size).put("first", first).put("count", count)
  leader().post("/strings", body.put("received_on", day).finish())
}

pub fn add_string(size: Str, first: Str, count: Int) -> Int {
  deliver(size, first, count).int_at("id")
}

pub fn set_species(code: Str, sizes: [Str]) {
  body = json.object().put("name", code).put("sizes", sizes).finish()
  expect leader().put("/species/{code}", body).status() == 204
}

pub fn lend(string_id: Int, kit_id: Int, day: Str) -> Reply {
  body = json.object().put("string_id", string_id).put("kit_id", kit_id).put("out_on", day)
  leader().post("/checkouts", body.finish())
}

pub fn give_back(checkout_id: Int, day: Str) -> Reply {
  leader().post("/checkouts/{checkout_id}/return", json.object().put("back_on", day).finish())
}

// Returns a refusal's status and code, as in "409 name_taken".
pub fn refusal(reply: Reply) -> Text { "{reply.status()} {reply.text_at("code")}" }
