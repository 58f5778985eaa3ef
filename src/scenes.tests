// Helpers for the tests that run the real server beside an empty database, on a simulated network
// and clock. The clock starts on 2027-03-01.
import json
import keys { FakeKeys }
import sql
import server/db { Schema }
import server/scenarios { Reply, TestClient, as_user }
import server/test_db
import ./database
import ./rules/ledger { SheetLine }
import ./main as program
import ./samples

const admin_token: Str = "the admin's token for tests"

// The test database accepts any client, so its password is empty.
pub fn station_keys() -> FakeKeys {
  FakeKeys.with_keys([("DATABASE_URL", "".bytes), ("ADMIN_TOKEN", admin_token.bytes)])
}

pub fn with_server(scene: fn()) { test_db.run(program.main, database.Migrations.steps, scene) }

pub fn with_token(name: Str, token: Str) -> TestClient {
  as_user(name).with_header("authorization", "Bearer {token}")
}

pub fn leader() -> TestClient { with_token("leader", admin_token) }

pub fn add_bander(name: Str) -> TestClient {
  body = json.object().put("name", name).put("role", "bander").finish()
  id = leader().post("/accounts", body).int_at("id")
  with_token(name, leader().post("/accounts/{id}/token", "").text_at("token"))
}

pub fn add_kit(name: Str) -> Int {
  leader().post("/kits", json.object().put("name", name).finish()).int_at("id")
}

pub fn deliver(size: Str, first: Str, count: Int, day: Str = "2020-01-01") -> Reply {
  body = json.object().put("size", size).put("first", first).put("count", count)
  leader().post("/strings", body.put("received_on", day).finish())
}

pub fn add_string(size: Str, first: Str, count: Int) -> Int {
  deliver(size, first, count).int_at("id")
}

pub fn set_species(code: Str, sizes: [Str]) {
  body = json.object().put("name", code).put("sizes", sizes).finish()
  expect leader().put("/species/{code}", body).status() == 204
}

pub fn check_out(string_id: Int, kit_id: Int, day: Str) -> Reply {
  body = json.object().put("string_id", string_id).put("kit_id", kit_id).put("out_on", day)
  leader().post("/checkouts", body.finish())
}

pub fn give_back(checkout_id: Int, day: Str) -> Reply {
  leader().post("/checkouts/{checkout_id}/return", json.object().put("back_on", day).finish())
}

// Starts a station that has had these strings of 50 out since 2026-09-01, and a bander.
// - Kit 1 has size 1 from 101, which SOSP wears, and size 0 from 201, which YEWA wears.
// - Kit 2 has size 1 from 301.
pub fn with_station(scene: fn(TestClient)) {
  with_server(() => {
    set_species("SOSP", ["1", "1B"])
    set_species("YEWA", ["0", "0A"])
    (dune, marsh) = (add_kit("Dune"), add_kit("Marsh"))
    for (size, first, kit) in [("1", "101", dune), ("0", "201", dune), ("1", "301", marsh)] {
      expect check_out(add_string(size, first, 50), kit, "2026-09-01").status() == 201
    }

    scene(add_bander("ann"))
  })
}

// Starts a station whose only string, 101 to 200 in size 1, has been in kit 1 since 2026-09-01.
// Kit 2 is empty. Last spring it caught 50 SOSP, which wear that size.
pub fn with_one_string(scene: fn(TestClient)) {
  with_server(() => {
    set_species("SOSP", ["1"])
    string = deliver("1", "101", 100, "2026-08-01").int_at("id")
    expect check_out(string, add_kit("Dune"), "2026-09-01").status() == 201
    _ = add_kit("Marsh")
    expect set_catches(2026, [("2026-04-20", "SOSP", 50)]).status() == 204
    scene(add_bander("ann"))
  })
}

// Adds 201 to 300 to the station of `with_one_string`, in its store. Returns that string's id.
pub fn add_second_string(size: Str = "1") -> Int {
  deliver(size, "201", 100, "2026-08-01").int_at("id")
}

pub fn enter(bander: TestClient, written: SheetLine) -> Reply {
  bander.post("/entries", json.encode(written))
}

pub fn fit(bander: TestClient, band: Str, day: Int = 12) -> Reply {
  enter(bander, samples.sheet_line(:fitted, band, day))
}

pub fn fit_run(bander: TestClient, first: Int, last: Int) {
  for band in first..=last { _ = fit(bander, "{band}") }
}

pub fn withdraw(member: TestClient, id: Int, note: Str = "Sent by mistake.") -> Reply {
  member.post("/entries/{id}/withdraw", json.object().put("note", note).finish())
}

// Records a stocktake. Each run is its first and last bands.
pub fn find(bander: TestClient, runs: [(Str, Str)], day: Int = 12, kit_id: Int = 1) -> Reply {
  written = runs.map(((first, last)) => Ends { first, last })
  body = json.object().put("kit_id", kit_id).put("day", samples.september(day))
  bander.post("/stocktakes", body.put("runs", written).finish())
}

data Ends is json.Json { first: Text, last: Text }

pub fn strike_stocktake(id: Int) -> Reply {
  leader().post("/stocktakes/{id}/strike", `{"note":"Miscounted."}`)
}

// Returns each object in one of a reply's lists, to be read like a reply of its own.
pub fn items(reply: Reply, path: Str = "items") -> List<Reply> {
  List.filled_by(reply.int_at("{path}.size"), at => {
    Reply { end: reply.end, body: reply.json_at("{path}.{at}") }
  })
}

// Returns a new entry's standing and its problems, as in "held already_used".
pub fn outcome(reply: Reply) -> Text {
  problems = json.decode<List<Text>>(reply.json_at("problems"))
  ([reply.text_at("standing")] + problems).join(" ")
}

// Sends the leader's decisions, each of which is a JSON object.
pub fn decide(decisions: [Text]) -> Reply {
  leader()
    .post("/resolutions", `{"note":"Checked the sheet.","decisions":[` + decisions.join(",") + "]}")
}

pub fn accepting(id: Int, allow_unusual_size: Bool = false) -> Text {
  decision = json.object().put("entry_id", id).put("action", "accept")
  decision.put("allow_unusual_size", allow_unusual_size).finish()
}

pub fn striking(id: Int) -> Text {
  json.object().put("entry_id", id).put("action", "strike").finish()
}

pub fn correcting(id: Int, band: Str, allow_unusual_size: Bool = false) -> Text {
  var decision = json.object().put("entry_id", id).put("action", "correct")
  if allow_unusual_size { decision = decision.put("allow_unusual_size", true) }
  decision.object("changes", json.object().put("band", band)).finish()
}

// Returns every entry's standing, in the order of their ids.
pub fn standings() -> Text {
  items(leader().get("/entries")).map(entry => entry.text_at("standing")).join(" ")
}

pub fn status_of(band: Str) -> Text { leader().get("/bands/{band}").text_at("status") }

// Returns the suggestions for one item of a list, each as "entry:band".
pub fn suggested(list: Reply, item: Int = 0) -> List<Text> {
  items(list, "items.{item}.suggestions")
    .map(suggestion => "{suggestion.int_at("entry_id")}:{suggestion.text_at("band")}")
}

// Returns a run's ends, as in "103-105".
pub fn ends_of(run: Reply) -> Text { "{run.text_at("first")}-{run.text_at("last")}" }

pub fn skipped(client: TestClient) -> List<Text> { items(client.get("/skips")).map(ends_of) }

pub fn on_hand(client: TestClient) -> Int {
  client.get("/forecast?through=2027-05-31").int_at("sizes.0.on_hand")
}

// Each total is a day, a species and a number of birds.
pub fn set_catches(year: Int, totals: [(Str, Str, Int)]) -> Reply {
  catches = totals.map(((day, species, birds)) => {
    json.object().put("day", day).put("species", species).put("birds", birds).finish()
  })

  leader().put("/past-catches/{year}", `{"catches":[` + catches.join(",") + "]}")
}

// Sends a statement straight to the database, and fails if that refuses it.
pub fn run_sql(statement: Sql) {
  with db.Pool = db.new_pool(), db.Db = test_db.of_scene() {
    db.transaction(tx => tx.execute(db.unchecked(statement)))
  }
}

// Returns whether the database refuses a write that doesn't come from a route.
pub fn refuses(statement: Sql) -> Bool {
  run_sql(statement) catch _ { return true }
  false
}

// Returns a refusal's status and code, as in "409 name_taken".
pub fn refusal(reply: Reply) -> Text { "{reply.status()} {reply.text_at("code")}" }
