import keys
import server/scenarios
import ./scenes { leader, with_one_string }

with scenarios
with Keys, keys.KeyChecks = scenes.station_keys()

// Returns the status, and the field if it's a 400.
fn answer(target: Str) -> Text {
  reply = leader().get(target)
  if reply.status() == 400 { "400 {reply.text_at("field")}" } else { "{reply.status()}" }
}

test "a misspelled query parameter is refused" {
  with_one_string(ann => {
    forecast = "/forecast?through=2027-05-31"
    expect answer("{forecast}&margin=200") == "400 margin"
    expect answer("{forecast}&from=2027-05-01") == "400 from"
    expect ann.get("{forecast}&margin_percent=200").int_at("sizes.0.order.strings") == 1
    expect answer("/entries?kit=2") == "400 kit" and answer("/skips?kit_id=1") == "400 kit_id"
    expect answer("/entries?kit_id=2&limit=5") == "200"
  })
}

test "a misspelled parameter is named even if the right one is needed" {
  with_one_string(_ => { expect answer("/forecast?thru=2027-05-31") == "400 thru" })
}

test "a parameter's name is decoded, and it counts whatever its value" {
  with_one_string(_ => {
    for query in ["kit", "kit=", "k%69t=2", "limit=5&kit=1&kit=2"] {
      expect answer("/entries?{query}") == "400 kit"
    }

    for query in ["", "kit%5Fid=2", "&limit=5&", "kit_id="] {
      expect answer("/entries?{query}") == "200"
    }
  })
}

test "a route that takes no query parameters ignores them" {
  with_one_string(ann => {
    reply = ann.get("/stock?kit=2")
    expect reply.status() == 200 and reply.body == ann.get("/stock").body
  })
}

// README.md's query parameters for each GET route. One that's added later has to be listed here.
table parameters(route: Str) -> Str? {
  "/accounts" or "/species" or "/kits" or "/strings" => "after limit"
  "/conflicts" or "/skips" or "/stocktakes/:id/differences" => "after limit"
  "/checkouts"         => "after limit string_id kit_id"
  "/entries"           => "after limit kit_id day band standing"
  "/stocktakes"        => "after limit kit_id day"
  "/kits/:id/contents" => "day"
  "/forecast"          => "through years margin_percent lead_days string_length"
  else                 => none
}

const without_parameters: [Str] = [
  "/healthz", "/stock", "/bands/:number", "/entries/:id", "/past-catches/:year",
]

// Each parameter that any route takes, with a value that suits it, and some that none does.
const given: [Str] = [
  "after=", "limit=5", "string_id=1", "kit_id=1", "day=2026-09-12", "band=101", "standing=held",
  "through=2027-05-31", "years=2", "margin_percent=5", "lead_days=5", "string_length=50",
  "id=1", "LIMIT=5", "kit-id=1", "filter=1", "paging=1",
]

test "every route that takes query parameters takes its own, and refuses all others" {
  with_one_string(ann => {
    _ = scenes.find(ann, [])
    for (method, route) in scenarios.served_routes() {
      if method != "GET" or without_parameters.has(route) { continue }
      known = (parameters(route) else panic("a route isn't listed")).words().list()
      for parameter in given {
        name = parameter.cut('=').0
        needed = if route == "/forecast" and name != "through" { "&through=2027-05-31" } else { "" }
        expected: Text = if known.has(name) { "200" } else { "400 {name}" }
        expect answer("{route.replace(":id", "1")}?{parameter}{needed}") == expected
      }
    }
  })
}
