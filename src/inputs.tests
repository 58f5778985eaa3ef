import keys
import server/scenarios
import ./scenes { leader, with_one_string }

with scenarios
with Keys, keys.KeyChecks = scenes.station_keys()

// Returns the status, and the field if it's a 400.
fn answer(target: Str) -> Text {
  reply = leader().get(target)
  if reply.status() == 400 { "400 {reply.text_at("field")}" } else { "{reply.status()}" }
}

test "a misspelled query parameter is refused" {
  with_one_string(ann => {
    forecast = "/forecast?through=2027-05-31"
    expect answer("{forecast}&margin=200") == "400 margin"
    expect answer("{forecast}&from=2027-05-01") == "400 from"
    expect ann.get("{forecast}&margin_percent=200").int_at("sizes.0.order.strings") == 1
    expect answer("/entries?kit=2") == "400 kit" and answer("/skips?kit_id=1") == "400 kit_id"
    expect answer("/entries?kit_id=2&limit=5") == "200"
  })
}

test "a misspelled parameter is named even if the right one is needed" {
  with_one_string(_ => { expect answer("/forecast?thru=2027-05-31") == "400 thru" })
}

test "a parameter's name is decoded, and it counts whatever its value" {
  with_one_string(_ => {
    for query in ["kit", "kit=", "k%69t=2", "limit=5&kit=1&kit=2"] {
      expect answer("/entries?{query}") == "400 kit"
    }

    for query in ["", "kit%5Fid=2", "&limit=5&", "kit_id="] {
      expect answer("/entries?{query}") == "200"
    }
  })
}
