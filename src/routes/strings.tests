import keys
import tasks
import server/scenarios
import server/test_db
import ../scenes { add_bander, add_string, deliver, leader, refusal, with_server }

with scenarios
with Keys, keys.KeyChecks = scenes.station_keys()

fn band_count() -> Text? { test_db.rows("select count(*) from band")[0][0] }

test "a band is received only once, however its number is spelled" {
  with_server(() => {
    _ = add_string("0a", "2811-12301", 100)
    expect refusal(deliver("1", "281112400", 100)) == "409 already_received"
    expect deliver("1", "2811 12401", 100).status() == 201
    expect band_count() == "200"
    expect add_bander("ann").get("/strings").json_at("items.0")
      == `{"id":1,"size":"0A","first":"281112301","count":100,"received_on":"2020-01-01"}`
  })
}

test "of two overlapping strings that are entered at once, one is refused" {
  with_server(() => {
    statuses = tasks.map_index(2, i => deliver("0", "100{i}", 10).status())
    expect statuses.sorted() == [201, 409] and band_count() == "10"
  })
}

test "a string needs numbers that fit, and a day that has come" {
  with_server(() => {
    expect deliver("0", "995", 6).text_at("field") == "first"
    expect deliver("0", "1001", 0).status() == 400 and deliver("0", "1001", 1001).status() == 400
    expect refusal(deliver("0", "1001", 1, "2027-03-02")) == "400 future_day"
    expect deliver("0", "1001", 1, "2027-03-01").status() == 201
  })
}

test "a leader removes a string that was entered wrongly" {
  with_server(() => {
    id = add_string("0", "1001", 10)
    expect add_bander("ann").delete("/strings/{id}").status() == 403
    expect leader().delete("/strings/{id}").status() == 204 and band_count() == "0"
    expect leader().delete("/strings/{id}").status() == 404
  })
}
