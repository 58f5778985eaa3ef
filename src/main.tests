// Tests of the server as a whole.
import server/scenarios { anonymous }
import ./scenes { add_bander, leader, with_server }

with scenarios
with Keys, KeyChecks = scenes.station_keys()

test "only a leader hands out tokens, and a new token ends the last one" {
  with_server(() => {
    ann = add_bander("ann")
    expect anonymous().post("/accounts/2/token", "").status() == 401
    expect ann.post("/accounts/2/token", "").status() == 403
    expect leader().post("/accounts/2/token", "").status() == 201
    expect ann.post("/accounts/2/token", "").status() == 401
  })
}
