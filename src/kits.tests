import keys
import server/scenarios
import ./scenes { add_bander, leader, refusal, with_server }

with scenarios
with Keys, keys.KeyChecks = scenes.station_keys()

test "a leader adds kits, each with its own name" {
  with_server(() => {
    expect add_bander("ann").post("/kits", `{"name":"Dune"}`).status() == 403
    expect scenes.add_kit("Dune") == 1
    expect refusal(leader().post("/kits", `{"name":"Dune"}`)) == "409 name_taken"
  })
}
