import keys
import server/scenarios
import ../scenes { add_bander, leader, set_species, with_server }

with scenarios
with Keys, keys.KeyChecks = scenes.station_keys()

test "a leader sets the sizes that a species can wear, and may change them" {
  with_server(() => {
    ann = add_bander("ann")
    set_species("sosp", ["1"])
    set_species("SOSP", ["1b", "1"])
    expect ann.get("/species").json_at("items")
      == `[{"code":"SOSP","name":"SOSP","sizes":["1B","1"]}]`

    expect ann.put("/species/SOSP", `{"name":"Sparrow","sizes":["2"]}`).status() == 403
    expect leader().put("/species/SOSP", `{"name":"Sparrow","sizes":[]}`).status() == 400
    expect leader().put("/species/SOSP", `{"name":"Sparrow","sizes":["1b","1B"]}`).status() == 400
  })
}
