import keys
import server/scenarios
import ./scenes { add_stall, with_server }

with scenarios, keys.Keys, keys.KeyChecks = scenes.fake_keys()

test "a new pattern replaces the whole of the last one" {
  with_server(() => {
    ann = add_stall("ann").keeper
    week = `{"monday":1,"tuesday":2,"wednesday":3,"thursday":4,"friday":5,"saturday":6,"sunday":7}`
    expect ann.put("/stalls/1/pattern", week).status() == 204
    expect ann.put("/stalls/1/pattern", `{"mondy":9}`).status() == 400
    expect ann.get("/stalls/1/pattern").body == week

    expect ann.put("/stalls/1/pattern", `{"friday":9}`).status() == 204
    expect ann.get("/stalls/1/pattern").int_at("friday") == 9
    expect ann.get("/stalls/1/pattern").int_at("monday") == 0
  })
}
