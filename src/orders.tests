import keys
import server/scenarios
import ./scenes { add_stall, with_server }

with scenarios, keys.Keys, keys.KeyChecks = scenes.fake_keys()

test "a new pattern replaces the whole of the last one" {
  with_server(() => {
    ann = add_stall("ann").keeper
    week = `{"monday":1,"tuesday":2,"wednesday":3,"thursday":4,"friday":5,"saturday":6,"sunday":7}`
    expect ann.put("/stalls/1/pattern", week).status() == 204
    expect ann.put("/stalls/1/pattern", `{"mondy":9}`).status() == 400
    expect ann.get("/stalls/1/pattern").body == week
    expect add_stall("bo").keeper.get("/stalls/1/pattern").status() == 404

    expect ann.put("/stalls/1/pattern", `{"friday":9}`).status() == 204
    expect ann.get("/stalls/1/pattern").int_at("friday") == 9
    expect ann.get("/stalls/1/pattern").int_at("monday") == 0
  })
}

test "changes and extras are kept apart, by date, and leave the pattern alone" {
  with_server(() => {
    ann = add_stall("ann").keeper
    _ = ann.put("/stalls/1/pattern", `{"tuesday":100}`)
    pattern = ann.get("/stalls/1/pattern").body
    expect ann.put("/stalls/1/changes/2027-03-02", `{"cups":60}`).status() == 204
    expect ann.put("/stalls/1/changes/2027-03-02", `{"cups":70}`).status() == 204
    expect ann.put("/stalls/1/extras/2027-03-02", `{"cups":5}`).status() == 204
    expect ann.get("/stalls/1/changes").json_at("items") == `[{"date":"2027-03-02","cups":70}]`
    expect ann.get("/stalls/1/pattern").body == pattern

    expect ann.delete("/stalls/1/changes/2027-03-02").status() == 204
    expect ann.delete("/stalls/1/changes/2027-03-02").status() == 404
    expect ann.get("/stalls/1/changes").json_at("items") == "[]"
    expect ann.get("/stalls/1/extras").json_at("items") == `[{"date":"2027-03-02","cups":5}]`
  })
}

test "a change is for today or the next five years" {
  with_server(() => {
    ann = add_stall("ann").keeper
    expect ann.put("/stalls/1/changes/2027-03-01", `{"cups":1}`).status() == 204
    expect ann.put("/stalls/1/changes/2032-03-01", `{"cups":1}`).status() == 204
    expect ann.put("/stalls/1/changes/2027-02-28", `{"cups":1}`).text_at("code") == "date_passed"
    expect ann.put("/stalls/1/changes/9999-12-31", `{"cups":1}`).text_at("code") == "date_too_far"
  })
}

test "a change or a pause can be 1,830 days ahead, and a past date with no round has no lines" {
  with_server(() => {
    ann = scenes.stall_paying(1).keeper
    expect ann.put("/stalls/1/changes/2032-03-04", `{"cups":1}`).status() == 204
    for refused in [
      ann.put("/stalls/1/changes/2032-03-05", `{"cups":1}`),
      ann.put("/stalls/1/pauses/2032-03-05", `{}`),
    ] {
      expect refused.status() == 400 and refused.text_at("code") == "date_too_far"
    }

    passed = ann.get("/order-lines/2027-02-28")
    expect passed.status() == 409 and passed.text_at("code") == "date_passed"
  })
}

test "today is the cooperative's own" {
  // It's still 23:00 on Sunday there.
  scenes.with_server_in("Pacific/Honolulu", () => {
    expect add_stall("ann").keeper.put("/stalls/1/extras/2027-02-28", `{"cups":1}`).status() == 204
  })
}
