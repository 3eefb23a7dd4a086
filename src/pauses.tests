import keys
import server/scenarios
import ./scenes { add_stall, with_server }

with scenarios, keys.Keys, keys.KeyChecks = scenes.fake_keys()

test "a pause refuses changes and extras from its first day to its last" {
  with_server(() => {
    (ann, bo) = (add_stall("ann").keeper, add_stall("bo").keeper)
    expect ann.put("/stalls/1/pauses/2027-03-03", `{"last_day":"2027-03-04"}`).status() == 204
    for kind in ["changes", "extras"] {
      statuses =
        [2, 3, 4, 5].map(day => ann.put("/stalls/1/{kind}/2027-03-0{day}", `{"cups":1}`).status())
      expect statuses == [204, 409, 409, 204]
    }

    expect bo.put("/stalls/2/changes/2027-03-03", `{"cups":1}`).status() == 204
    expect ann.delete("/stalls/1/pauses/2027-03-03").status() == 204
    expect ann.put("/stalls/1/changes/2027-03-03", `{"cups":1}`).status() == 204
  })
}

test "a pause with no end lasts until it's given one" {
  with_server(() => {
    ann = add_stall("ann").keeper
    expect ann.put("/stalls/1/pauses/2027-03-01", `{}`).status() == 204
    scenes.pass_days(3)
    expect ann.put("/stalls/1/changes/2030-01-01", `{"cups":1}`).text_at("code") == "paused"
    expect ann.get("/stalls/1/pauses").json_at("items") == `[{"first_day":"2027-03-01"}]`

    expect ann.put("/stalls/1/pauses/2027-03-01", `{"last_day":"2027-03-03"}`).status() == 204
    expect ann.get("/stalls/1/pauses").json_at("items") == "[]"
    expect ann.put("/stalls/1/changes/2027-03-04", `{"cups":1}`).status() == 204
  })
}

test "a pause can't begin in the past, or end before it begins" {
  with_server(() => {
    ann = add_stall("ann").keeper
    expect ann.put("/stalls/1/pauses/2027-02-28", `{}`).text_at("code") == "date_passed"
    expect ann.put("/stalls/1/pauses/2027-03-03", `{"last_day":"2027-03-02"}`).status() == 400
  })
}
