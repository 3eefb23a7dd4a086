import keys
import server/scenarios { TestClient }
import ./scenes { add_stall, every_day, office, with_server }

with scenarios, keys.Keys, keys.KeyChecks = scenes.fake_keys()

fn cups_in_march(client: TestClient, days: [Int]) -> List<Int> {
  days.map(day => client.get("/order-lines/2027-03-{day.zero_pad(2)}").int_at("cups"))
}

test "a change overrides the pattern on its own date alone" {
  with_server(() => {
    ann = add_stall("ann").keeper
    _ = ann.put("/stalls/1/pattern", `{"monday":100,"tuesday":80}`)
    _ = ann.put("/stalls/1/changes/2027-03-02", `{"cups":0}`)
    _ = ann.put("/stalls/1/changes/2027-03-03", `{"cups":30}`)
    expect cups_in_march(ann, [1, 2, 3, 8, 9, 10]) == [100, 0, 30, 100, 80, 0]

    _ = ann.delete("/stalls/1/changes/2027-03-02")
    expect cups_in_march(ann, [2]) == [80]
  })
}

test "an extra adds to the pattern or a change, and a pause stops them all" {
  with_server(() => {
    ann = add_stall("ann").keeper
    _ = ann.put("/stalls/1/pattern", every_day(100))
    _ = ann.put("/stalls/1/extras/2027-03-02", `{"cups":400}`)
    _ = ann.put("/stalls/1/extras/2027-03-03", `{"cups":400}`)
    _ = ann.put("/stalls/1/changes/2027-03-03", `{"cups":10}`)
    expect cups_in_march(ann, [1, 2, 3, 4]) == [100, 500, 410, 100]

    _ = ann.put("/stalls/1/pauses/2027-03-02", `{"last_day":"2027-03-03"}`)
    _ = ann.put("/stalls/1/pauses/2027-03-03", `{"last_day":"2027-03-03"}`)
    expect cups_in_march(ann, [1, 2, 3, 4]) == [100, 0, 0, 100]
  })
}

test "the office sees a line for each stall that wants cups, and a stall sees its own" {
  with_server(() => {
    (ann, bo, _) = (add_stall("ann").keeper, add_stall("bo").keeper, add_stall("cy"))
    _ = ann.put("/stalls/1/pattern", every_day(100))
    _ = bo.put("/stalls/2/changes/2027-03-01", `{"cups":7}`)
    expect office().get("/order-lines/2027-03-01").json_at("lines")
      == `[{"stall_id":1,"stall":"ann","cups":100},{"stall_id":2,"stall":"bo","cups":7}]`
    expect cups_in_march(bo, [1]) == [7]
  })
}
