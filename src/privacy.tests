// Each test plays a scene twice, with one thing about Ann's stall different. The outsiders then try
// every route, and have to get the same replies, byte for byte.
import keys
import server/scenarios { Reply, TestClient }
import server/two_worlds
import ./scenes { TestStall, add_account, add_daily_stall, count_cups, march, office, with_server }

with scenarios, keys.Keys, keys.KeyChecks = scenes.fake_keys()

fn place_orders(stall: TestStall) -> Reply {
  (keeper, path) = (stall.keeper, "/stalls/{stall.id}")
  expect keeper.put("{path}/storage", `{"storage":77}`).status() == 204
  expect keeper.put("{path}/carry-over", `{"cups":33}`).status() == 204
  expect keeper.put("{path}/changes/2027-03-02", `{"cups":60}`).status() == 204
  expect keeper.put("{path}/extras/2027-03-02", `{"cups":5}`).status() == 204
  expect keeper.put("{path}/pauses/2027-03-03", `{}`).status() == 204
  keeper.put("{path}/pattern", `{"monday":31,"tuesday":41}`)
}

// A refusal could give away whether the first stall is owed that many cups.
fn try_declines(outsider: TestClient) {
  for id in [1, 2] {
    for body in [`{"cups":1}`, `{"cups":10}`] { _ = outsider.post("/stalls/{id}/declines", body) }
  }
}

test "no other stall or carrier can tell what a stall means to order" {
  set_time_limit(5m)
  two_worlds.run(with_server, worlds => {
    (ann, bo) = (scenes.add_stall("ann"), add_daily_stall("bo", 100))
    outsiders = [bo.keeper, add_account("cal", "carrier")]
    _ = worlds.secretly(owner: ann.keeper, outsiders, () => place_orders(ann))

    // A refusal could give away a change or a pause, but only on the right date.
    for stall in [ann, bo] {
      for part in ["changes", "extras", "pauses"] {
        for date in ["2027-03-02", "2027-03-03"] {
          path = "/stalls/{stall.id}/{part}/{date}"
          _ = bo.keeper.delete(path)
          _ = bo.keeper.put(path, if part == "pauses" { `{}` } else { `{"cups":1}` })
          _ = bo.keeper.delete(path)
        }
      }
    }

    for outsider in outsiders { try_declines(outsider) }
    worlds.also_get(["/stalls/1/pattern", "/order-lines/2027-03-01", "/order-lines/2027-03-02"])
  })
}

// Both stalls get a delivery and a bill, and then Ann finds some cups broken. She settles some
// of each kind. There are plenty of cups, since a short share does depend on what the others
// ordered.
fn trade_for_a_week(ann: TestStall, bo: TestStall, anns_cups: Int) -> Reply {
  _ = ann.keeper.put("/stalls/{ann.id}/pattern", scenes.every_day(anns_cups))
  _ = scenes.fire(1000)
  _ = scenes.send_today()
  _ = count_cups(march(1), ann, sound: anns_cups * 9 / 10, broken: 0)
  _ = count_cups(march(1), bo, sound: 95, broken: 5)
  scenes.pass_days(7)
  expect scenes.bill(march(1)).int_at("bills") == 2
  _ = count_cups(march(1), ann, sound: anns_cups / 2, broken: 0)
  expect scenes.decline(ann, anns_cups / 50).status() == 204
  expect scenes.credit(ann, anns_cups / 10).status() == 201
  scenes.send_today()
}

const lists: List<Text> = [
  "/order-lines/2027-03-01", "/deliveries?stall_id=1", "/deliveries?limit=1", "/owed?limit=1",
  "/bills?stall_id=1", "/bills?limit=1", "/bills/1", "/bills/2",
]

test "no other stall can tell what a stall was sent, is owed or was billed" {
  set_time_limit(5m)
  two_worlds.run(with_server, worlds => {
    (ann, bo) = (scenes.add_stall("ann"), add_daily_stall("bo", 100))
    _ = worlds.secretly_either(
      owner: ann.keeper,
      outsiders: [bo.keeper],
      () => trade_for_a_week(ann, bo, anns_cups: 50),
      () => {
        _ = scenes.set_price(ann, 0.85)
        trade_for_a_week(ann, bo, anns_cups: 200)
      },
    )
    try_declines(bo.keeper)
    worlds.also_get(lists)
  })
}

test "no carrier can tell what a stall pays" {
  set_time_limit(5m)
  two_worlds.run(with_server, worlds => {
    (ann, bo) = (scenes.add_stall("ann"), add_daily_stall("bo", 100))
    cal = add_account("cal", "carrier")
    _ = worlds.secretly(owner: ann.keeper, outsiders: [cal], () => scenes.set_price(ann, 0.85))
    _ = trade_for_a_week(ann, bo, anns_cups: 50)
    _ = worlds.secretly(owner: ann.keeper, outsiders: [cal], () => {
      scenes.correct_price(ann, 2, from: "2027-03-01")
    })

    try_declines(cal)
    worlds.also_get(lists)
  })
}
