import keys
import tasks
import server/scenarios
import ./scenes {
  add_daily_stall, fire, in_stock, march, office, owed_to, pass_days, recall_today, send_today,
  stock_after_recall, take_stock, with_server,
}

with scenarios, keys.Keys, keys.KeyChecks = scenes.fake_keys()

test "a short firing is shared, and later rounds make it up as storage allows" {
  with_server(() => {
    (ann, bo) = (add_daily_stall("ann", 100, storage: 130), add_daily_stall("bo", 200))
    _ = fire(150)
    expect send_today().body
      == `{"date":"2027-03-01","stalls":2,"ordered":300,"sent":150,"left_in_stock":0}`
    expect owed_to(ann) == (0, 50) and owed_to(bo) == (0, 100)

    pass_days(1)
    _ = fire(1000)
    expect send_today().int_at("sent") == 430
    expect office().get("/owed").json_at("items.0")
      == `{"stall_id":1,"stall":"ann","free":0,"chargeable":20,"on_the_way":30,"given_up":0,"credited":0}`
    expect owed_to(bo) == (0, 0)

    pass_days(1)
    expect send_today().int_at("left_in_stock") == 250
    expect owed_to(ann) == (0, 0)
  })
}

// Sends the round, and returns each stall's share.
fn shares_sent() -> List<Int> {
  stalls = send_today().int_at("stalls")
  sent = office().get("/deliveries?date={scenes.today()}")
  List.filled_by(stalls, i => sent.int_at("items.{i}.share"))
}

test "one huge order doesn't take a short firing" {
  (fired, shares, owed_to_bo) = each((1000, [100, 900], 99_200), (200, [50, 150], 99_950))
  with_server(() => {
    (_, bo) = (add_daily_stall("ann", 100, storage: 300), add_daily_stall("bo", 100, storage: 300))
    _ = bo.keeper.put("/stalls/2/changes/2027-03-01", `{"cups":100100}`)
    _ = fire(fired)
    expect shares_sent() == shares and owed_to(bo) == (0, owed_to_bo)
  })
}

test "a basic part goes up to the larger of the storage and the pattern" {
  with_server(() => {
    _ = add_daily_stall("ann", 200, storage: 0)
    (bo, cy) = (add_daily_stall("bo", 100, storage: 300), add_daily_stall("cy", 100, storage: 50))
    _ = bo.keeper.put("/stalls/2/extras/2027-03-01", `{"cups":150}`)
    _ = cy.keeper.put("/stalls/3/changes/2027-03-01", `{"cups":400}`)
    _ = fire(275)
    expect shares_sent() == [100, 125, 50]
  })
}

test "the excesses share what the basic parts leave, and an odd cup goes to the older stall" {
  with_server(() => {
    (ann, bo) = (add_daily_stall("ann", 100, storage: 100), scenes.add_stall("bo", storage: 0))
    _ = add_daily_stall("cy", 100, storage: 300)
    _ = ann.keeper.put("/stalls/1/changes/2027-03-01", `{"cups":400}`)
    _ = bo.keeper.put("/stalls/2/changes/2027-03-01", `{"cups":100}`)
    _ = fire(402)
    expect shares_sent() == [252, 50, 100]
  })
}

test "a basic part goes by that weekday's pattern and the storage, as they are for the round" {
  with_server(() => {
    (ann, bo) = (add_daily_stall("ann", 100).keeper, add_daily_stall("bo", 100, storage: 0).keeper)
    _ = ann.put("/stalls/1/changes/2027-03-02", `{"cups":400}`)
    _ = bo.put("/stalls/2/changes/2027-03-02", `{"cups":400}`)
    _ = ann.put("/stalls/1/storage", `{"storage":120}`)
    _ = bo.put("/stalls/2/pattern", `{"monday":400,"tuesday":30,"wednesday":400}`)
    pass_days(1)
    _ = fire(150)
    expect shares_sent() == [120, 30]
  })
}

test "the office can hold cups back for the next days" {
  with_server(() => {
    _ = add_daily_stall("ann", 100)
    _ = fire(120)
    expect office().post("/rounds", `{"date":"2027-03-01","at_most":60}`).int_at("sent") == 60
    pass_days(1)
    expect office().post("/rounds", `{"date":"2027-03-02","at_most":99}`).int_at("sent") == 60
  })
}

test "a round is sent once, and on its own date" {
  with_server(() => {
    _ = add_daily_stall("ann", 100)
    _ = fire(1000)
    expect office().post("/rounds", `{"date":"2027-02-28"}`).text_at("code") == "not_today"
    expect office().post("/rounds", `{"date":"2027-03-02"}`).text_at("code") == "not_today"
    expect tasks.map_index(3, _ => send_today().status()).sorted() == [201, 409, 409]
    expect office().get("/stock").int_at("cups") == 900
  })
}

test "a sent round keeps its order lines, and refuses what comes too late for it" {
  with_server(() => {
    ann = add_daily_stall("ann", 100).keeper
    _ = ann.put("/stalls/1/changes/2027-03-01", `{"cups":70}`)
    _ = send_today()
    expect ann.put("/stalls/1/changes/2027-03-01", `{"cups":1}`).text_at("code") == "round_sent"
    expect ann.put("/stalls/1/extras/2027-03-01", `{"cups":1}`).text_at("code") == "round_sent"
    expect ann.delete("/stalls/1/changes/2027-03-01").text_at("code") == "round_sent"
    expect ann.put("/stalls/1/pauses/2027-03-01", `{}`).text_at("code") == "round_sent"
    expect ann.put("/stalls/1/pauses/2027-03-02", `{}`).status() == 204

    pass_days(1)
    expect ann.get("/order-lines/2027-03-01").json_at("lines")
      == `[{"stall_id":1,"stall":"ann","cups":70}]`
  })
}

test "a last-minute change either makes the round or is refused" (delays: [scenes.Delay; 2]) {
  with_server(() => {
    ann = add_daily_stall("ann", 100).keeper
    replies = simulate(only: [], () => tasks.map_index(2, i => {
      scenes.start_after(delays[i])
      if i == 0 { send_today() } else { ann.put("/stalls/1/changes/2027-03-01", `{"cups":70}`) }
    }))

    outcome = (replies[1].status(), replies[0].int_at("ordered"))
    expect outcome == (204, 70) or outcome == (409, 100)
  })
}

test "recalling a round puts back its cups and what was owed, so that it can be sent again" {
  with_server(() => {
    ann = add_daily_stall("ann", 100)
    _ = send_today()
    pass_days(1)
    expect office().delete("/rounds/2027-03-01").text_at("code") == "not_today"
    expect office().delete("/rounds/2027-03-02").status() == 404

    // The first is short of the order, and the second has makeup cups.
    for cups in [30, 100] {
      _ = fire(cups)
      _ = send_today()
      expect office().delete("/rounds/2027-03-02").status() == 200
      expect owed_to(ann) == (0, 100)
    }

    expect ann.keeper.put("/stalls/1/changes/2027-03-02", `{"cups":10}`).status() == 204
    expect send_today().int_at("left_in_stock") == 20
    _ = scenes.count_cups(march(2), ann, sound: 110, broken: 0)
    expect office().delete("/rounds/2027-03-02").text_at("code") == "already_counted"
  })
}

test "a round can't be recalled once a raised count has cancelled its shortage" {
  with_server(() => {
    ann = scenes.stall_paying(1)
    for (day, sent, sound) in [(1, 100, 10), (2, 190, 190)] {
      _ = fire(sent)
      expect send_today().int_at("sent") == sent
      _ = scenes.count_cups(march(day), ann, sound, broken: 0)
      pass_days(1)
    }

    expect send_today().int_at("sent") == 0
    _ = scenes.count_cups(march(1), ann, sound: 100, broken: 0)
    expect owed_to(ann) == (0, 10)

    refused = recall_today()
    expect refused.status() == 409 and refused.text_at("code") == "already_made_up"
    expect owed_to(ann) == (0, 10)
  })
}

test "cups that a stocktake found in the yard aren't added again when their round is recalled" {
  with_server(() => {
    ann = add_daily_stall("ann", 100, storage: 300)
    _ = fire(100)
    _ = send_today()
    take_stock(100)
    expect stock_after_recall() == 100

    _ = ann.keeper.put("/stalls/1/changes/2027-03-01", `{"cups":200}`)
    expect send_today().int_at("sent") == 100 and owed_to(ann) == (0, 100)
    expect stock_after_recall() == 100 and owed_to(ann) == (0, 0)
  })
}

test "a recall ignores a stocktake from before its round, but not a later one that found no change" {
  with_server(() => {
    _ = add_daily_stall("ann", 100, storage: 300)
    take_stock(150)
    _ = send_today()
    _ = fire(40)
    expect stock_after_recall() == 190

    expect send_today().int_at("left_in_stock") == 90
    take_stock(90)
    expect stock_after_recall() == 90
  })
}

test "a recall says whether its cups went back in the stock" {
  with_server(() => {
    _ = add_daily_stall("ann", 100, storage: 300)
    _ = fire(100)
    _ = send_today()
    first = recall_today()
    expect first.status() == 200 and first.body == `{"cups":100,"restocked":true}`
    expect in_stock() == 100

    _ = send_today()
    take_stock(0)
    second = recall_today()
    expect second.status() == 200 and second.body == `{"cups":100,"restocked":false}`
    expect in_stock() == 0 and recall_today().status() == 404
  })
}
