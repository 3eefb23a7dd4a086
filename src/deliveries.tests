import keys
import tasks
import server/scenarios { Reply, TestClient }
import ./scenes {
  TestStall, add_account, add_daily_stall, bill, count_cups, fire, march, office, owed_to,
  pass_days, send_today, with_server,
}

with scenarios, keys.Keys, keys.KeyChecks = scenes.fake_keys()

test "broken and missing cups are added to the next round" {
  with_server(() => {
    (ann, cal) = (add_daily_stall("ann", 100), add_account("cal", "carrier"))
    _ = fire(1000)
    _ = send_today()
    expect cal.get("/deliveries?awaits_count=true").int_at("items.0.sent") == 100
    expect count_cups(march(1), ann, sound: 90, broken: 6, by: cal).status() == 204
    expect cal.get("/deliveries?awaits_count=true").json_at("items") == "[]"
    expect owed_to(ann) == (0, 10)

    pass_days(1)
    _ = send_today()
    listed = ann.keeper.get("/deliveries")
    expect listed.int_at("items.0.broken") == 6 and listed.int_at("items.0.counted_by") == 3
    expect listed.int_at("items.1.chargeable_makeup") == 10 and listed.int_at("items.1.sent") == 110
  })
}

test "shortages wait through a pause, and then go by what the stall can now store" {
  with_server(() => {
    ann = add_daily_stall("ann", 100)
    _ = fire(1000)
    _ = send_today()
    _ = count_cups(march(1), ann, sound: 60, broken: 40)
    _ = ann.keeper.put("/stalls/1/pauses/2027-03-02", `{"last_day":"2027-03-02"}`)
    _ = ann.keeper.put("/stalls/1/storage", `{"storage":115}`)
    pass_days(1)
    expect send_today().int_at("stalls") == 0
    pass_days(1)
    expect send_today().int_at("sent") == 115
    expect owed_to(ann) == (0, 25)
  })
}

test "a count can be put right until its shortage has been made up" {
  with_server(() => {
    ann = add_daily_stall("ann", 100)
    _ = fire(1000)
    _ = send_today()
    expect count_cups(march(1), ann, sound: 100, broken: 1).text_at("code") == "more_than_sent"
    expect count_cups(march(2), ann, sound: 1, broken: 1).status() == 404
    expect count_cups(march(1), ann, sound: 9, broken: 5).status() == 204
    expect count_cups(march(1), ann, sound: 95, broken: 5).status() == 204
    expect owed_to(ann) == (0, 5)

    pass_days(1)
    _ = send_today()
    expect count_cups(march(1), ann, sound: 96, broken: 4).text_at("code") == "already_made_up"
    expect count_cups(march(1), ann, sound: 94, broken: 6).status() == 204
    expect owed_to(ann) == (0, 1)
  })
}

test "counts that arrive together, twice over and during a round are each owed once" {
  with_server(() => {
    ann = add_daily_stall("ann", 100)
    _ = fire(1000)
    for _ in 0..2 {
      _ = send_today()
      pass_days(1)
    }

    statuses = tasks.map_index(5, i => {
      if i == 2 {
        send_today().status()
      } else {
        count_cups(march(1 + i % 2), ann, sound: 93, broken: 7).status()
      }
    })

    expect statuses == [204, 204, 201, 204, 204]
    made_up =
      office().get("/deliveries?date=2027-03-03&stall_id=1").int_at("items.0.chargeable_makeup")
    expect owed_to(ann) == (0, 14 - made_up)
  })
}

// Sends Ann 100 cups on Monday 8 March, and returns her and a carrier.
fn send_on_8_march() -> (TestStall, TestClient) {
  (ann, cal) = (add_daily_stall("ann", 100), add_account("cal", "carrier"))
  pass_days(7)
  _ = fire(100)
  _ = send_today()
  (ann, cal)
}

fn is_closed(reply: Reply) -> Bool {
  reply.status() == 409 and reply.text_at("code") == "count_closed"
}

test "after its 14th day, only the office can count a billed delivery" {
  with_server(() => {
    (ann, cal) = send_on_8_march()
    _ = count_cups(march(8), ann, sound: 100, broken: 0, by: cal)
    pass_days(7)
    _ = bill(march(8))
    pass_days(7)
    expect count_cups(march(8), ann, sound: 95, broken: 5, by: cal).status() == 204
      and owed_to(ann) == (5, 0)

    pass_days(1)
    listed = cal.get("/deliveries").body
    for (sound, broken) in [(0, 100), (95, 5), (100, 0), (100, 100)] {
      expect is_closed(count_cups(march(8), ann, sound, broken, by: cal))
    }

    expect count_cups(march(8), ann, sound: -1, broken: 0, by: cal).status() == 400
    expect count_cups(march(7), ann, sound: 0, broken: 0, by: cal).status() == 404
    expect owed_to(ann) == (5, 0) and cal.get("/deliveries").body == listed

    expect count_cups(march(8), ann, sound: 90, broken: 10).status() == 204
      and owed_to(ann) == (10, 0)
    pass_days(365)
    dev = add_account("dev", "office")
    expect count_cups(march(8), ann, sound: 100, broken: 1, by: dev).text_at("code")
      == "more_than_sent"
    expect count_cups(march(8), ann, sound: 80, broken: 20, by: dev).status() == 204
      and owed_to(ann) == (20, 0)
  })
}

test "a carrier can count an old delivery until it's on a bill" {
  with_server(() => {
    (ann, cal) = send_on_8_march()
    pass_days(7)
    expect bill(march(8)).int_at("awaiting_count") == 1
    pass_days(46)
    expect count_cups(march(8), ann, sound: 90, broken: 10, by: cal).status() == 204
    expect count_cups(march(8), ann, sound: 92, broken: 8, by: cal).status() == 204
      and owed_to(ann) == (0, 8)

    pass_days(3)
    expect "{scenes.today()}" == "2027-05-03"
    expect bill("2027-04-26").int_at("cups") == 92
    expect is_closed(count_cups(march(8), ann, sound: 92, broken: 8, by: cal))
  })
}

test "a bill for no cups closes a count too, at the cooperative's own midnight" {
  scenes.with_server_in("Asia/Kolkata", () => {
    (ann, cal) = send_on_8_march()
    _ = count_cups(march(8), ann, sound: 0, broken: 100, by: cal)
    pass_days(14)
    expect bill(march(8)).int_at("cups") == 0

    // It's now just after 14:30 there, on 22 March.
    scenarios.move_clock(9h + 25m)
    expect count_cups(march(8), ann, sound: 0, broken: 99, by: cal).status() == 204
    scenarios.move_clock(5m)
    expect is_closed(count_cups(march(8), ann, sound: 0, broken: 98, by: cal))
  })
}

test "a carrier's count of an old delivery either makes its bill or is refused" (
  delays: [scenes.Delay; 2],
) {
  with_server(() => {
    (ann, cal) = send_on_8_march()
    _ = count_cups(march(8), ann, sound: 100, broken: 0, by: cal)
    pass_days(15)
    replies = simulate(only: [], () => tasks.map_index(2, i => {
      scenes.start_after(delays[i])
      if i == 0 {
        bill(march(8))
      } else {
        count_cups(march(8), ann, sound: 0, broken: 100, by: cal)
      }
    }))

    outcome = (replies[1].status(), replies[0].int_at("cups"), owed_to(ann))
    expect outcome == (204, 0, (0, 100)) or outcome == (409, 100, (0, 0))
  })
}
