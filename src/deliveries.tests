import keys
import tasks
import server/scenarios
import ./scenes {
  add_account, add_daily_stall, count_cups, fire, office, owed_to, pass_days, send_today,
  with_server,
}

with scenarios, keys.Keys, keys.KeyChecks = scenes.fake_keys()

test "broken and missing cups are added to the next round" {
  with_server(() => {
    (ann, cal) = (add_daily_stall("ann", 100), add_account("cal", "carrier"))
    _ = fire(1000)
    _ = send_today()
    expect cal.get("/deliveries?awaits_count=true").int_at("items.0.sent") == 100
    expect cal.put("/deliveries/2027-03-01/1/count", `{"sound":90,"broken":6}`).status() == 204
    expect cal.get("/deliveries?awaits_count=true").json_at("items") == "[]"
    expect owed_to(ann) == (0, 10)

    pass_days(1)
    _ = send_today()
    listed = ann.keeper.get("/deliveries")
    expect listed.int_at("items.0.broken") == 6 and listed.int_at("items.0.counted_by") == 3
    expect listed.int_at("items.1.chargeable_makeup") == 10 and listed.int_at("items.1.sent") == 110
  })
}

test "shortages wait through a pause, and then go by what the stall can now store" {
  with_server(() => {
    ann = add_daily_stall("ann", 100)
    _ = fire(1000)
    _ = send_today()
    _ = count_cups(1, ann, sound: 60, broken: 40)
    _ = ann.keeper.put("/stalls/1/pauses/2027-03-02", `{"last_day":"2027-03-02"}`)
    _ = ann.keeper.put("/stalls/1/storage", `{"storage":115}`)
    pass_days(1)
    expect send_today().int_at("stalls") == 0
    pass_days(1)
    expect send_today().int_at("sent") == 115
    expect owed_to(ann) == (0, 25)
  })
}

test "a count can be put right until its shortage has been made up" {
  with_server(() => {
    ann = add_daily_stall("ann", 100)
    _ = fire(1000)
    _ = send_today()
    expect count_cups(1, ann, sound: 100, broken: 1).text_at("code") == "more_than_sent"
    expect count_cups(2, ann, sound: 1, broken: 1).status() == 404
    expect count_cups(1, ann, sound: 9, broken: 5).status() == 204
    expect count_cups(1, ann, sound: 95, broken: 5).status() == 204
    expect owed_to(ann) == (0, 5)

    pass_days(1)
    _ = send_today()
    expect count_cups(1, ann, sound: 96, broken: 4).text_at("code") == "already_made_up"
    expect count_cups(1, ann, sound: 94, broken: 6).status() == 204
    expect owed_to(ann) == (0, 1)
  })
}

test "counts that arrive together, twice over and during a round are each owed once" {
  with_server(() => {
    ann = add_daily_stall("ann", 100)
    _ = fire(1000)
    for _ in 0..2 {
      _ = send_today()
      pass_days(1)
    }

    statuses = tasks.map_index(5, i => {
      if i == 2 {
        send_today().status()
      } else {
        count_cups(1 + i % 2, ann, sound: 93, broken: 7).status()
      }
    })

    expect statuses == [204, 204, 201, 204, 204]
    made_up =
      office().get("/deliveries?date=2027-03-03&stall_id=1").int_at("items.0.chargeable_makeup")
    expect owed_to(ann) == (0, 14 - made_up)
  })
}
