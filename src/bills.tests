import keys
import random
import tasks
import server/db { Schema }
import server/scenarios
import server/test_db
import ./database
import ./main
import ./model { Model }
import ./scenes {
  TestStall, add_account, add_daily_stall, bill, count_cups, fire, go_to_march, march, office,
  owed_to, pass_days, send_today, stall_paying, with_server,
}
import ./trade

with scenarios, keys.Keys, keys.KeyChecks = scenes.fake_keys()

// Ann orders 100 cups a day, at 1.50 each, and the first Monday's are on their way.
fn ann_on_monday() -> TestStall {
  ann = add_daily_stall("ann", 100)
  _ = fire(10_000)
  _ = send_today()
  ann
}

test "a week's bill has the sound cups, at the price of the day that they were sent" {
  with_server(() => {
    (ann, bea) = (ann_on_monday(), add_account("bea", "bookkeeper"))
    _ = count_cups(march(1), ann, sound: 90, broken: 10)
    _ = scenes.set_price(ann, 2)
    pass_days(6)
    _ = send_today()
    _ = count_cups(march(7), ann, sound: 110, broken: 0)
    expect bill(march(1)).text_at("code") == "week_not_over"
    pass_days(1)
    _ = send_today()
    _ = count_cups(march(8), ann, sound: 100, broken: 0)

    expect bill(march(2)).status() == 400
    expect bill(march(1), by: bea).body
      == `{"week":"2027-03-01","bills":1,"cups":200,"amount":355.00,"awaiting_count":0,"unbilled_weeks":[]}`
    expect bea.get("/bills?week=2027-03-01&stall_id=1").json_at("items")
      == `[{"id":1,"week":"2027-03-01","stall_id":1,"stall":"ann","cups":200,"credit":0.00,"amount":355.00}]`
    shown = ann.keeper.get("/bills/1")
    expect shown.json_at("lines.0")
      == `{"date":"2027-03-01","cups":90,"price":1.50,"amount":135.00}`
    expect shown.json_at("lines.1")
      == `{"date":"2027-03-07","cups":110,"price":2.00,"amount":220.00}`
  })
}

test "billed cups that turn out broken are replaced free, even if the replacements break" {
  with_server(() => {
    ann = ann_on_monday()
    _ = count_cups(march(1), ann, sound: 100, broken: 0)
    pass_days(7)
    _ = bill(march(1))
    first_bill = ann.keeper.get("/bills/1").body
    expect count_cups(march(1), ann, sound: 88, broken: 12).status() == 204
    expect owed_to(ann) == (12, 0)

    expect send_today().int_at("sent") == 112
    _ = count_cups(march(8), ann, sound: 5, broken: 107)
    expect owed_to(ann) == (7, 100)
    pass_days(1)
    expect send_today().int_at("sent") == 207
    _ = count_cups(march(9), ann, sound: 207, broken: 0)

    // Three days' orders have now been billed, and 300 sound cups have arrived.
    pass_days(6)
    expect bill(march(8)).int_at("cups") == 200 and owed_to(ann) == (0, 0)
    expect ann.keeper.get("/bills/1").body == first_bill
  })
}

test "a delivery that's counted late goes on the next bill, and a skipped week keeps its own" {
  with_server(() => {
    ann = ann_on_monday()
    pass_days(7)
    expect bill(march(1)).body
      == `{"week":"2027-03-01","bills":0,"cups":0,"amount":0.00,"awaiting_count":1,"unbilled_weeks":[]}`
    _ = send_today()
    _ = count_cups(march(1), ann, sound: 99, broken: 1)
    _ = count_cups(march(8), ann, sound: 98, broken: 2)
    pass_days(14)
    expect bill(march(15)).int_at("cups") == 99
    expect bill(march(8)).int_at("cups") == 98
    expect count_cups(march(8), ann, sound: 99, broken: 1).text_at("code") == "more_than_billed"
  })
}

test "the reply lists the earlier weeks that sent cups and haven't been billed" {
  with_server(() => {
    ann = stall_paying(1)
    for (day, cups, days_to_next) in [
      (1, 100, 1),
      (2, 100, 1),
      (3, 100, 5),
      (8, 0, 7),
      (15, 200, 7),
      (22, 100, 7),
    ] {
      _ = fire(cups)
      expect send_today().int_at("sent") == cups
      if cups > 0 { _ = count_cups(march(day), ann, sound: cups, broken: 0) }
      pass_days(days_to_next)
    }

    for (monday, amount, unbilled) in [
      (22, "100.00", `["2027-03-01","2027-03-15"]`),
      (1, "300.00", "[]"),
      (15, "200.00", "[]"),
    ] {
      billed = bill(march(monday))
      expect billed.json_at("amount") == amount and billed.json_at("unbilled_weeks") == unbilled
    }
  })
}

test "three weeks that are counted together go on one bill for each stall" {
  with_server(() => {
    stalls = [stall_paying(1), stall_paying(0.50, "bo")]
    for day in 1..=21 {
      if day is 8 | 15 {
        billed = bill(march(day - 7))
        expect billed.int_at("bills") == 0 and billed.int_at("awaiting_count") == 2 * (day - 1)
        expect billed.json_at("unbilled_weeks") == "[]"
      }

      _ = fire(200)
      _ = send_today()
      pass_days(1)
    }

    for day in 1..=21 {
      for stall in stalls { _ = count_cups(march(day), stall, sound: 100, broken: 0) }
    }

    expect bill(march(15)).body
      == `{"week":"2027-03-15","bills":2,"cups":4200,"amount":3150.00,"awaiting_count":0,"unbilled_weeks":[]}`
    for id in [1, 2] {
      expect office().get("/bills/{id}").int_at("lines.size") == 21
    }
  })
}

test "one billing has a late count, a credit, a missing count and a skipped week" {
  with_server(() => {
    ann = stall_paying(1)
    for day in [1, 2, 3, 8, 15] {
      go_to_march(day)
      _ = fire(100)
      expect send_today().int_at("sent") == 100
      if day is 1 | 8 | 15 { _ = count_cups(march(day), ann, sound: 100, broken: 0) }
      if day == 8 { expect bill(march(1)).json_at("amount") == "100.00" }
    }

    _ = count_cups(march(2), ann, sound: 100, broken: 0)
    _ = count_cups(march(1), ann, sound: 90, broken: 10)
    _ = scenes.credit(ann, 10)
    go_to_march(22)
    expect bill(march(15)).body
      == `{"week":"2027-03-15","bills":1,"cups":200,"amount":190.00,"awaiting_count":1,"unbilled_weeks":["2027-03-08"]}`

    shown = ann.keeper.get("/bills/2")
    expect shown.int_at("lines.size") == 2
    expect shown.text_at("lines.0.date") == "2027-03-02"
    expect shown.text_at("lines.1.date") == "2027-03-15"
    expect shown.json_at("credits")
      == `[{"date":"2027-03-01","cups":10,"price":1.00,"amount":10.00}]`
  })
}

// Plays a scene on a server with these limits, so that a few deliveries can stand for millions.
fn with_limits(limits: Limits, scene: fn()) {
  test_db.run(() => {
    main.serve(limits) catch _ { return 1 }
    0
  }, database.Migrations.steps, scene)
}

test "a backlog that's over the limit is billed oldest first, until each delivery is on one bill" (
  seed: u64,
) {
  set_time_limit(5m)
  var rng = random.new(seed)
  limits = Limits { max_late: 2 + rng.below(5), per_read: 1 + rng.below(8) }
  with_limits(limits, () => {
    var model = Model { max_late: limits.max_late }
    callers = trade.add_callers()
    for stall in 0..3 {
      trade.check_step(callers, model.apply(trade.any_pattern(edit rng, stall)))
    }

    trade.check_step(callers, model.apply(:fire(1000)))
    for day in [0, 6, 7, 13, 14, 20, 21] {
      pass_days(day - model.today)
      model.today = day
      if day < 21 { trade.check_step(callers, model.apply(:send(none))) }
    }

    // Two of the weeks are billed before any count, and then the counts come in bursts.
    var weeks: List<Int> = [0, 7, 14]
    rng.shuffle(edit weeks)
    for monday in weeks[..2] { trade.check_step(callers, model.apply(:bill(monday))) }
    for monday in [weeks[2]] + List.filled_by(12, i => 21 + 7 * i) {
      for each in model.deliveries.filter(each => each.sound is none) {
        if monday < 28 and rng.below(4) == 0 { continue }
        trade.check_step(
          callers,
          model.apply(:count(each.stall, each.day, each.sent(), 0, :carrier)),
        )
      }

      trade.check_step(callers, model.apply(:bill(monday)))
      if model.deliveries.all(each => each.billed is not none) { break }
      pass_days(7)
      model.today += 7
    }

    trade.check_pages(callers, model, viewer: none)
    expect test_db.rows("select coalesce(sum(cups), 0) from bill")
      == test_db.rows("select sum(cups) from round")
  })
}

test "two bookkeepers bill a week once, and breakage reported meanwhile is unbilled or free" (
  delays: [scenes.Delay; 3],
) {
  with_server(() => {
    ann = ann_on_monday()
    _ = count_cups(march(1), ann, sound: 100, broken: 0)
    pass_days(7)
    statuses = simulate(only: [], () => tasks.map_index(3, i => {
      scenes.start_after(delays[i])
      if i == 1 {
        count_cups(march(1), ann, sound: 90, broken: 10).status()
      } else {
        bill(march(1)).status()
      }
    }))

    expect statuses.sorted() == [201, 204, 409]
    bills = office().get("/bills")
    expect bills.int_at("items.size") == 1
    outcome = (bills.int_at("items.0.cups"), owed_to(ann))
    expect outcome == (100, (10, 0)) or outcome == (90, (0, 10))
  })
}

// Each of 500 stalls had 100 sound cups last Monday.
const many_stalls: Sql = """
  insert into stall (name, price, storage) select 'stall', 1, 100 from generate_series(1, 500);
  with fired as (insert into firing (date, cups) values ('2027-02-22', 50000)),
    sent as (insert into round values ('2027-02-22', 50000))
  insert into delivery
    (date, stall_id, price, storage, ordered, share, free_makeup, chargeable_makeup, sound, broken)
  select '2027-02-22', id, 1, 100, 100, 100, 0, 0, 100, 0 from stall
  """

// A scene's database is as slow to answer as one that's far away, so a few stalls stand for many.
test "the bills are made while a carrier goes on counting" {
  set_time_limit(5m)
  test_db.run(main.main, database.Migrations.steps, inserts: [many_stalls], () => {
    _ = tasks.map_index(2, i => if i == 0 {
      expect bill("2027-02-22").body
        == `{"week":"2027-02-22","bills":500,"cups":50000,"amount":50000.00,"awaiting_count":0,"unbilled_weeks":[]}`
    } else {
      for _ in 0..300 {
        if office().get("/bills?limit=1").int_at("items.size") > 0 { break }
        counted = office().put("/deliveries/2027-02-22/500/count", `{"sound":100,"broken":0}`)
        expect counted.status() == 204
        _ = tasks.sleep(1s)
      }
    })
  })
}
