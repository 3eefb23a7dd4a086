import keys
import tasks
import server/scenarios
import ./scenes {
  TestStall, add_account, add_daily_stall, ann_after_leaving, bill, count_cups, fire,
  free_and_credited, given_up_by, march, office, owed_to, pass_days, send_today, set_price,
  stock_after_recall, with_server,
}

with scenarios, keys.Keys, keys.KeyChecks = scenes.fake_keys()

fn chargeable_and_given_up(stall: TestStall) -> (Int, Int) {
  (owed_to(stall).1, given_up_by(stall))
}

// ## Declines

test "a stall declines chargeable cups, and isn't sent them" {
  with_server(() => {
    ann = add_daily_stall("ann", 100, storage: 300)
    _ = fire(20)
    _ = send_today()
    _ = count_cups(march(1), ann, sound: 20, broken: 0)
    refused = scenes.decline(ann, 81)
    expect refused.status() == 409 and refused.text_at("code") == "more_than_owed"
    expect scenes.decline(ann, 1_000_000_000_000).status() == 409
    for cups in ["0", "-1", "1.5", "1000000000001", "null"] {
      expect ann.keeper.post("/stalls/1/declines", "\{\"cups\":{cups}}").status() == 400
    }

    for (other, status) in [
      (add_account("bea", "bookkeeper"), 403),
      (add_account("cal", "carrier"), 403),
      (scenes.add_stall("bo").keeper, 404),
    ] {
      expect other.post("/stalls/1/declines", `{"cups":1}`).status() == status
    }

    expect office().post("/stalls/9/declines", `{"cups":1}`).status() == 404
    expect chargeable_and_given_up(ann) == (80, 0)
    expect scenes.decline(ann, 50).status() == 204
    expect chargeable_and_given_up(ann) == (30, 50)

    pass_days(1)
    _ = fire(1000)
    expect send_today().int_at("sent") == 130

    // Those 30 are on the way.
    expect scenes.decline(ann, 1).text_at("code") == "more_than_owed"
  })
}

test "a mistyped order's round can be recalled after its shortage was declined" {
  with_server(() => {
    ann = add_daily_stall("ann", 100, storage: 300)
    _ = ann.keeper.put("/stalls/1/changes/2027-03-01", `{"cups":100100}`)
    _ = fire(900)
    _ = send_today()
    expect scenes.decline(ann, 99_200).status() == 204
    expect stock_after_recall() == 900 and chargeable_and_given_up(ann) == (0, 0)
  })
}

test "a raised count cancels the chargeable cups, and then those that were given up" {
  with_server(() => {
    ann = add_daily_stall("ann", 100, storage: 300)
    _ = fire(100)
    _ = send_today()
    _ = count_cups(march(1), ann, sound: 10, broken: 0)
    _ = scenes.decline(ann, 60)
    expect chargeable_and_given_up(ann) == (30, 60)
    expect count_cups(march(1), ann, sound: 80, broken: 0).status() == 204
    expect chargeable_and_given_up(ann) == (0, 20)
    expect count_cups(march(1), ann, sound: 100, broken: 0).status() == 204
    expect chargeable_and_given_up(ann) == (0, 0)
    pass_days(7)
    expect bill(march(1)).int_at("cups") == 100
  })
}

test "a raised count is refused once the given-up cups run out too" {
  with_server(() => {
    ann = add_daily_stall("ann", 100, storage: 300)
    _ = fire(1000)
    _ = send_today()
    _ = count_cups(march(1), ann, sound: 10, broken: 0)
    _ = scenes.decline(ann, 60)
    pass_days(1)
    expect send_today().int_at("sent") == 130
    expect count_cups(march(1), ann, sound: 71, broken: 0).text_at("code") == "already_made_up"
    expect chargeable_and_given_up(ann) == (0, 60)
    expect count_cups(march(1), ann, sound: 70, broken: 0).status() == 204
    expect chargeable_and_given_up(ann) == (0, 0)
  })
}

test "the office declines for a paused stall, but never its free cups" {
  with_server(() => {
    ann = add_daily_stall("ann", 100)
    _ = fire(95)
    _ = send_today()
    _ = count_cups(march(1), ann, sound: 95, broken: 0)
    _ = ann.keeper.put("/stalls/1/pauses/2027-03-02", `{}`)
    pass_days(7)
    _ = bill(march(1))
    _ = count_cups(march(1), ann, sound: 85, broken: 10)
    expect office().post("/stalls/1/declines", `{"cups":6}`).text_at("code") == "more_than_owed"
    expect office().post("/stalls/1/declines", `{"cups":5}`).status() == 204
    expect owed_to(ann) == (10, 0) and given_up_by(ann) == 5
  })
}

// ## Carry-over limits

test "each round gives up the cups above the limit, and its recall doesn't bring them back" {
  with_server(() => {
    ann = add_daily_stall("ann", 200, storage: 600)
    _ = ann.keeper.put("/stalls/1/carry-over", `{"cups":50}`)
    for (day, owed) in [(1, (120, 0)), (2, (170, 70)), (3, (170, 190))] {
      _ = fire(80)
      _ = send_today()
      _ = count_cups(march(day), ann, sound: 80, broken: 0)
      expect chargeable_and_given_up(ann) == owed
      pass_days(1)
    }

    _ = fire(1000)
    expect send_today().int_at("sent") == 250 and chargeable_and_given_up(ann) == (0, 310)
    expect stock_after_recall() == 1000 and chargeable_and_given_up(ann) == (50, 310)
  })
}

test "a limit moves nothing until a round in which the stall has an order" {
  with_server(() => {
    ann = add_daily_stall("ann", 100)
    _ = send_today()
    _ = ann.keeper.put("/stalls/1/carry-over", `{"cups":0}`)
    _ = ann.keeper.put("/stalls/1/changes/2027-03-02", `{"cups":0}`)
    pass_days(1)
    _ = send_today()
    expect chargeable_and_given_up(ann) == (100, 0)

    // This round has no cups either, so its own shortage is just what was given up.
    pass_days(1)
    _ = send_today()
    expect chargeable_and_given_up(ann) == (100, 100)
    _ = ann.keeper.delete("/stalls/1/carry-over")
    pass_days(1)
    _ = send_today()
    expect chargeable_and_given_up(ann) == (200, 100)
  })
}

// ## Credits

test "free cups are credited at their billed prices, latest first" {
  with_server(() => {
    (ann, bea) = (ann_after_leaving(), add_account("bea", "bookkeeper"))
    expect ann.keeper.post("/stalls/1/credits", `{"cups":1}`).status() == 403
    expect bea.post("/stalls/9/credits", `{"cups":1}`).status() == 404
    for cups in [0, -1, 1_000_000_000_001] { expect scenes.credit(ann, cups).status() == 400 }
    expect scenes.credit(ann, 1_000_000_000_000).status() == 409
    refused = bea.post("/stalls/1/credits", `{"cups":17}`)
    expect refused.status() == 409 and refused.text_at("code") == "more_than_owed"
    expect free_and_credited(ann) == (16, 0)

    credited = bea.post("/stalls/1/credits", `{"cups":9}`)
    expect credited.status() == 201 and credited.body == `{"cups":9,"amount":8.40}`
    expect free_and_credited(ann) == (7, 9)
    expect scenes.credit(ann, 7).body == `{"cups":7,"amount":5.60}`
    expect free_and_credited(ann) == (0, 16)
  })
}

test "a count can't find cups that have been credited" {
  with_server(() => {
    ann = ann_after_leaving()
    _ = scenes.credit(ann, 9)
    refused = count_cups(march(2), ann, sound: 95, broken: 5)
    expect refused.status() == 409 and refused.text_at("code") == "already_credited"
    expect count_cups(march(1), ann, sound: 98, broken: 2).text_at("code") == "already_credited"
    expect count_cups(march(1), ann, sound: 98, broken: 3).text_at("code") == "more_than_sent"
    expect free_and_credited(ann) == (7, 9)
    expect count_cups(march(1), ann, sound: 97, broken: 3).status() == 204
    expect free_and_credited(ann) == (0, 9)
  })
}

test "cups that were replaced leave a delivery its room, and can't be credited too" {
  with_server(() => {
    ann = ann_after_leaving()
    _ = ann.keeper.delete("/stalls/1/pauses/2027-03-03")
    _ = ann.keeper.put("/stalls/1/storage", `{"storage":110}`)
    _ = fire(1000)
    _ = send_today()
    _ = count_cups(march(8), ann, sound: 110, broken: 0)
    expect scenes.credit(ann, 7).text_at("code") == "more_than_owed"
    expect scenes.credit(ann, 6).body == `{"cups":6,"amount":6.00}`
    expect count_cups(march(1), ann, sound: 91, broken: 9).text_at("code") == "already_made_up"
  })
}

// ## Credits on bills

test "a credit goes on the next bill, even with no delivery, and on no other" {
  with_server(() => {
    ann = ann_after_leaving()
    first_bill = ann.keeper.get("/bills/1")
    _ = scenes.credit(ann, 9)
    _ = count_cups(march(1), ann, sound: 97, broken: 3)
    pass_days(7)
    expect bill(march(8)).body
      == `{"week":"2027-03-08","bills":1,"cups":0,"amount":-8.40,"awaiting_count":0,"unbilled_weeks":[]}`

    shown = ann.keeper.get("/bills/2")
    expect shown.json_at("bill")
      == `{"id":2,"week":"2027-03-08","stall_id":1,"stall":"ann","cups":0,"credit":8.40,"amount":-8.40}`
    expect shown.json_at("lines") == "[]" and shown.int_at("credits.size") == 2
    expect shown.json_at("credits.0") == `{"date":"2027-03-01","cups":3,"price":0.80,"amount":2.40}`
    expect shown.json_at("credits.1") == `{"date":"2027-03-02","cups":6,"price":1.00,"amount":6.00}`
    expect ann.keeper.get("/bills/1").body == first_bill.body
    expect first_bill.json_at("bill.amount") == "180.00"
    expect first_bill.json_at("bill.credit") == "0.00"

    pass_days(7)
    expect bill(march(15)).int_at("bills") == 0
  })
}

test "free cups outlast a limit of 0, and what doesn't fit is credited off the week's bill" {
  with_server(() => {
    ann = add_daily_stall("ann", 100, storage: 104)
    _ = set_price(ann, 1.00)
    _ = ann.keeper.put("/stalls/1/carry-over", `{"cups":0}`)
    _ = fire(1000)
    _ = send_today()
    _ = count_cups(march(1), ann, sound: 100, broken: 0)
    pass_days(7)
    _ = bill(march(1))
    _ = count_cups(march(1), ann, sound: 90, broken: 10)
    expect send_today().int_at("sent") == 104
    expect ann.keeper.get("/owed").json_at("items.0")
      == `{"stall_id":1,"stall":"ann","free":6,"chargeable":0,"on_the_way":4,"given_up":0,"credited":0}`
    expect scenes.credit(ann, 7).text_at("code") == "more_than_owed"
    expect scenes.credit(ann, 6).status() == 201
    _ = count_cups(march(8), ann, sound: 104, broken: 0)

    pass_days(1)
    expect send_today().int_at("sent") == 100
    _ = count_cups(march(9), ann, sound: 100, broken: 0)
    pass_days(6)
    expect bill(march(8)).json_at("amount") == "194.00"
    expect ann.keeper.get("/bills/2").json_at("bill")
      == `{"id":2,"week":"2027-03-08","stall_id":1,"stall":"ann","cups":200,"credit":6.00,"amount":194.00}`
  })
}

test "an earlier week's bill takes the credits, with one line for each delivery" {
  with_server(() => {
    ann = ann_after_leaving()
    for cups in [2, 3, 2] { _ = scenes.credit(ann, cups) }
    expect bill("2027-02-15").json_at("amount") == "-6.80"
    expect ann.keeper.get("/bills/2").json_at("credits.1")
      == `{"date":"2027-03-02","cups":6,"price":1.00,"amount":6.00}`

    // A later credit against the same delivery goes on a later bill.
    _ = scenes.credit(ann, 2)
    pass_days(7)
    _ = bill(march(8))
    expect ann.keeper.get("/bills/3").json_at("credits")
      == `[{"date":"2027-03-01","cups":2,"price":0.80,"amount":1.60}]`
  })
}

test "a credit of cups that cost nothing still gets its bill" {
  with_server(() => {
    ann = add_daily_stall("ann", 100)
    _ = set_price(ann, 0)
    _ = fire(100)
    _ = send_today()
    _ = count_cups(march(1), ann, sound: 100, broken: 0)
    pass_days(14)
    _ = bill(march(1))
    _ = count_cups(march(1), ann, sound: 90, broken: 10)
    expect scenes.credit(ann, 10).body == `{"cups":10,"amount":0.00}`
    expect bill(march(8)).int_at("bills") == 1
      and ann.keeper.get("/bills/2").int_at("credits.0.cups") == 10
  })
}

test "a carrier's list of deliveries shows no credit" {
  with_server(() => {
    (ann, cal) = (ann_after_leaving(), add_account("cal", "carrier"))
    listed = cal.get("/deliveries").body
    _ = scenes.credit(ann, 9)
    pass_days(7)
    _ = bill(march(8))
    expect cal.get("/deliveries").body == listed
  })
}

test "two credits, a raised count and a billing race, and no cup is credited or billed twice" (
  delays: [scenes.Delay; 4],
) {
  with_server(() => {
    ann = ann_after_leaving()
    pass_days(7)
    statuses = simulate(only: [], () => tasks.map_index(4, i => {
      scenes.start_after(delays[i])
      match i {
        0 | 1 => scenes.credit(ann, 9).status()
        2 => count_cups(march(2), ann, sound: 100, broken: 0).status()
        else => bill(march(8)).status()
      }
    }))

    expect statuses[..2].sorted() == [201, 409] and statuses[3] == 201
    pass_days(7)
    _ = bill(march(15))
    bills = ann.keeper.get("/bills")
    expect bills.int_at("items.size") == 2

    // If the count came first, all 9 are credited against the first delivery.
    outcome = (statuses[2], bills.json_at("items.1.credit"), free_and_credited(ann))
    expect outcome == (204, "7.20", (1, 9)) or outcome == (409, "8.40", (7, 9))
  })
}
