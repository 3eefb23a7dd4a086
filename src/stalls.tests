import keys
import tasks
import server/scenarios
import ./scenes {
  TestStall, add_account, add_stall, bill, count_cups, fire, go_to_march, march, office, send_today,
  stall_paying, with_server,
}

with scenarios, keys.Keys, keys.KeyChecks = scenes.fake_keys()

test "the office adds a stall, at an exact price" {
  with_server(() => {
    added = office().post("/stalls", `{"name":"Ann's","price":0.85,"storage":300}`)
    expect added.status() == 201
    expect added.body == `{"id":1,"name":"Ann's","price":0.85,"storage":300}`
    for body in [
      `{"name":"a","price":0.855,"storage":300}`,
      `{"name":"a","price":-1,"storage":300}`,
      `{"name":"a","price":1,"storage":-1}`,
      `{"name":"","price":1,"storage":300}`,
    ] {
      expect office().post("/stalls", body).status() == 400
    }
  })
}

test "a stall says what it can store, and only the office sets its price" {
  with_server(() => {
    ann = add_stall("ann").keeper
    expect ann.put("/stalls/1/storage", `{"storage":120}`).status() == 204
    expect ann.put("/stalls/1/price", `{"price":0}`).status() == 403
    expect office().put("/stalls/1/price", `{"price":2.25}`).status() == 204
    expect ann.get("/stalls/1").body == `{"id":1,"name":"ann","price":2.25,"storage":120}`
  })
}

test "a stall sees and changes only itself" {
  with_server(() => {
    (ann, bo) = (add_stall("ann"), add_stall("bo"))
    expect bo.keeper.get("/stalls/{ann.id}").status() == 404
    expect bo.keeper.put("/stalls/{ann.id}/storage", `{"storage":1}`).status() == 404
    expect bo.keeper.get("/stalls").int_at("items.size") == 1
    expect add_account("bea", "bookkeeper").get("/stalls").int_at("items.size") == 2
    expect add_account("cal", "carrier").get("/stalls").status() == 403
  })
}

test "a stall sets and removes its carry-over limit" {
  with_server(() => {
    (ann, bo) = (add_stall("ann").keeper, add_stall("bo").keeper)
    without_limit = `{"id":1,"name":"ann","price":1.50,"storage":500}`
    expect ann.get("/stalls/1").body == without_limit
    for body in [`{"cups":-1}`, `{"cups":1000001}`, `{"cups":null}`, `{}`] {
      expect ann.put("/stalls/1/carry-over", body).status() == 400
    }

    expect office().put("/stalls/1/carry-over", `{"cups":1000000}`).status() == 204
    expect ann.get("/stalls").int_at("items.0.carry_over") == 1_000_000
    expect ann.put("/stalls/1/carry-over", `{"cups":0}`).status() == 204
    expect bo.put("/stalls/1/carry-over", `{"cups":5}`).status() == 404
    expect bo.delete("/stalls/1/carry-over").status() == 404
    expect ann.get("/stalls/1").int_at("carry_over") == 0

    for _ in 0..2 { expect ann.delete("/stalls/1/carry-over").status() == 204 }
    expect ann.get("/stalls/1").body == without_limit
  })
}

// ## Price corrections

// Sends today's round with plenty of cups, and counts them all as sound.
fn deliver() {
  _ = fire(1000)
  expect send_today().status() == 201
  sent = office().get("/deliveries?date={scenes.today()}")
  for i in 0..sent.int_at("items.size") {
    count = json.object().put("sound", sent.int_at("items.{i}.sent")).put("broken", 0).finish()
    path = "/deliveries/{scenes.today()}/{sent.int_at("items.{i}.stall_id")}/count"
    expect office().put(path, count).status() == 204
  }
}

fn deliver_on(days_of_march: [Int]) {
  for day in days_of_march {
    go_to_march(day)
    deliver()
  }
}

// Returns the reply's body.
fn corrected(stall: TestStall, price: Price, from: Str) -> Text {
  reply = scenes.correct_price(stall, price, from)
  expect reply.status() == 201
  reply.body
}

fn price_of(stall: TestStall) -> Text { stall.keeper.get("/stalls/{stall.id}").json_at("price") }

fn bill_week_of(monday_in_march: Int) {
  go_to_march(monday_in_march + 7)
  expect bill(march(monday_in_march)).status() == 201
}

fn amount_of(bill_id: Int) -> Text { office().get("/bills/{bill_id}").json_at("bill.amount") }

fn lines_of(bill_id: Int, field: Str) -> List<Text> {
  shown = office().get("/bills/{bill_id}")
  List.filled_by(shown.int_at("lines.size"), i => shown.json_at("lines.{i}.{field}"))
}

test "a mistyped price is corrected on the deliveries so far, and for the next round" {
  with_server(() => {
    ann = stall_paying(8.50)
    deliver_on([1, 2, 3])
    expect corrected(ann, 0.85, from: march(1)) == `{"deliveries":3}`
    expect price_of(ann) == "0.85"
    deliver_on([4])
    bill_week_of(1)
    expect office().get("/bills/1").int_at("bill.cups") == 400 and amount_of(1) == "340.00"
    expect lines_of(1, "price") == ["0.85", "0.85", "0.85", "0.85"]
  })
}

test "a correction reaches a delivery that awaits its count, and finds nothing the second time" {
  with_server(() => {
    ann = stall_paying(1)
    deliver_on([1, 2])
    go_to_march(3)
    _ = send_today()
    expect corrected(ann, 1.20, from: march(2)) == `{"deliveries":2}`
    expect corrected(ann, 1.20, from: march(2)) == `{"deliveries":0}`
    _ = count_cups(march(3), ann, sound: 90, broken: 10)
    bill_week_of(1)
    expect lines_of(1, "amount") == ["100.00", "120.00", "108.00"] and amount_of(1) == "328.00"
  })
}

test "makeup cups take their delivery's corrected price, and no cups move" {
  with_server(() => {
    ann = stall_paying(1)
    _ = fire(60)
    _ = send_today()
    _ = count_cups(march(1), ann, sound: 60, broken: 0)
    deliver_on([2])
    paths = ["/owed", "/stock", "/deliveries", "/order-lines/2027-03-02", "/order-lines/2027-03-03"]
    before = paths.map(path => office().get(path).body)
    expect corrected(ann, 0.90, from: march(2)) == `{"deliveries":1}`
    expect paths.map(path => office().get(path).body) == before and scenes.owed_to(ann) == (0, 0)
    bill_week_of(1)
    expect lines_of(1, "cups") == ["60", "140"] and lines_of(1, "price") == ["1.00", "0.90"]
    expect amount_of(1) == "186.00"
  })
}

test "a paused stall is corrected from before it began, and another stall isn't touched" {
  with_server(() => {
    (ann, bo) = (stall_paying(1), stall_paying(1, "bo"))
    deliver_on([1])
    _ = scenes.set_price(ann, 0.90)
    deliver_on([2])
    go_to_march(3)
    expect ann.keeper.put("/stalls/1/pauses/2027-03-03", `{}`).status() == 204
    expect corrected(ann, 0.90, from: "2020-01-01") == `{"deliveries":1}`
    bill_week_of(1)
    expect amount_of(1) == "180.00" and amount_of(2) == "200.00" and price_of(bo) == "1.00"
  })
}

test "a correction with no delivery to change still sets the price" {
  with_server(() => {
    ann = stall_paying(1)
    deliver_on([1])
    go_to_march(2)
    expect corrected(ann, 1.10, from: march(2)) == `{"deliveries":0}`
    deliver()
    bill_week_of(1)
    expect amount_of(1) == "210.00"
  })
}

test "a correction that's refused changes nothing" {
  with_server(() => {
    ann = stall_paying(1)
    deliver_on([1])
    for body in [
      `{"price":2,"from":"2027-03-02"}`,
      `{"price":2}`,
      `{"from":"2027-03-01"}`,
      `{"price":10000.01,"from":"2027-03-01"}`,
      `{"price":-0.01,"from":"2027-03-01"}`,
      `{"price":0.855,"from":"2027-03-01"}`,
      `{"price":2,"from":"2027-02-29"}`,
    ] {
      expect (body, office().post("/stalls/1/price-corrections", body).status()) == (body, 400)
    }

    body = `{"price":2,"from":"2027-03-01"}`
    expect office().post("/stalls/9/price-corrections", body).status() == 404
    for other in [ann.keeper, add_account("bea", "bookkeeper"), add_account("cal", "carrier")] {
      expect other.post("/stalls/1/price-corrections", body).status() == 403
    }

    expect price_of(ann) == "1.00"
    bill_week_of(1)
    expect amount_of(1) == "100.00"
  })
}

test "a correction can begin on the first date there is, or today in the cooperative's zone" {
  scenes.with_server_in("Asia/Kolkata", () => {
    ann = stall_paying(1)
    deliver()
    expect corrected(ann, 0, from: "0000-01-01") == `{"deliveries":1}`
    expect corrected(ann, 10_000, from: "0001-01-01") == `{"deliveries":1}`

    // It's now 00:30 on the 2nd there, and still the 1st in UTC.
    scenarios.move_clock(10h)
    expect corrected(ann, 2, from: march(2)) == `{"deliveries":0}`
    expect scenes.correct_price(ann, 2, from: march(3)).status() == 400
  })
}

test "a correction leaves a bill as it was, and its cups are still credited at their billed price" {
  with_server(() => {
    ann = stall_paying(8.50)
    deliver_on([1, 2, 3])
    _ = count_cups(march(2), ann, sound: 0, broken: 100)
    go_to_march(4)
    _ = send_today()
    bill_week_of(1)
    first_bill = ann.keeper.get("/bills/1").body
    _ = count_cups(march(1), ann, sound: 90, broken: 10)
    expect scenes.credit(ann, 4).json_at("amount") == "34.00"

    // The delivery of the 2nd was billed for no cups. That of the 4th missed its week's bill.
    expect corrected(ann, 0.85, from: march(2)) == `{"deliveries":1,"already_billed":2}`
    expect corrected(ann, 0.85, from: march(1)) == `{"deliveries":0,"already_billed":3}`
    expect ann.keeper.get("/bills/1").body == first_bill and price_of(ann) == "0.85"
    expect scenes.credit(ann, 6).json_at("amount") == "51.00"

    _ = count_cups(march(4), ann, sound: 200, broken: 0)
    bill_week_of(8)
    expect lines_of(2, "amount") == ["170.00"] and amount_of(2) == "85.00"
    expect corrected(ann, 8.50, from: march(1)) == `{"deliveries":0,"already_billed":1}`
  })
}

test "a correction that meets a round and a billing reaches the round, and says if it was billed" (
  delays: [scenes.Delay; 3],
) {
  with_server(() => {
    ann = stall_paying(1)
    deliver_on([1])
    go_to_march(8)
    replies = simulate(only: [], () => tasks.map_index(3, i => {
      scenes.start_after(delays[i])
      match i {
        0 => scenes.correct_price(ann, 2, from: march(1))
        1 => bill(march(1))
        else => send_today()
      }
    }))

    expect replies.all(reply => reply.status() == 201)
    _ = count_cups(march(8), ann, sound: 100, broken: 0)
    bill_week_of(8)
    bills = office().get("/bills")
    first_amount = if replies[0].contains("already_billed") { "100.00" } else { "200.00" }
    expect bills.json_at("items.0.amount") == first_amount
    expect bills.json_at("items.1.amount") == "200.00"
  })
}
