// Runs three weeks of random orders, rain and breakage on the server and on a plain model. The
// model keeps no balances. It works out what's owed from all of a stall's deliveries each time.
import random { Rng }
import server/scenarios { kill, start }
import ./scenes { TestStall, march, office, with_server }
import ./units

with scenarios, keys.Keys, keys.KeyChecks = scenes.fake_keys()

const days = 21

data ModelDelivery {
  day: Int,
  ordered: Int,
  sent: Int,
  free: Int,
  sound: Int,  // All that was sent, until it's counted.
  is_counted: Bool = false,
  billed: Int? = none,
}

fn ModelDelivery.paid_for(self) -> Int { @billed else max(@sound - @free, 0) }

data ModelStall { real: TestStall, daily: Int, storage: Int, deliveries: List<ModelDelivery> = [] }

fn ModelStall.owed(self) -> (Int, Int) {
  (
    @deliveries.sum(each => each.paid_for() - each.sound),
    @deliveries.sum(each => each.ordered - each.paid_for()),
  )
}

// Hands out one cup at a time, to whoever is furthest below their exact proportion.
fn deal(edit supply: Int, wants: [Int]) -> List<Int> {
  dealt = min(supply, wants.sum())
  var given = List.filled(wants.size, 0)
  for _ in 0..dealt {
    gaps = List.filled_by(wants.size, i => given[i] * wants.sum() - dealt * wants[i])
    given[gaps.find_min_by(gap => gap) else panic("there are stalls")] += 1
  }

  supply -= dealt
  given
}

// Makes some last-minute changes, and returns the stall's order for the day.
fn place_order(edit rng: Rng, edit stall: ModelStall, day: Int) -> Int {
  (keeper, path, date) = (stall.real.keeper, "/stalls/{stall.real.id}", march(day))
  var ordered = copy stall.daily
  if rng.below(5) == 0 {
    ordered = rng.below(20)
    expect keeper.put("{path}/changes/{date}", "\{\"cups\":{ordered}}").status() == 204
  }

  if rng.below(7) == 0 {
    ordered += 25
    expect keeper.put("{path}/extras/{date}", `{"cups":25}`).status() == 204
  }

  if rng.below(7) == 0 {
    ordered = 0
    expect keeper.put("{path}/pauses/{date}", "\{\"last_day\":\"{date}\"}").status() == 204
  }

  if rng.below(7) == 0 {
    stall.storage = rng.below(40)
    expect keeper.put("{path}/storage", "\{\"storage\":{stall.storage}}").status() == 204
  }

  ordered
}

fn run_round(edit model: List<ModelStall>, edit in_stock: Int, orders: [Int], day: Int) {
  shares = deal(edit in_stock, orders)
  room = List.filled_by(model.size, i => if orders[i] == 0 {
    0
  } else {
    max(model[i].storage - shares[i], 0)
  })

  free = deal(edit in_stock, List.filled_by(model.size, i => min(model[i].owed().0, room[i])))
  rest =
    deal(edit in_stock, List.filled_by(model.size, i => min(model[i].owed().1, room[i] - free[i])))

  expect scenes.send_today().int_at("left_in_stock") == in_stock
  for i, edit stall in model {
    listed = stall.real.keeper.get("/deliveries?date={march(day)}")
    expect listed.int_at("items.size") == min(orders[i], 1)
    if orders[i] == 0 { continue }
    sent = shares[i] + free[i] + rest[i]
    expect listed.int_at("items.0.sent") == sent and listed.int_at("items.0.free_makeup") == free[i]
    stall.deliveries.push(ModelDelivery {
      day,
      ordered: orders[i],
      sent,
      free: free[i],
      sound: sent,
    })
  }
}

// Counts a delivery, or counts it again, with a few more or fewer sound cups.
fn count_one(edit rng: Rng, edit stall: ModelStall, at: Int) {
  before = copy stall.deliveries[at]
  sound = max(before.sound + 2 - rng.below(9), 0)
  stall.deliveries[at] = ModelDelivery { ..before, sound, is_counted: true }
  is_possible = sound <= before.sent
    and sound <= stall.deliveries[at].paid_for() + before.free
    and stall.owed().0 >= 0
    and stall.owed().1 >= 0

  reply = scenes.count_cups(before.day, stall.real, sound, broken: max(before.sent - sound, 0) / 2)
  expect reply.status() == if is_possible { 204 } else { 409 }
  if not is_possible { stall.deliveries[at] = before }
}

fn bill_last_week(edit model: List<ModelStall>, today: Int) {
  expect scenes.bill(today - 7).status() == 201
  for edit stall in model {
    var amounts = List<units.Money>()
    for edit each in stall.deliveries {
      if each.day >= today or not each.is_counted or each.billed is not none { continue }
      each.billed = each.paid_for()
      amounts.push(units.Money.units(150 * each.paid_for()))
    }

    listed = stall.real.keeper.get("/bills?week={march(today - 7)}")
    expect listed.int_at("items.size") == min(amounts.size, 1)
    if not amounts.is_empty() { expect listed.json_at("items.0.amount") == "{amounts.sum()}" }
  }
}

test "the server agrees with a plain model" (seed: u64) {
  set_time_limit(5m)
  with_server(() => {
    var rng = random.new(seed), in_stock = 0, model = List<ModelStall>()
    for (name, daily) in [("ann", 10), ("bo", 10), ("cy", 17)] {
      model.push(ModelStall { real: scenes.add_daily_stall(name, daily, 25), daily, storage: 25 })
    }

    for day in 1..=days {
      fired = rng.below(110)
      in_stock += fired
      _ = scenes.fire(fired)
      var orders = List<Int>()
      for edit stall in model { orders.push(place_order(edit rng, edit stall, day)) }
      if rng.below(7) == 0 {
        _ = scenes.send_today()
        expect office().delete("/rounds/{march(day)}").status() == 204
      }

      run_round(edit model, edit in_stock, orders, day)
      for edit stall in model {
        size = stall.deliveries.size
        if size > 0 { count_one(edit rng, edit stall, size - 1) }
        if size > 0 and rng.below(2) == 0 { count_one(edit rng, edit stall, rng.below(size)) }
        expect scenes.owed_to(stall.real) == stall.owed()
      }

      scenes.pass_days(1)
      if day % 7 == 0 {
        bill_last_week(edit model, day + 1)
        kill()
        start([])
      }
    }
  })
}

test "dates at the ends of the calendar are answered or refused, and never a server error" {
  with_server(() => {
    _ = scenes.add_daily_stall("ann", 10)
    for date in ["0000-01-01", "0000-01-03", "0001-01-01", "9999-12-27", "9999-12-31"] {
      for (method, path, body) in [
        ("GET", "/order-lines/DATE", ""),
        ("GET", "/deliveries?date=DATE", ""),
        ("GET", "/bills?week=DATE", ""),
        ("PUT", "/stalls/1/changes/DATE", `{"cups":1}`),
        ("PUT", "/stalls/1/pauses/DATE", `{}`),
        ("PUT", "/stalls/1/pauses/2027-03-01", `{"last_day":"DATE"}`),
        ("PUT", "/deliveries/DATE/1/count", `{"sound":1,"broken":0}`),
        ("DELETE", "/stalls/1/pauses/DATE", ""),
        ("DELETE", "/rounds/DATE", ""),
        ("POST", "/rounds", `{"date":"DATE"}`),
        ("POST", "/bills", `{"week":"DATE"}`),
      ] {
        reply = office().call(method, path.replace("DATE", date), body.replace("DATE", date))
        expect (path, date, reply.status() < 500) == (path, date, true)
      }
    }
  })
}
