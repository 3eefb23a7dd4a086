// Runs weeks of random orders, rain and breakage on the server and on the plain model.
import random { Rng }
import server/scenarios { kill, start }
import ./model { Expected, Model, Step }
import ./scenes { office, with_server }
import ./trade { any_bill, any_correction, any_count, any_order, any_round, any_settlement }

with scenarios, keys.Keys, keys.KeyChecks = scenes.fake_keys()

const days = 24

// A day's steps, each with the reply that the model gave it.
// `given_up_moves` names those that changed the cups given up, other than by a decline.
data Day { model: Model, steps: List<Expected> = [], given_up_moves: List<Text> = [] }

fn Day.add(edit self, step: Step) {
  given_up = [0, 1, 2].sum(stall => @model.given_up(stall))
  @steps.push(@model.apply(step))
  if [0, 1, 2].sum(stall => @model.given_up(stall)) == given_up { return }
  match step {
    :send(_) => @given_up_moves.push("cups given up above a limit")
    :recall => @given_up_moves.push("given-up cups taken back by a recall")
    :count(_, _, _, _, _) => @given_up_moves.push("given-up cups taken back by a count")
    else => {}
  }
}

fn Day.trade(edit self, edit rng: Rng, days_between_bills: Int) {
  for _ in 0..rng.below(5) { @add(any_order(edit rng, @model)) }
  @add(:fire(rng.below(100)))
  if rng.below(10) == 0 { @add(:take_stock(rng.below(@model.in_stock + 10))) }
  if rng.below(6) == 0 {
    @add(any_round(edit rng, @model))
    @count_any(edit rng)
    for _ in 0..rng.below(4) { @add(any_settlement(edit rng, @model)) }
    if rng.below(3) == 0 { @add(:take_stock(rng.below(@model.in_stock + 50))) }
    @add(:recall)
  }

  // One day in eight has no round, and some deliveries wait for their count.
  if rng.below(8) > 0 { @add(any_round(edit rng, @model)) }
  if rng.below(2) == 0 { @add(any_order(edit rng, @model)) }
  for delivery in @model.deliveries.filter(each => each.day == @model.today) {
    if rng.below(5) > 0 { @add(any_count(edit rng, delivery)) }
  }

  if rng.below(2) == 0 { @add(any_settlement(edit rng, @model)) }
  for _ in 0..rng.below(4) { @count_any(edit rng) }
  if rng.below(3) == 0 { @add(any_correction(edit rng, @model)) }
  if rng.below(days_between_bills) == 0 { @add(any_bill(edit rng, @model)) }
  billed = @model.deliveries.filter(each => each.billed is not none)
  for _ in 0..rng.below(7) { @add(any_count(edit rng, rng.choice(billed) else break)) }
  if rng.below(2) == 0 { @add(any_settlement(edit rng, @model)) }
}

fn Day.count_any(edit self, edit rng: Rng) {
  @add(any_count(edit rng, rng.choice(@model.deliveries) else return))
}

// Returns each day's steps, and the model as they leave it.
fn random_days(seed: u64) -> List<Day> {
  var rng = random.new(seed), all = List<Day>(), day = Day { model: Model {} }
  for stall in 0..3 { day.add(trade.any_pattern(edit rng, stall)) }
  days_between_bills = 1 + rng.below(5)
  for _ in 0..days {
    day.trade(edit rng, days_between_bills)
    all.push(day)
    day.steps.clear()
    day.given_up_moves.clear()
    day.model.today += 1
  }

  for monday in [14, 0, 7] { day.add(:bill(monday)) }
  all + [day]
}

test "the server agrees with a plain model" (seed: u64) {
  set_time_limit(5m)
  with_server(() => {
    callers = trade.add_callers()
    for today, day in random_days(seed) {
      for expected in day.steps { trade.check_step(callers, expected) }

      // The office looks every other day, and the stalls take turns in between.
      viewer: Int? = if today % 2 == 0 { none } else { today / 2 % 3 }
      trade.check_pages(callers, day.model, viewer)

      scenes.pass_days(1)
      if today % 7 == 6 {
        kill()
        start([])
      }
    }
  })
}

// Agreeing with the model would show little if the random trade were tame. So it has to meet each
// of these at least three times. The numbers are statuses.
const hard_cases: List<Text> = [
  // Rounds
  "a long pause",
  "a day off",
  "cups held back",
  "an excess cut",
  "an excess left out",
  "too few free cups for two stalls",

  // Recalls
  "a recall",
  "a recall after a stocktake",
  "a refused recall",

  // Counts
  "a refused count",
  "broken free cups",
  "an old delivery's count by the carrier, with 204",
  "an old delivery's count by the carrier, with 409",
  "an old delivery's count by the office, with 204",
  "an old delivery's count by the office, with 409",

  // Giving up cups
  "a decline, with 204",
  "a decline, with 400",
  "a decline, with 409",
  "cups given up above a limit",
  "given-up cups taken back by a count",
  "given-up cups taken back by a recall",

  // Credits
  "a credit, with 201",
  "a credit, with 400",
  "a credit, with 409",
  "a credit on a bill",

  // Price corrections
  "a correction that leaves a billed delivery",
  "a correction that leaves an earlier delivery",
  "a refused correction",

  // Bills
  "a week billed out of order",
  "a skipped week that's listed",
]

test "the random trade has the hard cases" {
  var met = Map<Text, Int>()
  for seed in 0..20 {
    var last_billed = 0
    for day in random_days(u64(seed)) {
      for i, Expected { step, status, body, .. } in day.steps {
        match (step, status) {
          (:bill(monday), 201) => {
            if monday < last_billed { met.increment("a week billed out of order") }
            if not (body else "").ends_with("[]}") { met.increment("a skipped week that's listed") }
            last_billed = monday
          }
          (:pause(_, first, some(last)), 204) if last > first + 1 => met.increment("a long pause")
          (:recall, 200) if day.steps[i - 1].step is :take_stock(_) =>
            met.increment("a recall after a stocktake")
          (:recall, 200) => met.increment("a recall")
          (:recall, 409) => met.increment("a refused recall")
          (:count(_, sent_on, _, _, by), _) if day.model.today - sent_on > 14 =>
            met.increment("an old delivery's count by the {by.name}, with {status}")
          (:count(_, _, _, _, _), 409) => met.increment("a refused count")
          (:credit(_, _), _) => met.increment("a credit, with {status}")
          (:correct_price(stall, cents, from), 201) => for each in day.model.deliveries {
            if each.stall != stall or each.cents == cents { continue }
            if each.day >= from {
              met.increment("a correction that leaves a billed delivery")
            } else if each.billed is none {
              met.increment("a correction that leaves an earlier delivery")
            }
          }
          (:correct_price(_, _, _), 400) => met.increment("a refused correction")
          (:decline(_, _), _) => met.increment("a decline, with {status}")
          else => {}
        }
      }

      for move in day.given_up_moves { met.increment(move) }
      model = day.model
      sent = model.deliveries.filter(each => each.day == model.today)
      if not model.rounds.has(model.today) and model.today < days { met.increment("a day off") }
      if model.in_stock > 0 and sent.any(each => each.share < each.ordered) {
        met.increment("cups held back")
      }

      if sent.count(each => each.free > 0 and each.chargeable == 0 and model.owed(each.stall).0 > 0)
          > 1 {
        met.increment("too few free cups for two stalls")
      }

      with_excess = sent.filter(each => each.ordered > model.basic_today(each.stall))
      for each in with_excess {
        basic = model.basic_today(each.stall)
        if 0 < each.share < basic and sent.size > 1 { met.increment("an excess left out") }
        if basic < each.share < each.ordered { met.increment("an excess cut") }
      }

      if model.today == days {
        billed = model.credits.filter(cup => cup.billed_in is not none)
        if not billed.is_empty() { met.increment("a credit on a bill") }
      }

      if sent.any(each => each.arrived() < each.free) { met.increment("broken free cups") }
    }
  }

  expect hard_cases.filter(name => (met.get(name) else 0) < 3) == []
  expect met.keys().filter(name => not hard_cases.has(name)) == []
}

test "dates at the ends of the calendar are answered or refused, and never a server error" {
  with_server(() => {
    _ = scenes.add_daily_stall("ann", 10)
    for date in ["0000-01-01", "0000-01-03", "0001-01-01", "9999-12-27", "9999-12-31"] {
      for (method, path, body) in [
        ("GET", "/order-lines/DATE", ""),
        ("GET", "/deliveries?date=DATE", ""),
        ("GET", "/bills?week=DATE", ""),
        ("PUT", "/stalls/1/changes/DATE", `{"cups":1}`),
        ("PUT", "/stalls/1/pauses/DATE", `{}`),
        ("PUT", "/stalls/1/pauses/2027-03-01", `{"last_day":"DATE"}`),
        ("PUT", "/deliveries/DATE/1/count", `{"sound":1,"broken":0}`),
        ("DELETE", "/stalls/1/pauses/DATE", ""),
        ("DELETE", "/rounds/DATE", ""),
        ("POST", "/stalls/1/price-corrections", `{"price":1,"from":"DATE"}`),
        ("POST", "/rounds", `{"date":"DATE"}`),
        ("POST", "/bills", `{"week":"DATE"}`),
      ] {
        reply = office().call(method, path.replace("DATE", date), body.replace("DATE", date))
        expect (path, date, reply.status() < 500) == (path, date, true)
      }
    }
  })
}
