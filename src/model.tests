// A plain model of the cooperative, written from NOTES.md and README.md. It calls none of the
// server's code and keeps no balance of cups owed: it works that out from all of the deliveries
// each time. Day 0 is Monday 2027-03-01, and stalls are numbered from 0.
import json { Json }
import time { Date }

pub type Kind = changes | extras

// The carrier's account is added after the stalls' keepers.
pub table Counter | account: Int {
  office          | 1
  carrier         | 5
}

pub type Step =
  | set_pattern(stall: Int, cups: List<Int>)
  | set_price(stall: Int, cents: Int)
  | correct_price(stall: Int, cents: Int, from: Int)
  | set_storage(stall: Int, cups: Int)
  | set_carry_over(stall: Int, cups: Int?)
  | adjust(stall: Int, kind: Kind, day: Int, cups: Int)
  | unadjust(stall: Int, kind: Kind, day: Int)
  | pause(stall: Int, first: Int, last: Int?)
  | unpause(stall: Int, first: Int)
  | fire(cups: Int)
  | take_stock(cups: Int)
  | send(at_most: Int?)
  | recall
  | count(stall: Int, day: Int, sound: Int, broken: Int, by: Counter)
  | decline(stall: Int, cups: Int)
  | credit(stall: Int, cups: Int)
  | bill(monday: Int)

pub const names: List<Text> = ["ann", "bo", "cy"]

pub const weekdays: List<Text> = [
  "monday", "tuesday", "wednesday", "thursday", "friday", "saturday", "sunday",
]

pub fn date_of(day: Int) -> Date {
  Date { year: 2027, month: 3, day: 1 }.plus_days(day) else panic("it's within a year")
}

type Money = Decimal(2)

data Stall {
  pattern: List<Int> = [0, 0, 0, 0, 0, 0, 0],
  cents: Int = 150,
  storage: Int = 25,
  carry_over: Int? = none,
  adjustments: Map<(Kind, Int), Int> = Map(),
  pauses: Map<Int, Int?> = Map(),
  given_up: Int = 0,
}

fn Stall.is_paused(self, day: Int) -> Bool {
  @pauses.any((first, last) => first <= day <= (last else day))
}

fn Stall.order(self, day: Int) -> Int {
  if @is_paused(day) { return 0 }
  usual = @adjustments.get((:changes, day)) else @pattern[day % 7]
  usual + (@adjustments.get((:extras, day)) else 0)
}

fn Stall.basic_order(self, day: Int) -> Int { min(@order(day), max(@storage, @pattern[day % 7])) }

pub data Delivery {
  day: Int,
  stall: Int,
  cents: Int,
  ordered: Int,
  share: Int,
  free: Int,
  chargeable: Int,
  sound: Int? = none,
  broken: Int? = none,
  counted_by: Int? = none,
  billed: Int? = none,
  billed_in: Int? = none,  // the Monday of its bill's week
}

pub fn Delivery.sent(self) -> Int { @share + @free + @chargeable }
pub fn Delivery.arrived(self) -> Int { @sound else @sent() }
fn Delivery.paid_for(self) -> Int { @billed else max(@arrived() - @free, 0) }

// One cup that was credited, against the delivery of `day`.
pub data CreditedCup { stall: Int, day: Int, cents: Int, billed_in: Int? = none }

data Bill { id: Int, monday: Int, stall: Int }

pub data Model {
  today: Int = 0,
  stalls: List<Stall> = [Stall {}, Stall {}, Stall {}],
  in_stock: Int = 0,
  rounds: Set<Int> = Set(),
  is_stock_taken_since_round: Bool = false,
  deliveries: List<Delivery> = [],
  credits: List<CreditedCup> = [],
  billed_weeks: Set<Int> = Set(),
  bills: List<Bill> = [],
  max_late: Int = 1_000_000,
}

// The free and the chargeable cups that a stall is owed.
pub fn Model.owed(self, stall: Int) -> (Int, Int) {
  own = @deliveries.filter(each => each.stall == stall)
  (
    own.sum(each => each.paid_for() - each.arrived()) - @credited(stall),
    own.sum(each => each.ordered - each.paid_for()) - @given_up(stall),
  )
}

fn Model.room(self, delivery: Delivery) -> Int {
  billed = delivery.billed else return 0
  billed
    - Delivery { ..delivery, billed: none }.paid_for()
    - @credits.count(cup => cup.stall == delivery.stall and cup.day == delivery.day)
}

fn Model.credited(self, stall: Int) -> Int { @credits.count(cup => cup.stall == stall) }
pub fn Model.given_up(self, stall: Int) -> Int { @stalls[stall].given_up }
pub fn Model.ordered_today(self) -> Int { @stalls.sum(stall => stall.order(@today)) }
pub fn Model.basic_today(self, stall: Int) -> Int { @stalls[stall].basic_order(@today) }
pub fn Model.pauses_of(self, stall: Int) -> List<Int> { @stalls[stall].pauses.keys() }

// ## Steps

// What the server should reply to a step on that day. Only some replies have a body to compare.
pub data Expected { day: Int, step: Step, status: Int, body: Text? = none }

// A step that's refused changes nothing.
pub fn Model.apply(edit self, step: Step) -> Expected {
  var after = copy self
  attempted = Expected { day: @today, step, status: after.attempt(step) }
  if attempted.status >= 400 { return attempted }
  for stall in 0..names.size {
    // A correction may cancel more chargeable cups than were owed.
    (free, chargeable) = after.owed(stall)
    if chargeable < 0 { after.stalls[stall].given_up += chargeable }
    if free < 0 or after.given_up(stall) < 0 { return Expected { ..attempted, status: 409 } }
  }

  body = @reply_to(step, after)
  self = after
  Expected { ..attempted, body }
}

fn Model.attempt(edit self, step: Step) -> Int {
  match step {
    :set_pattern(stall, cups) => @stalls[stall].pattern = cups
    :set_price(stall, cents) => @stalls[stall].cents = cents
    :correct_price(stall, cents, from) => {
      if from > @today { return 400 }
      @stalls[stall].cents = cents
      for edit each in @deliveries {
        if each.stall == stall and each.day >= from and each.billed_in is none {
          each.cents = cents
        }
      }

      return 201
    }
    :set_storage(stall, cups) => @stalls[stall].storage = cups
    :set_carry_over(stall, cups) => @stalls[stall].carry_over = cups
    :adjust(stall, kind, day, cups) => {
      if @is_too_late(day) or @stalls[stall].is_paused(day) { return 409 }
      @stalls[stall].adjustments[(kind, day)] = cups
    }
    :unadjust(stall, kind, day) => {
      if @is_too_late(day) { return 409 }
      _ = @stalls[stall].adjustments.swap_remove((kind, day)) else return 404
    }
    :pause(stall, first, last) => {
      if first < @today and not @stalls[stall].pauses.has(first) { return 409 }
      @stalls[stall].pauses[first] = last
      if @find(stall, @today) is not none and @stalls[stall].is_paused(@today) { return 409 }
    }
    :unpause(stall, first) => _ = @stalls[stall].pauses.swap_remove(first) else return 404
    :fire(cups) => {
      @in_stock += cups
      return 201
    }
    :take_stock(cups) => {
      @in_stock = cups
      @is_stock_taken_since_round = true
    }
    :send(at_most) => return @send(at_most)
    :recall => return @recall()
    :count(stall, day, sound, broken, by) => {
      at = @find(stall, day) else return 404
      if by is :carrier and @deliveries[at].billed_in is not none and @today > day + 14 {
        return 409
      }

      edit counted = @deliveries[at]
      counted.counted_by = by.account
      counted.sound = sound
      counted.broken = broken
      if sound + broken > counted.sent() or sound > counted.paid_for() + counted.free { return 409 }
      if @room(@deliveries[at]) < 0 { return 409 }
    }
    :decline(stall, cups) => {
      if cups < 1 { return 400 }
      if cups > @owed(stall).1 { return 409 }
      @stalls[stall].given_up += cups
    }
    :credit(stall, cups) => return @credit(stall, cups)
    :bill(monday) => return @bill(monday)
  }

  204
}

fn Model.is_too_late(self, day: Int) -> Bool { day < @today or @rounds.has(day) }

fn Model.find(self, stall: Int, day: Int) -> Int? {
  @deliveries.find_where(each => each.stall == stall and each.day == day)
}

// Hands out one cup at a time, to whoever is furthest below their exact proportion.
fn deal(edit supply: Int, wants: [Int]) -> List<Int> {
  dealt = min(supply, wants.sum())
  var given = List.filled(wants.size, 0)
  for _ in 0..dealt {
    gaps = List.filled_by(wants.size, i => given[i] * wants.sum() - dealt * wants[i])
    given[gaps.find_min_by(gap => gap) else panic("there are stalls")] += 1
  }

  supply -= dealt
  given
}

fn Model.send(edit self, at_most: Int?) -> Int {
  if @rounds.has(@today) { return 409 }
  @rounds.add(@today)
  @is_stock_taken_since_round = false

  var supply = min(@in_stock, at_most else @in_stock)
  orders = @stalls.map(stall => stall.order(@today))
  for stall, ordered in orders {
    limit = @stalls[stall].carry_over else continue
    above_limit = @owed(stall).1 - limit
    if ordered > 0 and above_limit > 0 { @stalls[stall].given_up += above_limit }
  }

  basic = @stalls.map(stall => stall.basic_order(@today))
  for_basic = deal(edit supply, basic)
  for_excess = deal(edit supply, List.filled_by(names.size, i => orders[i] - basic[i]))
  shares = List.filled_by(names.size, i => for_basic[i] + for_excess[i])
  room = List.filled_by(names.size, i => if orders[i] == 0 {
    0
  } else {
    max(@stalls[i].storage - shares[i], 0)
  })

  free = deal(edit supply, List.filled_by(names.size, i => min(@owed(i).0, room[i])))
  rest = deal(edit supply, List.filled_by(names.size, i => min(@owed(i).1, room[i] - free[i])))

  for stall, ordered in orders {
    if ordered == 0 { continue }
    @in_stock -= shares[stall] + free[stall] + rest[stall]
    @deliveries.push(Delivery {
      day: @today,
      stall,
      cents: @stalls[stall].cents,
      ordered,
      share: shares[stall],
      free: free[stall],
      chargeable: rest[stall],
    })
  }

  201
}

fn Model.recall(edit self) -> Int {
  today = @today
  if not @rounds.has(today) { return 404 }
  recalled = @deliveries.filter(each => each.day == today)
  if recalled.any(each => each.sound is not none) { return 409 }
  if not @is_stock_taken_since_round { @in_stock += recalled.sum(each => each.sent()) }
  @deliveries.retain(each => each.day != today)
  @rounds.retain(day => day != today)
  200
}

fn Model.credit(edit self, stall: Int, cups: Int) -> Int {
  if cups < 1 { return 400 }
  if cups > @owed(stall).0 { return 409 }
  for _ in 0..cups {
    with_room = @deliveries.filter(each => each.stall == stall and @room(each) > 0)
    latest = with_room.max_by(each => each.day) else panic("a free cup was billed and lost")
    @credits.push(CreditedCup { stall, day: latest.day, cents: latest.cents })
  }

  201
}

fn Model.bill(edit self, monday: Int) -> Int {
  if @today < monday + 7 or @billed_weeks.has(monday) { return 409 }
  @billed_weeks.add(monday)

  // The deliveries are in the order that they were sent.
  var late = 0
  for edit each in @deliveries {
    own_monday = each.day - each.day % 7
    is_due = own_monday <= monday and @billed_weeks.has(own_monday)
    if not is_due or each.sound is none or each.billed is not none { continue }
    if own_monday < monday { late += 1 }
    if own_monday == monday or late <= @max_late {
      each.billed = each.paid_for()
      each.billed_in = monday
    }
  }

  for stall in 0..names.size {
    for edit cup in @credits {
      if cup.stall == stall and cup.billed_in is none { cup.billed_in = monday }
    }

    bill = Bill { id: @bills.size + 1, monday, stall }
    if not @lines(bill).is_empty() or not @credits_on(bill).is_empty() { @bills.push(bill) }
  }

  201
}

fn Model.lines(self, bill: Bill) -> List<Delivery> {
  @deliveries.filter(each => each.stall == bill.stall and each.billed_in == bill.monday)
}

fn Model.credits_on(self, bill: Bill) -> List<CreditedCup> {
  @credits.filter(cup => cup.stall == bill.stall and cup.billed_in == bill.monday)
}

// A transaction that loses a race and runs again skips the ids that it had taken.
pub fn Model.renumber_bills(edit self, ids: [Int]) {
  for i, edit bill in @bills { bill.id = ids.get(i) else return }
}

// ## What the server should show

// Returns the body of the reply to a step that takes this model to `after`, if it's one to compare.
fn Model.reply_to(self, step: Step, after: Model) -> Text? {
  match step {
    :bill(monday) => after.billed_week_json(monday)
    :recall => json.object()
      .put("cups", @deliveries.filter(each => each.day == @today).sum(each => each.sent()))
      .put("restocked", not @is_stock_taken_since_round)
      .finish()
    else => none
  }
}

fn Model.billed_week_json(self, monday: Int) -> Text {
  lines = @deliveries.filter(each => each.billed_in == monday)
  credit = @credits.filter(cup => cup.billed_in == monday).sum(cup => cup.cents)
  left =
    @deliveries.filter(each => each.day < monday + 7 and each.sent() > 0 and each.billed is none)
  var skipped = List<Date>(), awaiting_count = 0
  for each in left {
    own_monday = each.day - each.day % 7
    if not @billed_weeks.has(own_monday) {
      skipped.push_unique(date_of(own_monday))
    } else if each.sound is none {
      awaiting_count += 1
    }
  }

  json.object()
    .put("week", date_of(monday))
    .put("bills", @bills.count(bill => bill.monday == monday))
    .put("cups", lines.sum(each => each.paid_for()))
    .put("amount", Money.units(lines.sum(each => each.paid_for() * each.cents) - credit))
    .put("awaiting_count", awaiting_count)
    .put("unbilled_weeks", skipped)
    .finish()
}

// Returns some paths, each with the body that it should have for this stall, or else for the
// office.
pub fn Model.pages(self, viewer: Int?) -> List<(Text, Text)> {
  seen = [0, 1, 2].filter(stall => stall == (viewer else stall))
  bills = @bills.filter(bill => seen.has(bill.stall))
  var pages: List<(Text, Text)> = [
    ("/owed", page(seen.map(stall => @owed_json(stall)))),
    (
      "/deliveries",
      page(@deliveries.filter(each => seen.has(each.stall)).map(each => each.json())),
    ),
    ("/bills", page(bills.map(bill => @bill_json(bill)))),
  ]

  for shown in [bills.last(), bills.last_where(bill => not @credits_on(bill).is_empty())] {
    if shown is some(bill) {
      pages.push_unique(("/bills/{bill.id}", @full_bill_json(bill)))
    }
  }

  for day in [@today, @today + 2] {
    pages.push(("/order-lines/{date_of(day)}", @order_lines_json(day, seen)))
  }

  pages.push(match viewer {
    some(stall) => ("/stalls/{stall + 1}/pattern", pattern_json(@stalls[stall].pattern))
    none => ("/stock", json.object().put("cups", @in_stock).finish())
  })

  pages
}

pub fn pattern_json(cups: [Int]) -> Text {
  json.encode(Map.of_pairs(List.filled_by(7, i => (copy weekdays[i], cups[i]))))
}

fn page(items: [Text]) -> Text { "\{\"items\":[{items.join(",")}]}" }

fn Model.owed_json(self, stall: Int) -> Text {
  on_the_way = @deliveries.filter(each => each.stall == stall and each.sound is none)
  json.object()
    .put("stall_id", stall + 1)
    .put("stall", names[stall])
    .put("free", @owed(stall).0)
    .put("chargeable", @owed(stall).1)
    .put("on_the_way", on_the_way.sum(each => each.free + each.chargeable))
    .put("given_up", @given_up(stall))
    .put("credited", @credited(stall))
    .finish()
}

data ShownDelivery is Json {
  date: Date,
  stall_id: Int,
  stall: Text,
  ordered: Int,
  share: Int,
  free_makeup: Int,
  chargeable_makeup: Int,
  sent: Int,
  awaits_count: Bool,
  sound: Int?,
  broken: Int?,
  counted_by: Int?,
  billed: Int?,
}

fn Delivery.json(self) -> Text {
  json.encode(ShownDelivery {
    date: date_of(@day),
    stall_id: @stall + 1,
    stall: names[@stall],
    ordered: @ordered,
    share: @share,
    free_makeup: @free,
    chargeable_makeup: @chargeable,
    sent: @sent(),
    awaits_count: @sound is none and @sent() > 0,
    sound: @sound,
    broken: @broken,
    counted_by: @counted_by,
    billed: @billed,
  })
}

fn Model.bill_json(self, bill: Bill) -> Text {
  lines = @lines(bill)
  credit = @credits_on(bill).sum(cup => cup.cents)
  json.object()
    .put("id", bill.id)
    .put("week", date_of(bill.monday))
    .put("stall_id", bill.stall + 1)
    .put("stall", names[bill.stall])
    .put("cups", lines.sum(each => each.paid_for()))
    .put("credit", Money.units(credit))
    .put("amount", Money.units(lines.sum(each => each.paid_for() * each.cents) - credit))
    .finish()
}

fn Delivery.line_json(self, cups: Int) -> Text {
  json.object()
    .put("date", date_of(@day))
    .put("cups", cups)
    .put("price", Money.units(@cents))
    .put("amount", Money.units(cups * @cents))
    .finish()
}

fn Model.full_bill_json(self, bill: Bill) -> Text {
  lines = @lines(bill).map(each => each.line_json(each.paid_for()))
  credits = @deliveries.filter_map(each => {
    cups = @credits_on(bill).count(cup => cup.stall == each.stall and cup.day == each.day)
    if cups > 0 { some(each.line_json(cups)) } else { none }
  })

  "\{\"bill\":{@bill_json(bill)},\"lines\":[{lines.join(",")}],\"credits\":[{credits.join(",")}]}"
}

data OrderLine is Json { stall_id: Int, stall: Text, cups: Int }

fn Model.order_lines_json(self, day: Int, seen: [Int]) -> Text {
  all = seen.map(stall => OrderLine {
    stall_id: stall + 1,
    stall: names[stall],
    cups: if @rounds.has(day) {
      @find(stall, day).map(at => @deliveries[at].ordered) else 0
    } else {
      @stalls[stall].order(day)
    },
  })

  json.object()
    .put("date", date_of(day))
    .put("cups", all.sum(line => line.cups))
    .put("lines", all.filter(line => line.cups > 0))
    .finish()
}
