// The bookkeeper's weekly bills. A week runs from Monday to Sunday, and goes by its Monday.
import error
import json { Json }
import settings
import sql { Row }
import time { Date }
import server/db { Page, Tx }
import server/http { Created }
import server/row
import server/verbs { Verbs }
import ./access { Bills, Bookkeeper, Credits, Deliveries, Reader }
import ./billing { Item, Total }
import ./calendar
import ./lists { Paging }
import ./units { Money, Price }

pub fn add_routes(edit router: http.Router<Text>) {
  // This takes about a second for each 20,000 deliveries.
  router.with(http.Options { time_limit: 5m }, slow => slow.change("POST /bills", bill_week))
  router.query("GET /bills", list_bills)
  router.query("GET /bills/:id", show_bill)
}

// ## Making the bills

// Late counts can pile up without end, but a request's time and memory can't. So a billing takes no
// more than `max_late` of those deliveries, and reads about `per_read` deliveries at a time.
pub data Limits { max_late: Int = 1_000_000, per_read: Int = 40_000 }

data Week is Json { week: Date }

fn bill_week(bookkeeper: Bookkeeper, edit tx: Tx, wanted: Week) -> Created<BilledWeek> {
  week = wanted.week
  check_can_bill(week)
  record_week(edit tx, bookkeeper, week)

  limits = settings.Given<Limits>.get()
  deliveries = choose_deliveries(edit tx, bookkeeper, week, limits.max_late)
  charges = add_up(edit tx, deliveries, limits.per_read)
  bills = new_bills(week, charges.totals, credit_amounts(edit tx, bookkeeper))

  _ = tx.insert_all(access.bills(bookkeeper), bills)
  mark_deliveries(edit tx, bookkeeper, week, charges.marks)
  mark_credits(edit tx, bookkeeper, week)
  Created(summarize(edit tx, bookkeeper, week, bills))
}

fn check_can_bill(week: Date) {
  error.check(week == week.monday(), "A week goes by its Monday.")
  if time.days_between(week, calendar.today()) < 7 {
    fail error.conflict("That week hasn't ended.", code: "week_not_over")
  }
}

// Adds the week to those that have been billed, and fails if it's already among them.
fn record_week(edit tx: Tx, bookkeeper: Bookkeeper, week: Date) {
  _ = tx.execute_one<Date>("""
    insert into {access.billed_weeks(bookkeeper)} (week) values ({week})
    on conflict (week) do nothing returning week
    """)
    else fail error.conflict("That week has been billed.", code: "week_billed")
}

// ## Choosing the deliveries

// The Monday of the week that a row's `date` is in.
const monday_of_date: Sql = "date_trunc('week', date::timestamp)::date"

// The deliveries of this week, once it's recorded, and of each earlier week that has been billed. A
// skipped week's deliveries wait for their own week's bill.
fn in_billed_weeks(bookkeeper: Bookkeeper, week: Date) -> sql.Rows<Deliveries> {
  access.deliveries(bookkeeper).read_only().where("""
    date < {week}::date + 7
    and {monday_of_date} in (select billed_week.week from {access.billed_weeks(bookkeeper)})
    """)
}

data DeliveryKey is Row { date: Date, stall_id: Int }

// Chooses among the deliveries that are counted and not yet on a bill. It takes all of the week's
// own, and the oldest `max_late` of those that were counted too late for an earlier bill.
fn choose_deliveries(
  edit tx: Tx,
  bookkeeper: Bookkeeper,
  week: Date,
  max_late: Int,
) -> sql.Rows<Deliveries> {
  billable = in_billed_weeks(bookkeeper, week).where("sound is not null and bill_id is null")
  first_left = tx.one<DeliveryKey>("""
    select date, stall_id from {billable} where date < {week}
    order by date, stall_id offset {max_late} limit 1
    """)
    else return billable

  billable.where("""
    (date >= {week} or (date, stall_id) < ({first_left.date}::date, {first_left.stall_id}::bigint))
    """)
}

// ## Adding up

// The cups that one delivery is billed for.
data Mark { stall_id: Int, billed: Int }

// Each stall's total before any credit, by its id, and the marks for each date's deliveries.
data Charges { totals: Map<Int, Total> = Map(), marks: Map<Date, List<Mark>> = Map() }

data StallItem is Row { stall_id: Int, item: Item }

fn add_up(edit tx: Tx, deliveries: sql.Rows<Deliveries>, per_read: Int) -> Charges {
  var charges = Charges {}
  for stalls in stall_ranges(edit tx, deliveries, per_read) {
    rows = tx.all<StallItem>("""
      select * from {deliveries} where stall_id between {stalls.first} and {stalls.last}
      order by stall_id, date
      """)

    for of_stall in rows.chunks_by(each => each.stall_id) {
      charges.add_stall(of_stall[0].stall_id, of_stall.map(each => each.item))
    }
  }

  charges
}

fn Charges.add_stall(edit self, stall_id: Int, take items: List<Item>) {
  @totals[stall_id] = billing.bill(edit items)
  for item in items {
    billed = item.delivery.billed else panic("only counted deliveries were read")
    @marks.get_or_insert(item.date, []).push(Mark { stall_id, billed })
  }
}

// The stalls from one id to another.
data StallRange is Row { first: Int, last: Int }

// Splits the stalls so that each range has about `size` of these deliveries.
fn stall_ranges(edit tx: Tx, deliveries: sql.Rows<Deliveries>, size: Int) -> List<StallRange> {
  tx.all<StallRange>("""
    select min(stall_id) as first, max(stall_id) as last
    from (select stall_id, sum(count(*)) over (order by stall_id) as so_far
      from {deliveries} group by stall_id) as running
    group by ceil(so_far / {size}::bigint)
    """)
}

// All of these go on the next bills, whichever week those are for.
fn unbilled_credits(bookkeeper: Bookkeeper) -> sql.Writable<Credits, sql.Everyone> {
  access.credits(bookkeeper).where("bill_id is null")
}

data StallCredit is Row { stall_id: Int, amount: Money }

// What each stall's unbilled credits come to, by its id.
fn credit_amounts(edit tx: Tx, bookkeeper: Bookkeeper) -> Map<Int, Money> {
  rows = tx.all<StallCredit>("""
    select stall_id, sum(cups * price) as amount
    from {unbilled_credits(bookkeeper)} group by stall_id
    """)
  Map.of(rows, each => (each.stall_id, each.amount))
}

data NewBill is Row { stall_id: Int, week: Date, cups: Int, credit: Money, amount: Money }

// Returns a bill for each stall that has a total or a credit, oldest stall first.
fn new_bills(week: Date, totals: Map<Int, Total>, credits: Map<Int, Money>) -> List<NewBill> {
  stall_ids = Set.of(totals.keys() + credits.keys()).keys().sorted()
  stall_ids.map(stall_id => {
    total = totals.get(stall_id) else Total { cups: 0, amount: 0 }
    credit = credits.get(stall_id) else 0
    NewBill { stall_id, week, cups: total.cups, credit, amount: total.amount - credit }
  })
}

// ## Marking what was billed

// There's at most one for each stall.
fn bills_for(bookkeeper: Bookkeeper, week: Date) -> sql.Rows<Bills> {
  access.bills(bookkeeper).read_only().where("week = {week}")
}

// Other writes may be waiting for the bills, so a statement marks many deliveries. It searches its
// list for each one, so that's kept short.
const marks_per_update = 500

fn mark_deliveries(edit tx: Tx, bookkeeper: Bookkeeper, week: Date, marks: Map<Date, List<Mark>>) {
  bills = bills_for(bookkeeper, week)
  for date, of_date in marks {
    for chunk in of_date.chunks(marks_per_update) {
      (stall_ids, cups) = (chunk.map(mark => mark.stall_id), chunk.map(mark => mark.billed))
      tx.must_change("""
        update {access.deliveries(bookkeeper)}
        set billed = ({cups}::bigint[])[array_position({stall_ids}::bigint[], stall_id)],
          bill_id = (select id from {bills} where stall_id = delivery.stall_id)
        where date = {date} and stall_id = any({stall_ids})
        """)
    }
  }
}

fn mark_credits(edit tx: Tx, bookkeeper: Bookkeeper, week: Date) {
  bills = bills_for(bookkeeper, week)
  tx.execute("""
    update {unbilled_credits(bookkeeper)}
    set bill_id = (select id from {bills} where stall_id = credit.stall_id)
    """)
}

// ## The reply

// `awaiting_count` is how many deliveries were left for a later bill, for want of a count.
data BilledWeek is Json {
  week: Date,
  bills: Int,
  cups: Int,
  amount: Money,
  awaiting_count: Int,
  unbilled_weeks: List<Date>,
}

fn summarize(edit tx: Tx, bookkeeper: Bookkeeper, week: Date, bills: [NewBill]) -> BilledWeek {
  uncounted = in_billed_weeks(bookkeeper, week).where("awaits_count")
  BilledWeek {
    week,
    bills: bills.size,
    cups: bills.sum(bill => bill.cups),
    amount: bills.sum(bill => bill.amount),
    awaiting_count: row.required(tx.one<Int>("select count(*) from {uncounted}")),
    unbilled_weeks: unbilled_weeks_before(edit tx, bookkeeper, week),
  }
}

// A week in which no cups were sent has nothing to charge for, so it's left out.
fn unbilled_weeks_before(edit tx: Tx, bookkeeper: Bookkeeper, week: Date) -> List<Date> {
  tx.all<Date>("""
    select {monday_of_date} as week
    from {access.read_only_rounds(bookkeeper)} where date < {week} and cups > 0
    except select week from {access.billed_weeks(bookkeeper)}
    order by week
    """)
}

// ## Reading the bills

data Bill is Json, Row {
  id: Int,
  week: Date,
  stall_id: Int,
  stall: Text,
  cups: Int,
  credit: Money,
  amount: Money,
}

fn visible_bills(user: Reader) -> sql.Rows<Bill> {
  """
    select bill.*, stall.name as stall
    from {access.bills(user)} join {access.stalls(user)} on stall.id = bill.stall_id
    """
}

data Filter is http.Query { week: Date?, stall_id: Int? }

fn list_bills(user: Reader, edit tx: Tx, filter: Filter, paging: Paging) -> Page<Bill> {
  var bills = visible_bills(user)
  if filter.week is some(week) { bills = bills.where("week = {week}") }
  if filter.stall_id is some(id) { bills = bills.where("stall_id = {id}") }
  tx.page<Bill>(bills, "id", paging.page())
}

data BillLine is Json, Row { date: Date, cups: Int, price: Price, amount: Money }
data FullBill is Json { bill: Bill, lines: List<BillLine>, credits: List<BillLine> }

fn show_bill(user: Reader, edit tx: Tx, id: Int) -> FullBill {
  bill = error.found(tx.find<Bill>(visible_bills(user), id))
  lines = tx.all<BillLine>("""
    select date, billed as cups, price, billed * price as amount
    from {access.deliveries(user)} where bill_id = {id} order by date
    """)
  credits = tx.all<BillLine>("""
    select date, sum(cups)::bigint as cups, price, sum(cups) * price as amount
    from {access.read_only_credits(user)} where bill_id = {id} group by date, price order by date
    """)
  FullBill { bill, lines, credits }
}
