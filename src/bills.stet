// The bookkeeper's weekly bills. A week runs from Monday to Sunday, and goes by its Monday.
import error
import json { Json }
import settings
import sql { Row }
import time { Date }
import server/db { Page, Tx }
import server/http { Created }
import server/row
import server/verbs { Verbs }
import ./access { Bookkeeper, Deliveries, Reader }
import ./billing { Item, Total }
import ./calendar
import ./stalls { Paging }
import ./units { Money, Price }

pub fn add_routes(edit router: http.Router<Text>) {
  // This takes about a second for each 20,000 deliveries.
  router.with(http.Options { time_limit: 5m }, slow => slow.change("POST /bills", bill_week))
  router.query("GET /bills", list_bills)
  router.query("GET /bills/:id", show_bill)
}

// ## Making the bills

// Late counts can pile up without end, but a request's time and memory can't. So a billing takes no
// more than `late` of those deliveries, and reads about `batch` deliveries at a time.
pub data Limits { late: Int = 1_000_000, batch: Int = 40_000 }

data Week is Json { week: Date }

// `awaiting_count` is how many deliveries were left for a later bill, for want of a count.
data BilledWeek is Json {
  week: Date,
  bills: Int,
  cups: Int,
  amount: Money,
  awaiting_count: Int,
  unbilled_weeks: List<Date>,
}

data Unbilled is Row { stall_id: Int, item: Item }
data UnbilledCredit is Row { stall_id: Int, amount: Money }

// The total's amount is after the credit.
data NewBill is Row { stall_id: Int, week: Date, total: Total, credit: Money = 0 }

// The cups that one delivery is billed for.
data Mark { stall_id: Int, billed: Int }

fn bill_week(bookkeeper: Bookkeeper, edit tx: Tx, wanted: Week) -> Created<BilledWeek> {
  week = wanted.week
  error.check(week == week.monday(), "A week goes by its Monday.")
  if time.days_between(week, calendar.today()) < 7 {
    fail error.conflict("That week hasn't ended.", code: "week_not_over")
  }

  weeks = access.billed_weeks(bookkeeper)
  _ = tx.execute_one<Date>(
    "insert into {weeks} (week) values ({week}) on conflict (week) do nothing returning week"
  ) else fail error.conflict("That week has been billed.", code: "week_billed")

  // These are the week's own deliveries, and any that were counted too late for an earlier bill.
  due = access.deliveries(bookkeeper).where("""
    date < {week}::date + 7
    and date_trunc('week', date::timestamp)::date in (select billed_week.week from {weeks})
    """)
  limits = settings.Given<Limits>.get()
  counted = due.where("sound is not null and bill_id is null").read_only()
  taken = without_newest_late(edit tx, counted, week, limits.late)

  var by_stall = Map<Int, NewBill>(), marks = Map<Date, List<Mark>>()
  for batch in batches(edit tx, taken, limits.batch) {
    unbilled = tx.all<Unbilled>("""
      select * from {taken} where stall_id between {batch.first} and {batch.last}
      order by stall_id, date
      """)

    for of_stall in unbilled.chunks_by(each => each.stall_id) {
      stall_id = of_stall[0].stall_id
      var items = of_stall.map(each => each.item)
      by_stall[stall_id] = NewBill { stall_id, week, total: billing.bill(edit items) }
      for item in items {
        billed = item.delivery.billed else panic("only counted deliveries were read")
        marks.get_or_insert(item.date, []).push(Mark { stall_id, billed })
      }
    }
  }

  // Every credit that's waiting goes on these bills, whichever week they're for.
  credits = access.credits(bookkeeper).where("bill_id is null")
  for each in tx.all<UnbilledCredit>("""
    select stall_id, sum(cups * price) as amount from {credits} group by stall_id
    """) {
    empty = NewBill { stall_id: each.stall_id, week, total: Total { cups: 0, amount: 0 } }
    edit bill = by_stall.get_or_insert(each.stall_id, empty)
    bill.credit = each.amount
    bill.total.amount -= each.amount
  }

  bills = by_stall.values().sorted_by(bill => bill.stall_id)
  _ = tx.insert_all(access.bills(bookkeeper), bills)
  mark_billed(edit tx, bookkeeper, week, marks)
  tx.execute("""
    update {credits}
    set bill_id = (select bill.id from {access.bills(bookkeeper)}
      where bill.week = {week} and bill.stall_id = credit.stall_id)
    """)

  Created(BilledWeek {
    week,
    bills: bills.size,
    cups: bills.sum(bill => bill.total.cups),
    amount: bills.sum(bill => bill.total.amount),
    awaiting_count: row.required(tx.one<Int>("select count(*) from {due} where awaits_count")),
    unbilled_weeks: unbilled_weeks_before(edit tx, bookkeeper, week),
  })
}

// A week in which no cups were sent has nothing to charge for, so it's left out.
fn unbilled_weeks_before(edit tx: Tx, bookkeeper: Bookkeeper, week: Date) -> List<Date> {
  tx.all<Date>("""
    select date_trunc('week', date::timestamp)::date as week
    from {access.sent_dates(bookkeeper)} where date < {week} and cups > 0
    except select week from {access.billed_weeks(bookkeeper)}
    order by week
    """)
}

data DeliveryKey is Row { date: Date, stall_id: Int }

// Keeps all of the week's own deliveries, and the oldest of the late ones, up to `most` of those.
fn without_newest_late(
  edit tx: Tx,
  take deliveries: sql.Rows<Deliveries>,
  week: Date,
  most: Int,
) -> sql.Rows<Deliveries> {
  first_left = tx.one<DeliveryKey>("""
    select date, stall_id from {deliveries} where date < {week}
    order by date, stall_id offset {most} limit 1
    """)
    else return deliveries

  deliveries.where("""
    (date >= {week} or (date, stall_id) < ({first_left.date}::date, {first_left.stall_id}::bigint))
    """)
}

// The stalls from one id to another.
data Batch is Row { first: Int, last: Int }

// Splits the stalls so that each batch has about `size` of these deliveries.
fn batches(edit tx: Tx, deliveries: sql.Rows<Deliveries>, size: Int) -> List<Batch> {
  tx.all<Batch>("""
    select min(stall_id) as first, max(stall_id) as last
    from (select stall_id, sum(count(*)) over (order by stall_id) as so_far
      from {deliveries} group by stall_id) as counted
    group by ceil(so_far / {size}::bigint)
    """)
}

// Puts each delivery on its stall's bill for this week. Other writes may be waiting for the bills,
// so a statement marks many deliveries. It searches its list for each one, so that's kept short.
fn mark_billed(edit tx: Tx, bookkeeper: Bookkeeper, week: Date, marks: Map<Date, List<Mark>>) {
  for date, of_date in marks {
    for batch in of_date.chunks(500) {
      (stall_ids, cups) = (batch.map(mark => mark.stall_id), batch.map(mark => mark.billed))
      tx.must_change("""
        update {access.deliveries(bookkeeper)}
        set billed = ({cups}::bigint[])[array_position({stall_ids}::bigint[], stall_id)],
          bill_id = (select bill.id from {access.bills(bookkeeper)}
            where bill.week = {week} and bill.stall_id = delivery.stall_id)
        where date = {date} and stall_id = any({stall_ids})
        """)
    }
  }
}

// ## Reading them

data Bill is Json, Row {
  id: Int,
  week: Date,
  stall_id: Int,
  stall: Text,
  cups: Int,
  credit: Money,
  amount: Money,
}

fn visible_bills(user: Reader) -> sql.Rows<Bill> {
  """
    select bill.*, stall.name as stall
    from {access.bills(user)} join {access.stalls(user)} on stall.id = bill.stall_id
    """
}

data Filter is http.Query { week: Date?, stall_id: Int? }

fn list_bills(user: Reader, edit tx: Tx, filter: Filter, paging: Paging) -> Page<Bill> {
  var bills = visible_bills(user)
  if filter.week is some(week) { bills = bills.where("week = {week}") }
  if filter.stall_id is some(id) { bills = bills.where("stall_id = {id}") }
  tx.page<Bill>(bills, "id", paging.page())
}

data BillLine is Json, Row { date: Date, cups: Int, price: Price, amount: Money }
data FullBill is Json { bill: Bill, lines: List<BillLine>, credits: List<BillLine> }

fn show_bill(user: Reader, edit tx: Tx, id: Int) -> FullBill {
  bill = error.found(tx.find<Bill>(visible_bills(user), id))
  lines = tx.all<BillLine>("""
    select date, billed as cups, price, billed * price as amount
    from {access.deliveries(user)} where bill_id = {id} order by date
    """)
  credits = tx.all<BillLine>("""
    select date, sum(cups)::bigint as cups, price, sum(cups) * price as amount
    from {access.given_credits(user)} where bill_id = {id} group by date, price order by date
    """)
  FullBill { bill, lines, credits }
}
