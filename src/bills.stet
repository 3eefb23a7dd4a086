// The bookkeeper's weekly bills. A week runs from Monday to Sunday, and goes by its Monday.
import error
import json { Json }
import sql { Row }
import time { Date }
import server/db { Page, Tx }
import server/http { Created }
import server/row
import server/verbs { Verbs }
import ./access { Bookkeeper, Reader }
import ./billing { Item, Total }
import ./calendar
import ./stalls { Paging }
import ./units { Money, Price }

pub fn add_routes(edit router: http.Router<Text>) {
  // This takes about a second for each thousand stalls.
  router.with(http.Options { time_limit: 5m }, slow => slow.change("POST /bills", bill_week))
  router.query("GET /bills", list_bills)
  router.query("GET /bills/:id", show_bill)
}

// ## Making the bills

data Week is Json { week: Date }

// `awaiting_count` is how many deliveries were left for a later bill.
data BilledWeek is Json { week: Date, bills: Int, cups: Int, amount: Money, awaiting_count: Int }

data Unbilled is Row { stall_id: Int, item: Item }

fn bill_week(bookkeeper: Bookkeeper, edit tx: Tx, wanted: Week) -> Created<BilledWeek> {
  week = wanted.week
  error.check(week == week.monday(), "A week goes by its Monday.")
  if time.days_between(week, calendar.today()) < 7 {
    fail error.conflict("That week hasn't ended.", code: "week_not_over")
  }

  weeks = access.billed_weeks(bookkeeper)
  _ = tx.execute_one<Date>(
    "insert into {weeks} (week) values ({week}) on conflict (week) do nothing returning week"
  ) else fail error.conflict("That week has been billed.", code: "week_billed")

  // These are the week's own deliveries, and any that were counted too late for an earlier bill.
  due = access.deliveries(bookkeeper).where("""
    date < {week}::date + 7
    and date_trunc('week', date::timestamp)::date in (select billed_week.week from {weeks})
    """)
  unbilled = tx.all<Unbilled>("""
    select * from {due} where sound is not null and bill_id is null order by stall_id, date
    """)

  var totals = List<Total>()
  for of_stall in unbilled.chunks_by(each => each.stall_id) {
    totals.push(
      bill_stall(edit tx, bookkeeper, week, of_stall[0].stall_id, of_stall.map(each => each.item))
    )
  }

  Created(BilledWeek {
    week,
    bills: totals.size,
    cups: totals.sum(total => total.cups),
    amount: totals.sum(total => total.amount),
    awaiting_count: row.required(tx.one<Int>("select count(*) from {due} where awaits_count")),
  })
}

fn bill_stall(
  edit tx: Tx,
  bookkeeper: Bookkeeper,
  week: Date,
  stall_id: Int,
  take items: List<Item>,
) -> Total {
  total = billing.bill(edit items)
  bill_id = row.required(tx.execute_one<Int>("""
    insert into {access.bills(bookkeeper)} (stall_id, week, cups, amount)
    values ({stall_id}, {week}, {total.cups}, {total.amount}) returning id
    """))

  for item in items {
    tx.must_change("""
      update {access.deliveries(bookkeeper)} set bill_id = {bill_id}, billed = {item.delivery.billed}
      where date = {item.date} and stall_id = {stall_id}
      """)
  }

  total
}

// ## Reading them

data Bill is Json, Row { id: Int, week: Date, stall_id: Int, stall: Text, cups: Int, amount: Money }

fn visible_bills(user: Reader) -> sql.Rows<Bill> {
  """
    select bill.*, stall.name as stall
    from {access.bills(user)} join {access.stalls(user)} on stall.id = bill.stall_id
    """
}

data Filter is http.Query { week: Date?, stall_id: Int? }

fn list_bills(user: Reader, edit tx: Tx, filter: Filter, paging: Paging) -> Page<Bill> {
  var bills = visible_bills(user)
  if filter.week is some(week) { bills = bills.where("week = {week}") }
  if filter.stall_id is some(id) { bills = bills.where("stall_id = {id}") }
  tx.page<Bill>(bills, "id", paging.page())
}

data BillLine is Json, Row { date: Date, cups: Int, price: Price, amount: Money }
data FullBill is Json { bill: Bill, lines: List<BillLine> }

fn show_bill(user: Reader, edit tx: Tx, id: Int) -> FullBill {
  bill = error.found(tx.find<Bill>(visible_bills(user), id))
  lines = tx.all<BillLine>("""
    select date, billed as cups, price, billed * price as amount
    from {access.deliveries(user)} where bill_id = {id} order by date
    """)
  FullBill { bill, lines }
}
