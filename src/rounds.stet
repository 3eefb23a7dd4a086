// A round is one day's deliveries. Sending it fixes that day's order lines, and shares out the
// stock.
import error
import json { Json }
import sql { Row }
import time { Date }
import server/db { Tx }
import server/http { Created }
import server/verbs { Verbs }
import ./access { Office, User }
import ./calendar
import ./ledger { Delivery, Owed }
import ./order_lines
import ./owed
import ./refusals
import ./sharing { Need }
import ./stock
import ./units { Cups, ManyCups, Price }

pub fn add_routes(edit router: http.Router<Text>) {
  // Other writes are only held up for a fifth of the time, so after the bills these may have to
  // wait for their turn.
  router.with(http.Options { time_limit: 5m }, slow => {
    slow.change("POST /rounds", send_round)
    slow.change("DELETE /rounds/:date", recall_round)
  })
}

pub fn is_sent<A>(edit tx: Tx, user: User<A>, date: Date) -> Bool {
  tx.one<Date>("select date from {access.read_only_rounds(user)} where date = {date}") is not none
}

// `at_most` holds the rest of the stock back, as when one firing has to last for several wet days.
data NewRound is Json { date: Date, at_most: ManyCups? }
data Round is Json { date: Date, stalls: Int, ordered: Int, sent: Int, left_in_stock: Int }

// A delivery keeps the storage that the stall had when it was sent, and the price unless that's
// corrected.
data NewDelivery is Row {
  date: Date,
  stall_id: Int,
  price: Price,
  storage: Cups,
  delivery: Delivery,
}

fn send_round(office: Office, edit tx: Tx, new: NewRound) -> Created<Round> {
  date = new.date
  check_is_today(date)
  if is_sent(edit tx, office, date) { fail already_sent() }

  in_stock = stock.cups(edit tx, office)
  supply = min(in_stock, new.at_most else in_stock)
  orders = order_lines.orders_on(edit tx, office, date)
  needs = orders.map(order => {
    var carried = copy order.owed
    ledger.carry_over(edit carried, order.stall.carry_over)
    Need { ordered: order.cups, usual: order.usual, storage: order.stall.storage, owed: carried }
  })

  loads = sharing.share_out(supply, needs)

  var rows = List<NewDelivery>()
  for i, order in orders {
    stall_id = order.stall.id.value
    var still_owed = copy needs[i].owed
    delivery = ledger.send(edit still_owed, order.cups, loads[i])
    if still_owed != order.owed { owed.save(edit tx, office, stall_id, still_owed) }
    rows.push(NewDelivery {
      date,
      stall_id,
      price: order.stall.price,
      storage: order.stall.storage,
      delivery,
    })
  }

  sent = loads.sum(load => load.total())
  stock.add(edit tx, office, -sent)
  tx.execute("insert into {access.rounds(office)} (date, cups) values ({date}, {sent})")
  _ = tx.insert_all(access.deliveries(office), rows)

  Created(Round {
    date,
    stalls: orders.size,
    ordered: orders.sum(order => order.cups),
    sent,
    left_in_stock: in_stock - sent,
  })
}

data SentDelivery is Row { stall_id: Int, owed: Owed, delivery: Delivery }

// `cups` are those that the round had sent. If they weren't `restocked`, stock has to be taken
// again.
data Recalled is Json { cups: Int, restocked: Bool }

// Undoes a round that was sent too soon, as before the day's firing was entered.
fn recall_round(office: Office, edit tx: Tx, date: Date) -> Recalled {
  if not is_sent(edit tx, office, date) { fail error.not_found() }
  check_is_today(date)

  in_round = access.deliveries(office).where("date = {date}")
  rows = tx.all<SentDelivery>("""
    select delivery.*, owed_free, owed_chargeable, cups_given_up, cups_credited
    from {in_round} join {access.stalls(office)} on stall.id = stall_id order by stall_id
    """)

  for each in rows {
    var still_owed = copy each.owed
    ledger.recall(edit still_owed, each.delivery) catch refusal { fail refusals.to_error(refusal) }
    if still_owed != each.owed { owed.save(edit tx, office, each.stall_id, still_owed) }
  }

  // Nobody can tell whether a later stocktake counted these cups, so its count is left to stand.
  cups = rows.sum(each => each.delivery.load.total())
  restocked = not has_later_stocktake(edit tx, office, date)
  if restocked { stock.add(edit tx, office, cups) }

  tx.execute("delete from {in_round}")
  tx.must_change("delete from {access.rounds(office)} where date = {date}")
  Recalled { cups, restocked }
}

// Whether any stocktake was entered after this date's round was sent. The one that the migration
// `create_stocktake` adds counts too, so this is true of all of the first release's rounds.
fn has_later_stocktake(edit tx: Tx, office: Office, date: Date) -> Bool {
  tx.one<Int>("""
    select id from {access.read_only_stocktakes(office)}
    where id > (select round.last_stocktake from {access.rounds(office)} where round.date = {date})
    limit 1
    """)
    is not none
}

// An earlier round would shut out last-minute changes, and a later one would use the wrong pattern.
fn check_is_today(date: Date) {
  if date != calendar.today() {
    fail error.conflict("That can only be done on the round's own date.", code: "not_today")
  }
}

pub fn already_sent() -> error.Error {
  error.conflict("That date's round has been sent.", code: "round_sent")
}
