// A round is one day's deliveries. Sending it fixes that day's order lines, and shares out the
// stock.
import error
import json { Json }
import sql { Row }
import time { Date }
import server/db { Tx }
import server/http { Created }
import server/verbs { Verbs }
import ./access { Office, User }
import ./calendar
import ./ledger { Delivery }
import ./order_lines
import ./owed
import ./sharing { Need }
import ./stock
import ./units { Cups, ManyCups, Price }

pub fn add_routes(edit router: http.Router<Text>) { router.change("POST /rounds", send_round) }

pub fn is_sent<A>(edit tx: Tx, user: User<A>, date: Date) -> Bool {
  tx.one<Date>("select date from {access.sent_dates(user)} where date = {date}") is not none
}

// `at_most` holds the rest of the stock back, as when one firing has to last for several wet days.
data NewRound is Json { date: Date, at_most: ManyCups? }
data Round is Json { date: Date, stalls: Int, ordered: Int, sent: Int, left_in_stock: Int }

// A delivery keeps the price and the storage that the stall had when it was sent.
data NewDelivery is Row {
  date: Date,
  stall_id: Int,
  price: Price,
  storage: Cups,
  delivery: Delivery,
}

fn send_round(office: Office, edit tx: Tx, new: NewRound) -> Created<Round> {
  date = new.date
  check_is_today(date)
  if is_sent(edit tx, office, date) { fail already_sent() }

  in_stock = stock.cups(edit tx, office)
  supply = min(in_stock, new.at_most else in_stock)
  orders = order_lines.orders_on(edit tx, office, date)
  needs = orders.map(order => Need {
    ordered: order.cups,
    storage: order.stall.storage,
    owed: order.owed,
  })

  loads = sharing.share_out(supply, needs)

  var deliveries = List<NewDelivery>()
  for i, order in orders {
    stall_id = order.stall.id.value
    var still_owed = copy order.owed
    delivery = ledger.send(edit still_owed, order.cups, loads[i])
    if still_owed != order.owed { owed.save(edit tx, office, stall_id, still_owed) }
    deliveries.push(NewDelivery {
      date,
      stall_id,
      price: order.stall.price,
      storage: order.stall.storage,
      delivery,
    })
  }

  sent = loads.sum(load => load.total())
  stock.add(edit tx, office, -sent)
  tx.execute("insert into {access.rounds(office)} (date) values ({date})")
  _ = tx.insert_all(access.deliveries(office), deliveries)

  Created(Round {
    date,
    stalls: orders.size,
    ordered: orders.sum(order => order.cups),
    sent,
    left_in_stock: in_stock - sent,
  })
}

// An earlier round would shut out last-minute changes, and a later one would use the wrong pattern.
fn check_is_today(date: Date) {
  if date != calendar.today() {
    fail error.conflict("That can only be done on the round's own date.", code: "not_today")
  }
}

pub fn already_sent() -> error.Error {
  error.conflict("That date's round has been sent.", code: "round_sent")
}
