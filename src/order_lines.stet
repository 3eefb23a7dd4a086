// Turns the stalls' patterns, pauses, changes and extras into a date's order lines.
import json { Json }
import sql { Row }
import time { Date }
import server/db { Tx }
import server/http
import server/verbs { Verbs }
import ./access { Reader, User }
import ./calendar
import ./demand { Exceptions, Pattern }
import ./ledger { Owed }
import ./pauses
import ./rounds
import ./stalls { Stall }
import ./units { Cups, DayCups }

pub fn add_routes(edit router: http.Router<Text>) {
  router.query("GET /order-lines/:date", show_order_lines)
}

data StandingOrder is Row { stall: Stall, owed: Owed, pattern: Pattern, exceptions: Exceptions }

// `usual` is the pattern's cups for that weekday, whatever was ordered.
pub data Order { stall: Stall, owed: Owed, cups: DayCups, usual: Cups }

// Returns an order for each stall that wants cups on this date, oldest stall first.
pub fn orders_on<A>(edit tx: Tx, user: User<A>, date: Date) -> List<Order> {
  adjustments = access.adjustments(user).where("date = {date}")
  standing_orders = tx.all<StandingOrder>("""
    select stall.*,
      exists (select 1 from {pauses.covering(user, date)} where pause.stall_id = stall.id) as is_paused,
      change.cups as change,
      coalesce(extra.cups, 0) as extra
    from {access.stalls(user)}
    left join {adjustments} change on change.stall_id = stall.id and change.kind = 'change'
    left join {adjustments} extra on extra.stall_id = stall.id and extra.kind = 'extra'
    order by stall.id
    """)

  standing_orders
    .map(each => Order {
      stall: each.stall,
      owed: each.owed,
      cups: demand.cups_ordered(each.pattern, date, each.exceptions),
      usual: each.pattern.cups_on(date),
    })
    .filter(order => order.cups > 0)
}

data OrderLine is Json, Row { stall_id: Int, stall: Text, cups: DayCups }
data OrderLines is Json { date: Date, cups: Int, lines: List<OrderLine> }

fn show_order_lines(user: Reader, edit tx: Tx, date: Date) -> OrderLines {
  lines = if rounds.is_sent(edit tx, user, date) {
    lines_as_sent(edit tx, user, date)
  } else {
    lines_so_far(edit tx, user, date)
  }

  OrderLines { date, cups: lines.sum(line => line.cups), lines }
}

fn lines_as_sent(edit tx: Tx, user: Reader, date: Date) -> List<OrderLine> {
  tx.all<OrderLine>("""
    select stall_id, stall.name as stall, ordered as cups
    from {access.deliveries(user)} join {access.stalls(user)} on stall.id = stall_id
    where date = {date} order by stall_id
    """)
}

fn lines_so_far(edit tx: Tx, user: Reader, date: Date) -> List<OrderLine> {
  calendar.check_in_reach(date)
  orders_on(edit tx, user, date).map(order => OrderLine {
    stall_id: order.stall.id.value,
    stall: order.stall.name,
    cups: order.cups,
  })
}
