// What each stall was sent, and the carrier's count of what arrived.
import error
import json { Json }
import sql { Row }
import time { Date }
import server/db { Page, Tx }
import server/http
import server/verbs { Verbs }
import ./access { AnyRole, Carrier }
import ./calendar
import ./ledger { Count, Counter, Delivery }
import ./lists { Paging }
import ./owed
import ./refusals

pub fn add_routes(edit router: http.Router<Text>) {
  router.query("GET /deliveries", list_deliveries)
  router.change("PUT /deliveries/:date/:stall_id/count", record_count)
}

data DeliveryLine is Json, Row {
  date: Date,
  stall_id: Int,
  stall: Text,
  ordered: Int,
  share: Int,
  free_makeup: Int,
  chargeable_makeup: Int,
  sent: Int,
  awaits_count: Bool,
  sound: Int?,
  broken: Int?,
  counted_by: Int?,
  billed: Int?,
}

data Filter is http.Query { date: Date?, stall_id: Int?, awaits_count: Bool? }

fn list_deliveries(
  user: AnyRole,
  edit tx: Tx,
  filter: Filter,
  paging: Paging,
) -> Page<DeliveryLine> {
  var lines: sql.Rows<DeliveryLine> = """
    select delivery.*, stall.name as stall
    from {access.deliveries(user)} join {access.stalls(user)} on stall.id = delivery.stall_id
    """
  if filter.date is some(date) { lines = lines.where("date = {date}") }
  if filter.stall_id is some(id) { lines = lines.where("stall_id = {id}") }
  if filter.awaits_count is some(awaits) { lines = lines.where("awaits_count = {awaits}") }
  tx.page<DeliveryLine>(lines, "date, stall_id", paging.page())
}

// A later count replaces this one, which is how cups that are found broken afterward are reported.
fn record_count(carrier: Carrier, edit tx: Tx, date: Date, stall_id: Int, count: Count) {
  deliveries = access.deliveries(carrier).where("date = {date} and stall_id = {stall_id}")
  var delivery = error.found(tx.one<Delivery>("select * from {deliveries}"))
  var still_owed = owed.load(edit tx, carrier, stall_id)
  by: Counter = if access.is_office(carrier) {
    :office
  } else {
    :carrier(days_after: time.days_between(date, calendar.today()))
  }

  ledger.record(edit still_owed, edit delivery, count, by) catch refusal {
    fail refusals.to_error(refusal)
  }

  owed.save(edit tx, carrier, stall_id, still_owed)
  tx.must_change("""
    update {deliveries}
    set sound = {delivery.sound}, broken = {delivery.broken}, counted_by = {carrier.id}
    """)
}
