// The routes by which a stall says what it wants.
import error
import json { Json }
import sql { Row }
import time { Date }
import server/db { Page, Tx }
import server/http
import server/verbs { Verbs }
import ./access { Orderer, Reader }
import ./calendar
import ./demand { Pattern }
import ./lists { Paging }
import ./pauses
import ./rounds
import ./stalls
import ./units { Cups }

pub fn add_routes(edit router: http.Router<Text>) {
  router.query("GET /stalls/:id/pattern", show_pattern)
  router.change("PUT /stalls/:id/pattern", set_pattern)

  router.query("GET /stalls/:id/changes", list_changes)
  router.change("PUT /stalls/:id/changes/:date", set_change)
  router.change("DELETE /stalls/:id/changes/:date", remove_change)

  router.query("GET /stalls/:id/extras", list_extras)
  router.change("PUT /stalls/:id/extras/:date", set_extra)
  router.change("DELETE /stalls/:id/extras/:date", remove_extra)
}

// ## The weekly pattern

fn show_pattern(user: Reader, edit tx: Tx, id: Int) -> Pattern {
  error.found(tx.one<Pattern>("select * from {access.stalls(user)} where id = {id}"))
}

fn set_pattern(user: Orderer, edit tx: Tx, id: Int, new: Pattern) {
  tx.must_change("""
    update {access.stalls(user)}
    set monday = {new.monday}, tuesday = {new.tuesday}, wednesday = {new.wednesday},
      thursday = {new.thursday}, friday = {new.friday}, saturday = {new.saturday},
      sunday = {new.sunday}
    where id = {id}
    """)
}

// ## Changes and festival extras

// A change stands in for the pattern on one date, and an extra is added to that date's order.
type Kind = change | extra
Kind is Row

data Adjustment is Json, Row { date: Date, cups: Cups }
data NewAdjustment is Json { cups: Cups }

fn list_changes(user: Reader, edit tx: Tx, id: Int, paging: Paging) -> Page<Adjustment> {
  list_adjustments(edit tx, user, id, :change, paging)
}

fn set_change(user: Orderer, edit tx: Tx, id: Int, date: Date, new: NewAdjustment) {
  set_adjustment(edit tx, user, id, :change, date, new.cups)
}

fn remove_change(user: Orderer, edit tx: Tx, id: Int, date: Date) {
  remove_adjustment(edit tx, user, id, :change, date)
}

fn list_extras(user: Reader, edit tx: Tx, id: Int, paging: Paging) -> Page<Adjustment> {
  list_adjustments(edit tx, user, id, :extra, paging)
}

fn set_extra(user: Orderer, edit tx: Tx, id: Int, date: Date, new: NewAdjustment) {
  set_adjustment(edit tx, user, id, :extra, date, new.cups)
}

fn remove_extra(user: Orderer, edit tx: Tx, id: Int, date: Date) {
  remove_adjustment(edit tx, user, id, :extra, date)
}

fn list_adjustments(
  edit tx: Tx,
  user: Reader,
  id: Int,
  kind: Kind,
  paging: Paging,
) -> Page<Adjustment> {
  _ = stalls.find(edit tx, user, id)
  upcoming = access.adjustments(user)
    .where("stall_id = {id} and kind = {kind} and date >= {calendar.today()}")
  tx.page<Adjustment>(upcoming, "date", paging.page())
}

fn set_adjustment(edit tx: Tx, user: Orderer, id: Int, kind: Kind, date: Date, cups: Cups) {
  check_can_adjust(edit tx, user, id, date)

  // The pause would win, and the stall would wait for cups that aren't coming.
  if pauses.is_paused(edit tx, user, id, date) {
    fail error.conflict("The stall is paused on that date.", code: "paused")
  }

  tx.execute("""
    insert into {access.adjustments(user)} (stall_id, kind, date, cups)
    values ({id}, {kind}, {date}, {cups})
    on conflict (stall_id, kind, date) do update set cups = excluded.cups
    """)
}

fn remove_adjustment(edit tx: Tx, user: Orderer, id: Int, kind: Kind, date: Date) {
  check_can_adjust(edit tx, user, id, date)
  tx.must_change("""
    delete from {access.adjustments(user)} where stall_id = {id} and kind = {kind} and date = {date}
    """)
}

fn check_can_adjust(edit tx: Tx, user: Orderer, id: Int, date: Date) {
  _ = stalls.find(edit tx, user, id)
  calendar.check_in_reach(date)
  if rounds.is_sent(edit tx, user, date) { fail rounds.already_sent() }
}
