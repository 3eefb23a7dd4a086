// A stall gets nothing while it's paused. Pauses may overlap, and each goes by its first day.
import error
import json { Json }
import sql { Row }
import time { Date }
import server/db { Page, Tx }
import server/http
import server/verbs { Verbs }
import ./access { Orderer, Reader, User }
import ./calendar
import ./lists { Paging }
import ./rounds
import ./stalls

pub fn add_routes(edit router: http.Router<Text>) {
  router.query("GET /stalls/:id/pauses", list_pauses)
  router.change("PUT /stalls/:id/pauses/:first_day", set_pause)
  router.change("DELETE /stalls/:id/pauses/:first_day", remove_pause)
}

// Both days are part of the pause. With no last day, it lasts until it's changed or removed.
data Pause is Json, Row { first_day: Date, last_day: Date? }

// The pauses of any stall that cover this date.
pub fn covering<A>(user: User<A>, date: Date) -> sql.Rows<access.Pauses> {
  access.pauses(user)
    .where("first_day <= {date} and (last_day is null or last_day >= {date})")
    .read_only()
}

pub fn is_paused<A>(edit tx: Tx, user: User<A>, id: Int, date: Date) -> Bool {
  tx.one<Int>("select 1 from {covering(user, date)} where stall_id = {id} limit 1") is not none
}

fn list_pauses(user: Reader, edit tx: Tx, id: Int, paging: Paging) -> Page<Pause> {
  _ = stalls.find(edit tx, user, id)
  unfinished = access.pauses(user)
    .where("stall_id = {id} and (last_day is null or last_day >= {calendar.today()})")
  tx.page<Pause>(unfinished, "first_day", paging.page())
}

data PauseEnd is Json { last_day: Date? }

fn set_pause(user: Orderer, edit tx: Tx, id: Int, first_day: Date, end: PauseEnd) {
  _ = stalls.find(edit tx, user, id)
  if end.last_day is some(last_day) {
    error.check(first_day <= last_day, "A pause can't end before it begins.")
  }

  // One that has already begun can still be given another end.
  pauses = access.pauses(user)
  if tx.one<Pause>("select * from {pauses} where stall_id = {id} and first_day = {first_day}")
      is none {
    calendar.check_in_reach(first_day)
  }

  tx.execute("""
    insert into {pauses} (stall_id, first_day, last_day) values ({id}, {first_day}, {end.last_day})
    on conflict (stall_id, first_day) do update set last_day = excluded.last_day
    """)

  // It's too late to stop a delivery that has left. Failing undoes the insert.
  today = calendar.today()
  has_left = tx.one<Int>(
    "select 1 from {access.deliveries(user)} where stall_id = {id} and date = {today}"
  ) is not none
  if has_left and is_paused(edit tx, user, id, today) { fail rounds.already_sent() }
}

fn remove_pause(user: Orderer, edit tx: Tx, id: Int, first_day: Date) {
  tx.must_change(
    "delete from {access.pauses(user)} where stall_id = {id} and first_day = {first_day}"
  )
}
