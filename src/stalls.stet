// The tea stalls, with the price that each pays and the cups that it can store.
import error
import json { Json }
import sql { Row }
import time { Date }
import server/db { Page, Tx }
import server/http { Created }
import server/row
import server/row_ids { Id }
import server/verbs { Verbs }
import ./access { Office, Orderer, Reader, Stalls, User }
import ./calendar
import ./lists { Paging }
import ./units { Cups, Price }

pub fn add_routes(edit router: http.Router<Text>) {
  router.change("POST /stalls", create_stall)
  router.query("GET /stalls", list_stalls)
  router.query("GET /stalls/:id", show_stall)
  router.change("PUT /stalls/:id/price", set_price)
  router.change("POST /stalls/:id/price-corrections", correct_price)
  router.change("PUT /stalls/:id/storage", set_storage)
  router.change("PUT /stalls/:id/carry-over", set_carry_over)
  router.change("DELETE /stalls/:id/carry-over", remove_carry_over)
}

pub type Name = Text where 1 <= it.char_count() <= 100

// `carry_over` is the most chargeable cups that it wants to be owed going into a round.
pub data Stall is Json, Row {
  id: Id<Stalls>,
  name: Name,
  price: Price,
  storage: Cups,
  carry_over: Cups?,
}

// Fails with 404 if there's no such stall, or if the caller is another stall.
pub fn find<A>(edit tx: Tx, user: User<A>, id: Int) -> Stall {
  error.found(tx.find<Stall>(access.stalls(user), id))
}

data NewStall is Json { name: Name, price: Price, storage: Cups }

// A round and a week's bills each handle all of the stalls in one transaction.
const max_stalls = 10_000

fn create_stall(office: Office, edit tx: Tx, new: NewStall) -> Created<Stall> {
  if row.required(tx.one<Int>("select count(*) from {access.stalls(office)}")) >= max_stalls {
    fail error.conflict("There's no room for another stall.", code: "too_many_stalls")
  }

  Created(row.required(tx.execute_one<Stall>("""
    insert into {access.stalls(office)} (name, price, storage)
    values ({new.name}, {new.price}, {new.storage}) returning *
    """)))
}

fn list_stalls(user: Reader, edit tx: Tx, paging: Paging) -> Page<Stall> {
  tx.page<Stall>(access.stalls(user), "id", paging.page())
}

fn show_stall(user: Reader, edit tx: Tx, id: Int) -> Stall { find(edit tx, user, id) }

data NewPrice is Json { price: Price }

fn set_price(office: Office, edit tx: Tx, id: Int, new: NewPrice) {
  tx.must_change("update {access.stalls(office)} set price = {new.price} where id = {id}")
}

data Correction is Json { price: Price, from: Date }

// `already_billed` is how many deliveries were left at another price, if any were.
data Corrected is Json { deliveries: Int, already_billed: Int? }

fn correct_price(office: Office, edit tx: Tx, id: Int, new: Correction) -> Created<Corrected> {
  // It has no way to the stock, or to what was ordered for a date.
  claim never uses access.stock
  claim never uses access.adjustments
  claim never uses access.pauses

  // The statements count back from today, since Postgres won't read a date in the year 0.
  today = calendar.today()
  days_back = time.days_between(new.from, today)
  error.check(days_back >= 0, "A correction can't begin after today.")
  set_price(office, edit tx, id, NewPrice { price: new.price })

  mispriced = access.deliveries(office).where("""
    stall_id = {id} and date >= {today}::date - {days_back}::int and price <> {new.price}
    """)

  // A bill never changes, and its cups are credited at the price that they were billed.
  changed = tx.execute_and_count("update {mispriced} set price = {new.price} where bill_id is null")
  left = row.required(tx.one<Int>("select count(*) from {mispriced}"))
  Created(Corrected { deliveries: changed, already_billed: if left > 0 { left } else { none } })
}

data NewStorage is Json { storage: Cups }

fn set_storage(user: Orderer, edit tx: Tx, id: Int, new: NewStorage) {
  tx.must_change("update {access.stalls(user)} set storage = {new.storage} where id = {id}")
}

data NewCarryOver is Json { cups: Cups }

fn set_carry_over(user: Orderer, edit tx: Tx, id: Int, new: NewCarryOver) {
  tx.must_change("update {access.stalls(user)} set carry_over = {new.cups} where id = {id}")
}

fn remove_carry_over(user: Orderer, edit tx: Tx, id: Int) {
  tx.must_change("update {access.stalls(user)} set carry_over = null where id = {id}")
}
