// The cups that each stall is still owed, and settling them without a delivery.
import error
import json { Json }
import sql { Row }
import time { Date }
import server/db { Page, Tx }
import server/http { Created }
import server/verbs { Verbs }
import ./access { Bookkeeper, Orderer, Reader, User }
import ./billing { Item }
import ./ledger { Owed }
import ./lists { Paging }
import ./refusals
import ./retries
import ./units { DayCups, Money, Price }

pub fn add_routes(edit router: http.Router<Text>) {
  router.query("GET /owed", list_owed)
  router.change("POST /stalls/:id/declines", decline)
  router.change("POST /stalls/:id/credits", credit)
}

// Fails with 404 if there's no such stall, or if the caller is another stall.
pub fn load<A>(edit tx: Tx, user: User<A>, stall_id: Int) -> Owed {
  error.found(tx.one<Owed>("select * from {access.stalls(user)} where id = {stall_id}"))
}

pub fn save<A>(edit tx: Tx, user: User<A>, stall_id: Int, owed: Owed) {
  tx.must_change("""
    update {access.stalls(user)}
    set owed_free = {owed.free}, owed_chargeable = {owed.chargeable},
      cups_given_up = {owed.given_up}, cups_credited = {owed.credited}
    where id = {stall_id}
    """)
}

// Makeup cups that have been sent and not yet counted are `on_the_way`, and aren't in the others.
data OwedLine is Json, Row {
  stall_id: Int,
  stall: Text,
  free: Int,
  chargeable: Int,
  on_the_way: Int,
  given_up: Int,
  credited: Int,
}

fn list_owed(user: Reader, edit tx: Tx, paging: Paging) -> Page<OwedLine> {
  lines: sql.Rows<OwedLine> = """
    select id as stall_id, name as stall, owed_free as free, owed_chargeable as chargeable,
      cups_given_up as given_up, cups_credited as credited,
      (select coalesce(sum(delivery.free_makeup + delivery.chargeable_makeup), 0)::bigint
        from {access.deliveries(user)}
        where delivery.stall_id = stall.id and delivery.awaits_count) as on_the_way
    from {access.stalls(user)}
    """
  tx.page<OwedLine>(lines, "stall_id", paging.page())
}

// ## Settling

type CupsToSettle = Int where 1 <= it <= 1_000_000_000_000
data Settlement is Json { cups: CupsToSettle }

fn decline(user: Orderer, edit tx: Tx, id: Int, wanted: Settlement) {
  retries.keep_key_for_30_days(edit tx)
  var still_owed = load(edit tx, user, id)
  ledger.decline(edit still_owed, wanted.cups) catch refusal { fail refusals.to_error(refusal) }
  save(edit tx, user, id, still_owed)
}

data Credited is Json { cups: Int, amount: Money }

// A trigger adds each of these to its delivery's `credited`.
data NewCredit is Row { date: Date, stall_id: Int, cups: DayCups, price: Price }

fn credit(bookkeeper: Bookkeeper, edit tx: Tx, id: Int, wanted: Settlement) -> Created<Credited> {
  retries.keep_key_for_30_days(edit tx)
  var still_owed = load(edit tx, bookkeeper, id)
  ledger.credit(edit still_owed, wanted.cups) catch refusal { fail refusals.to_error(refusal) }

  items = tx.all<Item>("""
    select * from {access.deliveries(bookkeeper)}
    where stall_id = {id} and billed is not null order by date desc
    """)
  given = billing.credit(items, wanted.cups)
  rows = List.filled_by(items.size, i => NewCredit {
    date: items[i].date,
    stall_id: id,
    cups: given.cups[i],
    price: items[i].price,
  })

  _ = tx.insert_all(access.credits(bookkeeper), rows.filter(row => row.cups > 0))
  save(edit tx, bookkeeper, id, still_owed)
  Created(Credited { cups: wanted.cups, amount: given.amount })
}
