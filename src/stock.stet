// The fired cups that are ready to go. Firings add to them, and rounds take from them.
import error
import json { Json }
import sql { Row }
import time { Date }
import server/db { Page, Tx }
import server/http { Created }
import server/row
import server/verbs { Verbs }
import ./access { Office }
import ./calendar
import ./lists { Paging }
import ./retries
import ./units { ManyCups }

pub fn add_routes(edit router: http.Router<Text>) {
  router.change("POST /firings", add_firing)
  router.query("GET /firings", list_firings)
  router.query("GET /stock", show_stock)
  router.change("PUT /stock", take_stock)
}

data Stock is Json { cups: ManyCups }

pub fn cups(edit tx: Tx, office: Office) -> ManyCups {
  row.required(tx.one<ManyCups>("select cups from {access.stock(office)}"))
}

// `more` is negative for cups that are taken out.
pub fn add(edit tx: Tx, office: Office, more: Int) {
  total = ManyCups.of(cups(edit tx, office) + more)
    else fail error.conflict("The stock would be out of range.", code: "stock_out_of_range")
  tx.must_change("update {access.stock(office)} set cups = {total}")
}

data NewFiring is Json { cups: ManyCups }
data Firing is Json, Row { id: Int, date: Date, cups: ManyCups }

fn add_firing(office: Office, edit tx: Tx, new: NewFiring) -> Created<Firing> {
  retries.keep_key_for_30_days(edit tx)
  add(edit tx, office, new.cups)
  Created(row.required(tx.execute_one<Firing>("""
    insert into {access.firings(office)} (date, cups) values ({calendar.today()}, {new.cups})
    returning *
    """)))
}

fn list_firings(office: Office, edit tx: Tx, paging: Paging) -> Page<Firing> {
  tx.page<Firing>(access.firings(office), "id desc", paging.page())
}

fn show_stock(office: Office, edit tx: Tx) -> Stock { Stock { cups: cups(edit tx, office) } }

// A count of the yard puts right any cups that broke there, came back, or were entered wrongly.
fn take_stock(office: Office, edit tx: Tx, counted: Stock) {
  correction = counted.cups - cups(edit tx, office)
  tx.execute("""
    insert into {access.stocktakes(office)} (date, correction)
    values ({calendar.today()}, {correction})
    """)
  tx.must_change("update {access.stock(office)} set cups = {counted.cups}")
}
