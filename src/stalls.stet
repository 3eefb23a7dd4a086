// The tea stalls, with the price that each pays and the cups that it can store.
import error
import json { Json }
import sql { Row }
import server/db { Tx }
import server/http { Created }
import server/row
import server/row_ids { Id }
import server/verbs { Verbs }
import ./access { Office, Stalls, User }
import ./units { Cups, Price }

pub fn add_routes(edit router: http.Router<Text>) { router.change("POST /stalls", add_stall) }

pub type Name = Text where 1 <= it.char_count() <= 100

pub data Stall is Json, Row { id: Id<Stalls>, name: Name, price: Price, storage: Cups }

// Fails with 404 if there's no such stall, or if the caller is another stall.
pub fn find<A>(edit tx: Tx, user: User<A>, id: Int) -> Stall {
  error.found(tx.find<Stall>(access.stalls(user), id))
}

data NewStall is Json { name: Name, price: Price, storage: Cups }

fn add_stall(office: Office, edit tx: Tx, new: NewStall) -> Created<Stall> {
  Created(row.required(tx.execute_one<Stall>("""
    insert into {access.stalls(office)} (name, price, storage)
    values ({new.name}, {new.price}, {new.storage}) returning *
    """)))
}
