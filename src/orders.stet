// The routes by which a stall says what it wants.
import error
import server/db { Tx }
import server/http
import server/verbs { Verbs }
import ./access { Orderer, Reader }
import ./demand { Pattern }

pub fn add_routes(edit router: http.Router<Text>) {
  router.query("GET /stalls/:id/pattern", show_pattern)
  router.change("PUT /stalls/:id/pattern", set_pattern)
}

fn show_pattern(user: Reader, edit tx: Tx, id: Int) -> Pattern {
  error.found(tx.one<Pattern>("select * from {access.stalls(user)} where id = {id}"))
}

fn set_pattern(user: Orderer, edit tx: Tx, id: Int, new: Pattern) {
  tx.must_change("""
    update {access.stalls(user)}
    set monday = {new.monday}, tuesday = {new.tuesday}, wednesday = {new.wednesday},
      thursday = {new.thursday}, friday = {new.friday}, saturday = {new.saturday},
      sunday = {new.sunday}
    where id = {id}
    """)
}
