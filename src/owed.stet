// The cups that each stall is still owed.
import json { Json }
import sql { Row }
import server/db { Page, Tx }
import server/http
import server/row
import server/verbs { Verbs }
import ./access { Reader, User }
import ./ledger { Owed }
import ./stalls { Paging }

pub fn add_routes(edit router: http.Router<Text>) { router.query("GET /owed", list_owed) }

pub fn load<A>(edit tx: Tx, user: User<A>, stall_id: Int) -> Owed {
  row.required(tx.one<Owed>("select * from {access.stalls(user)} where id = {stall_id}"))
}

pub fn save<A>(edit tx: Tx, user: User<A>, stall_id: Int, owed: Owed) {
  tx.must_change("""
    update {access.stalls(user)} set owed_free = {owed.free}, owed_chargeable = {owed.chargeable}
    where id = {stall_id}
    """)
}

// Makeup cups that have been sent and not yet counted are `on_the_way`, and aren't in the others.
data OwedLine is Json, Row {
  stall_id: Int,
  stall: Text,
  free: Int,
  chargeable: Int,
  on_the_way: Int,
}

fn list_owed(user: Reader, edit tx: Tx, paging: Paging) -> Page<OwedLine> {
  lines: sql.Rows<OwedLine> = """
    select id as stall_id, name as stall, owed_free as free, owed_chargeable as chargeable,
      (select coalesce(sum(delivery.free_makeup + delivery.chargeable_makeup), 0)::bigint
        from {access.deliveries(user)}
        where delivery.stall_id = stall.id and delivery.awaits_count) as on_the_way
    from {access.stalls(user)}
    """
  tx.page<OwedLine>(lines, "stall_id", paging.page())
}
