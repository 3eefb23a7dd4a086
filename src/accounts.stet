// The office adds accounts, and hands out their tokens.
import error
import json { Json }
import sql { Row }
import server/auth
import server/db { Page, Tx }
import server/http { Created }
import server/row
import server/verbs { Verbs }
import ./access { Office, Role }
import ./lists { Paging }
import ./stalls { Name }

pub fn add_routes(edit router: http.Router<Text>) {
  router.change("POST /accounts", create_account)
  router.query("GET /accounts", list_accounts)

  // A token is never stored, so a retry can't be sent the same one. It gets a new one.
  router.change("POST /accounts/:id/token", replace_token, key: :ignored)
  router.change("DELETE /accounts/:id/token", revoke_token)
}

data NewAccount is Json { name: Name, role: Role, stall_id: Int? }
data Added is Json, Row { id: Int }

fn create_account(office: Office, edit tx: Tx, new: NewAccount) -> Created<Added> {
  error.check(
    (new.role == :stall) == (new.stall_id is not none),
    "A stall's account needs a stall_id, and no other account has one.",
  )

  if new.stall_id is some(id) { _ = stalls.find(edit tx, office, id) }

  Created(row.required(tx.execute_one<Added>("""
    insert into {access.accounts(office)} (name, role, stall_id)
    values ({new.name}, {new.role}, {new.stall_id}) returning *
    """)))
}

data Account is Json, Row { id: Int, name: Text, role: Role, stall_id: Int? }

fn list_accounts(office: Office, edit tx: Tx, paging: Paging) -> Page<Account> {
  tx.page<Account>(access.accounts(office), "id", paging.page())
}

// The account's last token stops working. `must_change` fails with 404 if no row matches.
fn replace_token(office: Office, edit tx: Tx, id: Int) -> http.Response {
  check_token_is_stored(id)
  token = auth.new_token()
  tx.must_change("update {access.accounts(office)} set token_hash = {token.hash} where id = {id}")
  http.json_with_token(201, "token", token)
}

fn revoke_token(office: Office, edit tx: Tx, id: Int) {
  check_token_is_stored(id)
  tx.must_change("update {access.accounts(office)} set token_hash = null where id = {id}")
}

fn check_token_is_stored(id: Int) {
  if id == access.admin_id {
    fail error.conflict(
      "To end the admin's token, restart the server with another ADMIN_TOKEN.",
      code: "token_is_a_setting",
    )
  }
}
