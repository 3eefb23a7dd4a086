import keys
import server/scenarios { anonymous }
import ./scenes { add_stall, office, with_server }

with scenarios, keys.Keys, keys.KeyChecks = scenes.fake_keys()

test "only the office hands out tokens, and a new token ends the last one" {
  with_server(() => {
    ann = add_stall("ann").keeper
    expect anonymous().post("/accounts/2/token", "").status() == 401
    expect ann.post("/accounts/2/token", "").status() == 403
    expect office().post("/accounts/2/token", "").status() == 201
    expect ann.post("/accounts/2/token", "").status() == 401
  })
}

test "a stall's account names a real stall, and no other account names one" {
  with_server(() => {
    _ = add_stall("ann")
    expect office().post("/accounts", `{"name":"bo","role":"stall"}`).status() == 400
    expect office().post("/accounts", `{"name":"bo","role":"stall","stall_id":9}`).status() == 404
    expect office().post("/accounts", `{"name":"bo","role":"carrier","stall_id":1}`).status() == 400
  })
}

test "the office finds a carrier who has left, and shuts them out" {
  with_server(() => {
    cal = scenes.add_account("cal", "carrier")
    expect office().get("/accounts").json_at("items.1") == `{"id":2,"name":"cal","role":"carrier"}`
    expect cal.get("/deliveries").status() == 200
    expect office().delete("/accounts/2/token").status() == 204
    expect cal.get("/deliveries").status() == 401
  })
}

test "the admin's token is a setting, so no route replaces or revokes it" {
  with_server(() => {
    expect office().get("/accounts").json_at("items.0") == `{"id":1,"name":"admin","role":"office"}`
    reply = office().call(each("POST", "DELETE"), "/accounts/1/token", "")
    expect reply.status() == 409 and reply.text_at("code") == "token_is_a_setting"
  })
}

test "an account's token stops working exactly when the office is told that it has" {
  with_server(() => {
    holders = [office(), add_stall("ann").keeper]
      + ["carrier", "bookkeeper", "office"].map(role => scenes.add_account("a {role}", role))
    accounts = office().get("/accounts")
    expect accounts.int_at("items.size") == holders.size

    chosen = each(0..5)
    id = accounts.int_at("items.{chosen}.id")
    is_done = office().call(each("POST", "DELETE"), "/accounts/{id}/token", "").status() < 300
    expect is_done or chosen == 0
    for i, holder in holders {
      expect holder.get("/deliveries").status() == if is_done and i == chosen { 401 } else { 200 }
    }
  })
}
