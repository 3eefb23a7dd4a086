import keys
import server/scenarios { anonymous }
import ./scenes { add_stall, office, with_server }

with scenarios, keys.Keys, keys.KeyChecks = scenes.fake_keys()

test "only the office hands out tokens, and a new token ends the last one" {
  with_server(() => {
    ann = add_stall("ann").keeper
    expect anonymous().post("/accounts/2/token", "").status() == 401
    expect ann.post("/accounts/2/token", "").status() == 403
    expect office().post("/accounts/2/token", "").status() == 201
    expect ann.post("/accounts/2/token", "").status() == 401
  })
}

test "a stall's account names a real stall, and no other account names one" {
  with_server(() => {
    _ = add_stall("ann")
    expect office().post("/accounts", `{"name":"bo","role":"stall"}`).status() == 400
    expect office().post("/accounts", `{"name":"bo","role":"stall","stall_id":9}`).status() == 404
    expect office().post("/accounts", `{"name":"bo","role":"carrier","stall_id":1}`).status() == 400
  })
}

test "the office finds a carrier who has left, and shuts them out" {
  with_server(() => {
    cal = scenes.add_account("cal", "carrier")
    expect office().get("/accounts").json_at("items.1") == `{"id":2,"name":"cal","role":"carrier"}`
    expect cal.get("/deliveries").status() == 200
    expect office().delete("/accounts/2/token").status() == 204
    expect cal.get("/deliveries").status() == 401
  })
}

test "the admin's token is a setting, so no route replaces or revokes it" {
  with_server(() => {
    expect office().get("/accounts").json_at("items.0") == `{"id":1,"name":"admin","role":"office"}`
    reply = office().call(each("POST", "DELETE"), "/accounts/1/token", "")
    expect reply.status() == 409 and reply.text_at("code") == "token_is_a_setting"
  })
}
