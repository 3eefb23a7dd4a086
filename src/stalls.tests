import keys
import server/scenarios
import ./scenes { add_account, add_stall, office, with_server }

with scenarios, keys.Keys, keys.KeyChecks = scenes.fake_keys()

test "the office adds a stall, at an exact price" {
  with_server(() => {
    added = office().post("/stalls", `{"name":"Ann's","price":0.85,"storage":300}`)
    expect added.status() == 201
    expect added.body == `{"id":1,"name":"Ann's","price":0.85,"storage":300}`
    for body in [
      `{"name":"a","price":0.855,"storage":300}`,
      `{"name":"a","price":-1,"storage":300}`,
      `{"name":"a","price":1,"storage":-1}`,
      `{"name":"","price":1,"storage":300}`,
    ] {
      expect office().post("/stalls", body).status() == 400
    }
  })
}

test "a stall says what it can store, and only the office sets its price" {
  with_server(() => {
    ann = add_stall("ann").keeper
    expect ann.put("/stalls/1/storage", `{"storage":120}`).status() == 204
    expect ann.put("/stalls/1/price", `{"price":0}`).status() == 403
    expect office().put("/stalls/1/price", `{"price":2.25}`).status() == 204
    expect ann.get("/stalls/1").body == `{"id":1,"name":"ann","price":2.25,"storage":120}`
  })
}

test "a stall sees and changes only itself" {
  with_server(() => {
    (ann, bo) = (add_stall("ann"), add_stall("bo"))
    expect bo.keeper.get("/stalls/{ann.id}").status() == 404
    expect bo.keeper.put("/stalls/{ann.id}/storage", `{"storage":1}`).status() == 404
    expect bo.keeper.get("/stalls").int_at("items.size") == 1
    expect add_account("bea", "bookkeeper").get("/stalls").int_at("items.size") == 2
    expect add_account("cal", "carrier").get("/stalls").status() == 403
  })
}

test "a stall sets and removes its carry-over limit" {
  with_server(() => {
    (ann, bo) = (add_stall("ann").keeper, add_stall("bo").keeper)
    without_limit = `{"id":1,"name":"ann","price":1.50,"storage":500}`
    expect ann.get("/stalls/1").body == without_limit
    for body in [`{"cups":-1}`, `{"cups":1000001}`, `{"cups":null}`, `{}`] {
      expect ann.put("/stalls/1/carry-over", body).status() == 400
    }

    expect office().put("/stalls/1/carry-over", `{"cups":1000000}`).status() == 204
    expect ann.get("/stalls").int_at("items.0.carry_over") == 1_000_000
    expect ann.put("/stalls/1/carry-over", `{"cups":0}`).status() == 204
    expect bo.put("/stalls/1/carry-over", `{"cups":5}`).status() == 404
    expect bo.delete("/stalls/1/carry-over").status() == 404
    expect ann.get("/stalls/1").int_at("carry_over") == 0

    for _ in 0..2 { expect ann.delete("/stalls/1/carry-over").status() == 204 }
    expect ann.get("/stalls/1").body == without_limit
  })
}
