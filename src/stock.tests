import keys
import tasks
import server/scenarios
import ./scenes { fire, office, with_server }

with scenarios, keys.Keys, keys.KeyChecks = scenes.fake_keys()

test "firings add to the stock, and a stocktake replaces it" {
  with_server(() => {
    expect fire(300).body == `{"id":1,"date":"2027-03-01","cups":300}`
    expect tasks.map_index(3, _ => fire(100).status()) == [201, 201, 201]
    expect office().get("/stock").int_at("cups") == 600
    expect office().get("/firings").int_at("items.size") == 4

    expect office().put("/stock", `{"cups":580}`).status() == 204
    expect fire(-1).status() == 400
    expect fire(1_000_000_000_000).text_at("code") == "stock_out_of_range"
    expect office().get("/stock").int_at("cups") == 580
  })
}

test "a firing that's sent again under its key is added once, even if a reply is lost" {
  with_server(() => {
    retrying = office().with_header("idempotency-key", "k")
    _ = simulate(only: [:lost_reply], () => retrying.post("/firings", `{"cups":300}`))
    expect retrying.post("/firings", `{"cups":300}`).status() == 201
    expect office().get("/stock").int_at("cups") == 300
  })
}
