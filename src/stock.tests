import keys
import tasks
import server/scenarios
import ./scenes { fire, in_stock, office, with_server }

with scenarios, keys.Keys, keys.KeyChecks = scenes.fake_keys()

test "firings add to the stock, and a stocktake replaces it" {
  with_server(() => {
    expect fire(300).body == `{"id":1,"date":"2027-03-01","cups":300}`
    expect tasks.map_index(3, _ => fire(100).status()) == [201, 201, 201]
    expect office().get("/stock").int_at("cups") == 600
    expect office().get("/firings").int_at("items.size") == 4

    expect office().put("/stock", `{"cups":580}`).status() == 204
    expect fire(-1).status() == 400
    expect fire(1_000_000_000_000).text_at("code") == "stock_out_of_range"
    expect office().get("/stock").int_at("cups") == 580
  })
}

test "firings are listed latest first, up to 500 at a time" {
  with_server(() => {
    for cups in [10, 20, 30] { _ = fire(cups) }
    first = office().get("/firings?limit=2")
    expect first.json_at("items")
      == `[{"id":3,"date":"2027-03-01","cups":30},{"id":2,"date":"2027-03-01","cups":20}]`
    expect office().get("/firings?limit=2&after={first.text_at("next")}").body
      == `{"items":[{"id":1,"date":"2027-03-01","cups":10}]}`

    expect [0, 500, 501].map(limit => office().get("/firings?limit={limit}").status())
      == [400, 200, 400]
  })
}

type YardStep = fire(u8) | send_or_recall | take_stock(misses_carts: Bool)

// Nothing is delivered here, so each cup that's fired is in the yard or on the carts. The office
// counts truly, but the server can't know whether the carts had left.
test "after a recall, the stock has each cup once, unless a stocktake missed it" (
  steps: [YardStep; 12],
) {
  with_server(() => {
    _ = scenes.add_daily_stall("ann", 100)
    _ = fire(60)
    var fired = 60, missed = 0, on_carts: Int? = none
    for step in steps {
      match step {
        :fire(cups) => fired += fire(cups).int_at("cups")
        :take_stock(misses_carts) => {
          missed = if misses_carts { on_carts else 0 } else { 0 }
          scenes.take_stock(fired - missed)
        }
        :send_or_recall => if on_carts is none {
          on_carts = scenes.send_today().int_at("sent")
          expect on_carts == min(fired - missed, 100)
        } else {
          (before, recalled) = (in_stock(), scenes.recall_today())
          expect recalled.status() == 200 and in_stock() == fired - missed

          // The reply has the round's cups, and says truly whether the stock gained them.
          cups = recalled.int_at("cups")
          expect on_carts == cups
          expect in_stock() - before
            == if recalled.json_at("restocked") == "true" { cups } else { 0 }
          on_carts = none
        }
      }
    }
  })
}

test "a stocktake that races a recall has the last word, whichever is first" (
  delays: [scenes.Delay; 2],
) {
  with_server(() => {
    _ = scenes.add_daily_stall("ann", 100)
    _ = fire(100)
    _ = scenes.send_today()
    _ = simulate(only: [], () => tasks.map_index(2, i => {
      scenes.start_after(delays[i])
      if i == 0 { scenes.take_stock(97) } else { _ = scenes.stock_after_recall() }
    }))

    expect office().get("/stock").int_at("cups") == 97
  })
}
