import keys
import server/scenarios { TestClient, kill, start }
import ./scenes {
  add_account, add_daily_stall, bill, count_cups, fire, given_up_by, office, owed_to, pass_days,
  send_today, with_server,
}

with scenarios, keys.Keys, keys.KeyChecks = scenes.fake_keys()

fn under(key: Str, client: TestClient = office()) -> TestClient {
  client.with_header("idempotency-key", key)
}

fn in_stock() -> Int { office().get("/stock").int_at("cups") }
fn credited() -> Int { office().get("/owed").int_at("items.0.credited") }

test "a credit that's repeated days or weeks later is only given once" {
  with_server(() => {
    ann = add_daily_stall("ann", 100, storage: 300)
    _ = fire(100)
    _ = send_today()
    _ = count_cups(1, ann, sound: 100, broken: 0)
    pass_days(7)
    _ = bill(1)
    _ = count_cups(1, ann, sound: 80, broken: 20)

    // These are 12 March, 15 March and 10 April.
    for days in [4, 3, 26] {
      pass_days(days)
      if days == 26 {
        kill()
        start([])
      }

      reply = under("a").post("/stalls/1/credits", `{"cups":10}`)
      expect reply.status() == 201 and reply.body == `{"cups":10,"amount":15.00}`
      expect (owed_to(ann).0, credited()) == (10, 10)
    }

    expect under("a").post("/stalls/1/credits", `{"cups":5}`).status() == 409
    expect (owed_to(ann).0, credited()) == (10, 10)
    expect under("b").post("/stalls/1/credits", `{"cups":10}`).status() == 201
    expect (owed_to(ann).0, credited()) == (0, 20)
  })
}

test "a decline and a firing that are repeated days later are done once for each caller" {
  with_server(() => {
    ann = add_daily_stall("ann", 100, storage: 300)
    expect under("a").post("/stalls/1/declines", `{"cups":10}`).text_at("code") == "more_than_owed"
    _ = fire(60)
    _ = send_today()
    _ = count_cups(1, ann, sound: 60, broken: 0)

    for _ in 0..2 {
      expect under("a").post("/stalls/1/declines", `{"cups":10}`).status() == 204
      fired = under("b").post("/firings", `{"cups":500}`)
      expect fired.status() == 201 and fired.body == `{"id":2,"date":"2027-03-01","cups":500}`
      expect (owed_to(ann).1, given_up_by(ann), in_stock()) == (30, 10, 500)
      pass_days(3)
    }

    expect under("b", add_account("dev", "office")).post("/firings", `{"cups":500}`).status() == 201
    expect in_stock() == 1000
  })
}
