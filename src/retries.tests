import json
import keys
import random { Rng }
import tasks
import server/scenarios { TestClient, kill, start }
import ./scenes {
  add_account, add_daily_stall, bill, count_cups, fire, free_and_credited, given_up_by, in_stock,
  march, office, owed_to, pass_days, send_today, with_server,
}

with scenarios, keys.Keys, keys.KeyChecks = scenes.fake_keys()

fn under(key: Str, client: TestClient = office()) -> TestClient {
  client.with_header("idempotency-key", key)
}

test "a firing that's sent again under its key is added once, even if a reply is lost" {
  with_server(() => {
    _ = simulate(only: [:lost_reply], () => under("a").post("/firings", `{"cups":300}`))
    expect under("a").post("/firings", `{"cups":300}`).status() == 201
    expect in_stock() == 300
  })
}

test "a credit that's sent again with its key is only given once" {
  with_server(() => {
    ann = scenes.ann_after_leaving()
    for _ in 0..2 {
      expect under("a").post("/stalls/1/credits", `{"cups":7}`).body == `{"cups":7,"amount":6.80}`
    }

    expect free_and_credited(ann) == (9, 7)
  })
}

test "a credit that's repeated days or weeks later is only given once" {
  with_server(() => {
    ann = add_daily_stall("ann", 100, storage: 300)
    _ = fire(100)
    _ = send_today()
    _ = count_cups(march(1), ann, sound: 100, broken: 0)
    pass_days(7)
    _ = bill(march(1))
    _ = count_cups(march(1), ann, sound: 80, broken: 20)

    // These are 12 March, 15 March and 10 April.
    for days in [4, 3, 26] {
      pass_days(days)
      if days == 26 {
        kill()
        start([])
      }

      reply = under("a").post("/stalls/1/credits", `{"cups":10}`)
      expect reply.status() == 201 and reply.body == `{"cups":10,"amount":15.00}`
      expect free_and_credited(ann) == (10, 10)
    }

    expect under("a").post("/stalls/1/credits", `{"cups":5}`).status() == 409
    expect free_and_credited(ann) == (10, 10)
    expect under("b").post("/stalls/1/credits", `{"cups":10}`).status() == 201
    expect free_and_credited(ann) == (0, 20)
  })
}

test "a decline and a firing that are repeated days later are done once for each caller" {
  with_server(() => {
    ann = add_daily_stall("ann", 100, storage: 300)
    expect under("a").post("/stalls/1/declines", `{"cups":10}`).text_at("code") == "more_than_owed"
    _ = fire(60)
    _ = send_today()
    _ = count_cups(march(1), ann, sound: 60, broken: 0)

    for _ in 0..2 {
      expect under("a").post("/stalls/1/declines", `{"cups":10}`).status() == 204
      fired = under("b").post("/firings", `{"cups":500}`)
      expect fired.status() == 201 and fired.body == `{"id":2,"date":"2027-03-01","cups":500}`
      expect (owed_to(ann).1, given_up_by(ann), in_stock()) == (30, 10, 500)
      pass_days(3)
    }

    expect under("b", add_account("dev", "office")).post("/firings", `{"cups":500}`).status() == 201
    expect in_stock() == 1000
  })
}

test "a recall that's repeated leaves the round that was sent since" {
  with_server(() => {
    _ = scenes.stall_paying(1)
    _ = fire(100)
    _ = send_today()
    first = under("a").delete("/rounds/2027-03-01")
    expect first.status() == 200 and first.body == `{"cups":100,"restocked":true}`

    expect send_today().int_at("sent") == 100
    repeated = under("a").delete("/rounds/2027-03-01")
    expect repeated.status() == 200 and repeated.body == first.body
    expect in_stock() == 0 and office().get("/deliveries").int_at("items.size") == 1
  })
}

test "a request for a token ignores its key, and ends the last token" {
  with_server(() => {
    id = office().post("/accounts", `{"name":"cal","role":"carrier"}`).int_at("id")
    replies = List.filled_by(2, _ => under("a").post("/accounts/{id}/token", ""))
    expect replies.map(reply => reply.status()) == [201, 201]

    holders = replies.map(reply => scenes.with_token("cal", reply.text_at("token")))
    expect holders.map(holder => holder.get("/deliveries").status()) == [401, 200]
  })
}

test "firings that race, or lose their replies, keep their keys as long as any other" (
  delays: [scenes.Delay; 3],
) {
  with_server(() => {
    sent = ["a", "a", "b"]
    _ = simulate(only: [:lost_reply], () => tasks.map_index(3, i => {
      scenes.start_after(delays[i])
      under(sent[i]).post("/firings", `{"cups":500}`)
    }))

    scenarios.wait(1m)
    pass_days(29)
    for key in sent {
      expect under(key).post("/firings", `{"cups":500}`).status() == 201
    }

    expect in_stock() == 1000
  })
}

// Setting the storage stands for all of the other writes.
table Write | method: Str | path: Str            | field: Str | status: Int | hours_kept: Int {
  firing    | "POST"      | "/firings"           | "cups"     | 201         | 720
  credit    | "POST"      | "/stalls/1/credits"  | "cups"     | 201         | 720
  decline   | "POST"      | "/stalls/1/declines" | "cups"     | 204         | 720
  storage   | "PUT"       | "/stalls/1/storage"  | "storage"  | 204         | 24
}

data Request { caller: Int, key: Text, write: Write, cups: Int }
data Done { request: Request, hour: Int, body: Text }

fn Request.has_key_of(self, other: Request) -> Bool {
  @caller == other.caller and @key == other.key
}

// It's often an earlier one again. Nobody is owed a thousand cups, so those may be refused.
fn any_request(edit rng: Rng, earlier: [Done]) -> Request {
  if rng.below(2) == 0 and rng.choice(earlier) is some(done) { return done.request }
  Request {
    caller: rng.below(2),
    key: "key {rng.below(2)}",
    write: Write.all[rng.below(4)],
    cups: [1, 2, 1000][rng.below(3)],
  }
}

// What each kind of write has come to, in the order of the table.
fn totals() -> List<Int> {
  owed = office().get("/owed")
  [
    in_stock(),
    owed.int_at("items.0.credited"),
    owed.int_at("items.0.given_up"),
    office().get("/stalls/1").int_at("storage"),
  ]
}

test "for as long as a key is kept, only the first request under it changes anything" (seed: u64) {
  set_time_limit(5m)
  with_server(() => {
    // Ann is owed 100 free cups and 100 chargeable ones.
    ann = add_daily_stall("ann", 200)
    _ = fire(100)
    _ = send_today()
    _ = count_cups(march(1), ann, sound: 100, broken: 0)
    pass_days(7)
    _ = bill(march(1))
    _ = count_cups(march(1), ann, sound: 0, broken: 100)

    callers = [office(), add_account("dev", "office")]
    var rng = random.new(seed), hour = 0, kept = List<Done>(), expected = totals()
    for _ in 0..20 {
      hours = [0, 1, 23, 25, 72, 719][rng.below(6)]
      scenarios.move_clock(1h * hours)
      hour += hours
      request = any_request(edit rng, kept)
      kept.retain(done => hour < done.hour + done.request.write.hours_kept)

      write = request.write
      body = json.object().put(write.field, request.cups).finish()
      reply = under(request.key, callers[request.caller]).call(write.method, write.path, body)
      match kept.first_where(done => done.request.has_key_of(request)) {
        some(done) if done.request == request =>
          expect reply.status() == write.status and reply.body == done.body
        some(_) => expect reply.status() == 409 and reply.text_at("code") == "key_reused"
        none if write is :credit | :decline and request.cups > 100 =>
          expect reply.text_at("code") == "more_than_owed"
        none => {
          expect reply.status() == write.status
          edit total = expected[Int(write)]
          total = if write is :storage { request.cups } else { total + request.cups }
          kept.push(Done { request, hour, body: reply.body })
        }
      }

      expect (request, totals()) == (request, expected)
    }
  })
}
