import keys
import server/access_test { Customer }
import server/request_search
import server/scenarios { anonymous }
import ./scenes { add_account, add_stall, office, with_server }

with scenarios, keys.Keys, keys.KeyChecks = scenes.fake_keys()

// The roles besides the office that may call each route.
const allowed: List<(Text, List<Role>)> = [
  ("POST /accounts", []),
  ("GET /accounts", []),
  ("POST /accounts/:id/token", []),
  ("DELETE /accounts/:id/token", []),
  ("POST /stalls", []),
  ("GET /stalls", [:stall, :bookkeeper]),
  ("GET /stalls/:id", [:stall, :bookkeeper]),
  ("PUT /stalls/:id/price", []),
  ("POST /stalls/:id/price-corrections", []),
  ("PUT /stalls/:id/storage", [:stall]),
  ("PUT /stalls/:id/carry-over", [:stall]),
  ("DELETE /stalls/:id/carry-over", [:stall]),
  ("GET /stalls/:id/pattern", [:stall, :bookkeeper]),
  ("PUT /stalls/:id/pattern", [:stall]),
  ("GET /stalls/:id/changes", [:stall, :bookkeeper]),
  ("PUT /stalls/:id/changes/:date", [:stall]),
  ("DELETE /stalls/:id/changes/:date", [:stall]),
  ("GET /stalls/:id/extras", [:stall, :bookkeeper]),
  ("PUT /stalls/:id/extras/:date", [:stall]),
  ("DELETE /stalls/:id/extras/:date", [:stall]),
  ("GET /stalls/:id/pauses", [:stall, :bookkeeper]),
  ("PUT /stalls/:id/pauses/:first_day", [:stall]),
  ("DELETE /stalls/:id/pauses/:first_day", [:stall]),
  ("GET /order-lines/:date", [:stall, :bookkeeper]),
  ("POST /firings", []),
  ("GET /firings", []),
  ("GET /stock", []),
  ("PUT /stock", []),
  ("POST /rounds", []),
  ("DELETE /rounds/:date", []),
  ("GET /deliveries", [:stall, :carrier, :bookkeeper]),
  ("PUT /deliveries/:date/:stall_id/count", [:carrier]),
  ("GET /owed", [:stall, :bookkeeper]),
  ("POST /stalls/:id/declines", [:stall]),
  ("POST /stalls/:id/credits", [:bookkeeper]),
  ("POST /bills", [:bookkeeper]),
  ("GET /bills", [:stall, :bookkeeper]),
  ("GET /bills/:id", [:stall, :bookkeeper]),
]

test "each route refuses strangers, and the roles that it isn't for" {
  with_server(() => {
    clients = [
      (Role.stall, add_stall("ann").keeper),
      (Role.carrier, add_account("cal", "carrier")),
      (Role.bookkeeper, add_account("bea", "bookkeeper")),
      (Role.office, office()),
    ]

    for (method, pattern) in scenarios.served_routes() {
      if pattern == "/healthz" { continue }
      (route, roles) = allowed.first_where(each => each.0 == "{method} {pattern}")
        else panic("a route is missing from `allowed`")
      path = pattern
        .replace(":id", "1")
        .replace(":stall_id", "1")
        .replace(":date", "2027-03-01")
        .replace(":first_day", "2027-03-01")
      expect anonymous().call(method, path, "").status() == 401
      for (role, client) in clients {
        is_let_in = not [401, 403].has(client.call(method, path, "").status())
        expect (route, role, is_let_in) == (route, role, role == :office or roles.has(role))
      }
    }
  })
}

// Gives a stall one of everything, including a week of its own that's been billed.
fn set_up_stall(name: Str) -> Customer {
  stall = add_stall(name)
  index = access_test.names.find_where(each => each == name) else panic("it's a customer's name")
  for role in ["carrier", "bookkeeper", "office"] { _ = add_account("a {role}", role) }
  week = "{scenes.today()}"

  // Its pattern has no Monday, or the round in the next stall's set-up would serve it too. A
  // pattern has no text, so a leak of it is known by a long number that's only this stall's.
  pattern = json.object().put("friday", 100).put("sunday", [731_947, 836_676][index]).finish()
  _ = stall.keeper.put("/stalls/{stall.id}/pattern", pattern)
  _ = stall.keeper.put("/stalls/{stall.id}/changes/{week}", `{"cups":100}`)
  _ = scenes.fire(10_000)
  _ = scenes.send_today()
  _ = office().delete("/rounds/{week}")
  _ = scenes.send_today()
  _ = scenes.count_cups(week, stall, sound: 90, broken: 10)
  _ = stall.keeper.post("/stalls/{stall.id}/declines", `{"cups":1}`)
  _ = scenes.correct_price(stall, 1.25, from: week)
  scenes.pass_days(7)
  _ = scenes.bill(week)
  _ = scenes.count_cups(week, stall, sound: 80, broken: 20)

  // The credit is billed here, or the billing in the next stall's set-up would take it.
  _ = scenes.credit(stall, 1)
  next_week = "{scenes.today()}"
  scenes.pass_days(7)
  _ = scenes.bill(next_week)

  // A page's cursor is made from a date, and one that two stalls had would look like a leak.
  year = 2028 + index
  for date in ["{year}-06-01", "{year}-06-02"] {
    _ = stall.keeper.put("/stalls/{stall.id}/changes/{date}", `{"cups":5}`)
    _ = stall.keeper.put("/stalls/{stall.id}/extras/{date}", `{"cups":5}`)
  }

  _ = stall.keeper.put("/stalls/{stall.id}/pauses/{year}-07-01", `{}`)
  _ = stall.keeper.get("/order-lines/{year}-06-01")
  Customer {
    people: [stall.keeper],
    staff: [office()],
    staff_only: allowed.filter(each => not each.1.has(:stall)).map(each => each.0),
  }
}

test "each route keeps stalls apart" {
  set_time_limit(5m)
  access_test.run(with_server, set_up_stall, [
    // A date is nobody's own, so two stalls may name the same one.
    :shared_input("GET /order-lines/:date", "date"),
    :shared_input("/stalls/*", "date"),
    :shared_input("/stalls/*", "first_day"),
  ])
}

test "no run of requests breaks a rule or gets a server error" (seed: request_search.Seed) {
  set_time_limit(5m)
  request_search.run(with_server, seed, set_up_stall, requests: 300)
}
