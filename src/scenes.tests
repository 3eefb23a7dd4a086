// Steps that the tests of the routes share. They run the real server beside an empty database, on a
// simulated network, with a clock that starts on Monday 2027-03-01 at 09:00 UTC.
import json
import keys { FakeKeys }
import tasks
import time
import server/db { Schema }
import server/scenarios { Reply, TestClient, as_user, day, move_clock }
import server/test_db
import ./database
import ./main
import ./units { Money }

const admin_token: Str = "the admin's token for tests"

// The test database accepts any client, so its password is empty.
pub fn fake_keys() -> FakeKeys {
  FakeKeys.with_keys([("DATABASE_URL", "".bytes), ("ADMIN_TOKEN", admin_token.bytes)])
}

pub fn with_server(scene: fn()) { with_server_in("UTC", scene) }

pub fn with_server_in(time_zone: Str, scene: fn()) {
  test_db.run(main.main, database.Migrations.steps, settings: ["TIME_ZONE={time_zone}"], scene)
}

pub fn pass_days(count: Int) { move_clock(day * count) }

// A request takes about 100 ms of a scene's time. So racers that start after these delays meet at
// any of each other's statements.
pub type Delay = Int where 0 <= it <= 150

pub fn start_after(delay: Delay) { _ = tasks.sleep(1ms * delay) }

pub fn with_token(name: Str, token: Str) -> TestClient {
  as_user(name).with_header("authorization", "Bearer {token}")
}

pub fn office() -> TestClient { with_token("admin", admin_token) }

pub fn add_account(name: Str, role: Str, stall_id: Int? = none) -> TestClient {
  body = json.object().put("name", name).put("role", role).put("stall_id", stall_id).finish()
  id = office().post("/accounts", body).int_at("id")
  with_token(name, office().post("/accounts/{id}/token", "").text_at("token"))
}

pub data TestStall { id: Int, keeper: TestClient }

// Adds a stall that pays 1.50 for a cup, and an account for its keeper.
pub fn add_stall(name: Str, storage: Int = 500) -> TestStall {
  body = json.object().put("name", name).put("price", 1.5).put("storage", storage).finish()
  id = office().post("/stalls", body).int_at("id")
  TestStall { id, keeper: add_account(name, "stall", id) }
}

// A pattern with the same cups on each day, as JSON.
pub fn every_day(cups: Int) -> Text {
  days = ["monday", "tuesday", "wednesday", "thursday", "friday", "saturday", "sunday"]
  json.encode(Map.of(days, name => (Text(name), cups)))
}

pub fn fire(cups: Int) -> Reply {
  office().post("/firings", json.object().put("cups", cups).finish())
}

pub fn take_stock(cups: Int) {
  expect office().put("/stock", json.object().put("cups", cups).finish()).status() == 204
}

pub fn add_daily_stall(name: Str, cups: Int, storage: Int = 500) -> TestStall {
  stall = add_stall(name, storage)
  expect stall.keeper.put("/stalls/{stall.id}/pattern", every_day(cups)).status() == 204
  stall
}

pub fn set_price(stall: TestStall, price: Money) -> Reply {
  reply = office().put("/stalls/{stall.id}/price", json.object().put("price", price).finish())
  expect reply.status() == 204
  reply
}

// Adds a stall that orders 100 cups a day and can store 300.
pub fn stall_paying(price: Money, name: Str = "ann") -> TestStall {
  stall = add_daily_stall(name, 100, storage: 300)
  _ = set_price(stall, price)
  stall
}

pub fn today() -> time.Date { time.date(Clock.now()) }

pub fn send_today() -> Reply {
  office().post("/rounds", json.object().put("date", today()).finish())
}

pub fn recall_today() -> Reply { office().delete("/rounds/{today()}") }
pub fn in_stock() -> Int { office().get("/stock").int_at("cups") }

// Recalls today's round, and returns the stock that it leaves.
pub fn stock_after_recall() -> Int {
  expect recall_today().status() == 200
  in_stock()
}

// The free and the chargeable cups that a stall is told it's owed.
pub fn owed_to(stall: TestStall) -> (Int, Int) {
  owed = stall.keeper.get("/owed")
  (owed.int_at("items.0.free"), owed.int_at("items.0.chargeable"))
}

pub fn given_up_by(stall: TestStall) -> Int { stall.keeper.get("/owed").int_at("items.0.given_up") }

pub fn free_and_credited(stall: TestStall) -> (Int, Int) {
  (owed_to(stall).0, stall.keeper.get("/owed").int_at("items.0.credited"))
}

pub fn decline(stall: TestStall, cups: Int) -> Reply {
  stall.keeper.post("/stalls/{stall.id}/declines", json.object().put("cups", cups).finish())
}

pub fn credit(stall: TestStall, cups: Int) -> Reply {
  office().post("/stalls/{stall.id}/credits", json.object().put("cups", cups).finish())
}

pub fn correct_price(stall: TestStall, price: Money, from: Str) -> Reply {
  body = json.object().put("price", price).put("from", from).finish()
  office().post("/stalls/{stall.id}/price-corrections", body)
}

pub fn march(day_of_month: Int) -> Text { "2027-03-{day_of_month.zero_pad(2)}" }

pub fn go_to_march(day_of_month: Int) { pass_days(day_of_month - today().day) }

pub fn count_cups(
  date: Str,
  stall: TestStall,
  sound: Int,
  broken: Int,
  by: TestClient = office(),
) -> Reply {
  body = json.object().put("sound", sound).put("broken", broken).finish()
  by.put("/deliveries/{date}/{stall.id}/count", body)
}

pub fn bill(monday: Str, by: TestClient = office()) -> Reply {
  by.post("/bills", json.object().put("week", monday).finish())
}

// Ann was billed for 100 cups at 0.80 and 100 at 1.00, and has left. 10 and 6 turned out broken.
pub fn ann_after_leaving() -> TestStall {
  ann = add_daily_stall("ann", 100, storage: 100)
  _ = ann.keeper.put("/stalls/1/pauses/2027-03-03", `{}`)
  _ = fire(200)
  prices: List<(Int, Money)> = [(1, 0.80), (2, 1.00)]
  for (day_of_month, price) in prices {
    _ = set_price(ann, price)
    _ = send_today()
    _ = count_cups(march(day_of_month), ann, sound: 100, broken: 0)
    pass_days(1)
  }

  pass_days(5)
  expect bill(march(1)).json_at("amount") == "180.00"
  _ = count_cups(march(1), ann, sound: 90, broken: 10)
  _ = count_cups(march(2), ann, sound: 94, broken: 6)
  _ = set_price(ann, 2.00)
  ann
}
