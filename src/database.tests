// No route should be able to make these writes, so they're sent straight to the database.
import keys
import sql
import server/db { Schema }
import server/scenarios
import server/test_db
import ./main
import ./scenes {
  add_daily_stall, bill, count_cups, fire, march, owed_to, pass_days, send_today, with_server,
}

with scenarios, keys.Keys, keys.KeyChecks = scenes.fake_keys()

// Returns what the database objects to, or "" if it takes the write.
fn objection(statement: sql.Statement) -> Text {
  with db.Pool = db.new_pool(), db.Db = test_db.of_scene() {
    _ = db.execute(statement) catch e { return "{e.detail()}" }
  }

  ""
}

test "the database refuses a write that breaks a rule" {
  with_server(() => {
    ann = add_daily_stall("ann", 100, storage: 120)
    _ = fire(1000)
    _ = send_today()
    _ = count_cups(march(1), ann, sound: 90, broken: 10)
    pass_days(7)
    _ = bill(march(1))
    _ = send_today()
    _ = count_cups(march(8), ann, sound: 100, broken: 10)

    expect objection("update delivery set free_makeup = 11 where date = '2027-03-08'")
      .contains("makeup_fits_storage")
    expect objection("update delivery set storage = 110 where date = '2027-03-08'") == ""
    expect objection("update delivery set storage = 109 where date = '2027-03-08'")
      .contains("makeup_fits_storage")
    expect objection("update delivery set broken = 11 where date = '2027-03-01'")
      .contains("count_fits_load")
    expect objection("update delivery set bill_id = 1, billed = 101 where date = '2027-03-08'")
      .contains("only_sound_cups_are_billed")
    expect objection("update delivery set bill_id = 1, billed = 100 where date = '2027-03-08'")
      .contains("bill_adds_up")
    expect objection("update delivery set bill_id = null, billed = null where date = '2027-03-01'")
      .contains("delivery_is_billed_once")
    expect objection("delete from delivery where date = '2027-03-08'")
      .contains("counted_delivery_is_kept")
    expect objection("update bill set week = week").contains("bill_is_final")
    expect objection("update stock set cups = -1").contains("stock_cups_check")
    expect objection("update stall set owed_free = -1").contains("stall_owed_free_check")
  })
}

test "the database refuses a delivery without its cups owed, and cups owed without a delivery" {
  with_server(() => {
    (ann, bo) = (add_daily_stall("ann", 100), add_daily_stall("bo", 100))
    _ = fire(200)
    _ = send_today()
    _ = count_cups(march(1), ann, sound: 90, broken: 10)
    pass_days(7)
    _ = bill(march(1))
    _ = send_today()

    statements: List<sql.Statement> = [
      "update stall set owed_free = 1 where id = 1",
      "update stall set owed_chargeable = 0 where id = 1",
      "update stall set owed_free = owed_chargeable, owed_chargeable = 0 where id = 1",
      "insert into stall (name, price, storage, owed_free) values ('cy', 1, 1, 5)",
      "update delivery set sound = 80 where date = '2027-03-01' and stall_id = 1",
      "update delivery set sound = 80, broken = 0 where date = '2027-03-01' and stall_id = 2",
      "update stall set cups_given_up = 1 where id = 1",
      "insert into stall (name, price, storage, cups_given_up) values ('cy', 1, 1, 5)",
      "update delivery set ordered = 101 where date = '2027-03-08'",
      "delete from delivery where date = '2027-03-08'",
      """
        with added as (insert into round values ('2027-03-09', 0))
        insert into delivery (date, stall_id, price, storage, ordered, share, free_makeup, chargeable_makeup)
        values ('2027-03-09', 1, 1.50, 500, 100, 0, 0, 0)
        """,
    ]
    for statement in statements { expect objection(statement).contains("owed_adds_up") }

    // Billed cups that break are owed free, and the database doesn't take them as chargeable.
    expect objection("""
      with counted as (update delivery set sound = 80 where date = '2027-03-01' and stall_id = 1)
      update stall set owed_chargeable = owed_chargeable + 10 where id = 1
      """)
      .contains("owed_adds_up")
    expect objection("""
      with counted as (update delivery set sound = 80 where date = '2027-03-01' and stall_id = 1)
      update stall set owed_free = 10 where id = 1
      """)
      == ""

    // Nor does it let them be given up.
    expect objection("update stall set owed_free = 0, cups_given_up = 10 where id = 1")
      .contains("owed_adds_up")
    expect owed_to(ann) == (10, 110) and owed_to(bo) == (0, 100)
  })
}

test "the database refuses cups that are sent but not taken from the stock, or never fired" {
  with_server(() => {
    _ = add_daily_stall("ann", 100)
    _ = fire(300)
    _ = scenes.office().put("/stock", `{"cups":280}`)
    _ = send_today()

    // Each of these leaves the cups owed as they should be.
    expect objection("update delivery set ordered = 101, share = 101").contains("round_adds_up")
    expect objection("delete from delivery").contains("round_adds_up")
    expect objection("""
      with sent as (update delivery set ordered = 101, share = 101) update round set cups = 101
      """)
      .contains("stock_adds_up")
    expect objection("with recalled as (delete from delivery) delete from round")
      .contains("stock_adds_up")
    expect objection("update stock set cups = 280").contains("stock_adds_up")
    expect objection("update firing set cups = 299").contains("stock_adds_up")
    expect objection("delete from stocktake").contains("stock_adds_up")

    expect objection("""
      with sent as (update delivery set ordered = 101, share = 101),
        taken as (update stock set cups = 179)
      update round set cups = 101
      """)
      == ""
  })
}

test "the database refuses to have a round's cups back in the stock after a stocktake" {
  with_server(() => {
    _ = add_daily_stall("ann", 100)
    _ = fire(300)
    _ = send_today()
    for counted in [300, 290] { scenes.take_stock(counted) }

    expect objection(recall_leaving(390)).contains("stock_adds_up")
    expect objection(recall_leaving(290)) == ""
    expect test_db.rows("select correction from stocktake order by id") == [["0"], ["0"], ["-10"]]
  })
}

fn recall_leaving(in_stock: Int) -> sql.Statement {
  """
    with recalled as (delete from delivery), restocked as (update stock set cups = {in_stock})
    delete from round
    """
}

test "the database refuses a bill for another stall's cups, or for cups that are only now sent" {
  with_server(() => {
    (ann, _) = (add_daily_stall("ann", 100), add_daily_stall("bo", 100))
    _ = fire(200)
    _ = send_today()
    pass_days(7)
    _ = bill(march(1))
    _ = count_cups(march(1), ann, sound: 100, broken: 0)

    expect objection(bill_for_anns_cups(stall_id: 2)).contains("delivery_bill_id_fkey")
    expect objection(bill_for_anns_cups(stall_id: 1)) == ""
    expect objection("""
      with sent as (insert into round values ('2027-03-02', 0)),
        added as (insert into bill values (9, 2, '2027-03-01', 10, 15)),
        owed as (update stall set owed_free = 10 where id = 2)
      insert into delivery (date, stall_id, price, storage, ordered, share, free_makeup,
        chargeable_makeup, sound, broken, billed, bill_id)
      values ('2027-03-02', 2, 1.50, 500, 10, 0, 0, 0, 0, 0, 10, 9)
      """)
      .contains("delivery_starts_unbilled")
  })
}

fn bill_for_anns_cups(stall_id: Int) -> sql.Statement {
  """
    with added as (insert into bill values (8, {stall_id}, '2027-03-01', 100, 150))
    update delivery set bill_id = 8, billed = 100 where stall_id = 1
    """
}

test "the database refuses a new price for a billed delivery, even if its bill still adds up" {
  with_server(() => {
    ann = add_daily_stall("ann", 100)
    _ = fire(1000)
    for day, sound in [100, 100, 0] {
      _ = send_today()
      _ = count_cups(march(day + 1), ann, sound, broken: 0)
      pass_days(1)
    }

    _ = send_today()
    pass_days(4)
    _ = bill(march(1))

    statements: List<sql.Statement> = [
      "update delivery set price = 2 where date = '2027-03-03'",
      "update delivery set price = extract(day from date) where date <= '2027-03-02'",
    ]
    for statement in statements {
      expect objection(statement).contains("billed_price_is_final")
    }

    expect objection("update delivery set price = 2 where date = '2027-03-04'") == ""
  })
}

// Credits cups of the first stall's delivery, and moves its totals by `free` and `credited`.
fn credit_of(cups: Int, cents: Int, free: Int, credited: Int) -> sql.Statement {
  """
    with added as (insert into credit (date, stall_id, cups, price)
      values ('2027-03-01', 1, {cups}, {cents}::bigint / 100.0))
    update stall set owed_free = owed_free + {free}, cups_credited = cups_credited + {credited}
    where id = 1
    """
}

test "the database refuses a credit for cups that weren't billed and lost, or at another price" {
  with_server(() => {
    ann = add_daily_stall("ann", 100)
    _ = fire(1000)
    _ = send_today()
    _ = count_cups(march(1), ann, sound: 95, broken: 5)
    expect objection(credit_of(1, cents: 150, free: 0, credited: 1)).contains("credit_fits_loss")
    pass_days(7)
    _ = bill(march(1))
    _ = count_cups(march(1), ann, sound: 85, broken: 15)

    for (statement, rule) in [
      (credit_of(11, cents: 150, free: -10, credited: 11), "credit_fits_loss"),
      (credit_of(4, cents: 200, free: -4, credited: 4), "credit_has_billed_price"),
      (credit_of(4, cents: 150, free: 0, credited: 4), "owed_adds_up"),
      (credit_of(4, cents: 150, free: -4, credited: 0), "credited_adds_up"),
    ] {
      expect objection(statement).contains(rule)
    }

    expect objection(credit_of(4, cents: 150, free: -4, credited: 4)) == ""
    expect objection("update delivery set sound = 92, broken = 0").contains("credit_fits_loss")
    expect objection("update delivery set credited = 0").contains("owed_adds_up")
    expect objection("update credit set cups = 3").contains("credit_is_only_billed_once")
    expect objection("delete from credit").contains("credit_is_kept")

    // The credit is for 6.00, and can only go on one new bill, which has to show it.
    expect objection("update credit set bill_id = 1").contains("bill_adds_up")
    expect objection(bill_for_credit(credit: 6, amount: 0)).contains("bill_adds_up")
    expect objection(bill_for_credit(credit: 7, amount: -7)).contains("bill_adds_up")
    expect objection(bill_for_credit(credit: 6, amount: -6)) == ""
    expect objection("update credit set bill_id = null").contains("credit_is_only_billed_once")
    expect objection("""
      with weeks as (insert into billed_week values ('2027-03-15'))
      insert into bill values (9, 1, '2027-03-15', 0, 0)
      """)
      .contains("bill_adds_up")
  })
}

fn bill_for_credit(credit: Int, amount: Int) -> sql.Statement {
  """
    with weeks as (insert into billed_week values ('2027-03-08')),
      added as (insert into bill values (8, 1, '2027-03-08', 0, {amount}::bigint, {credit}::bigint))
    update credit set bill_id = 8
    """
}

test "a route that breaks a constraint gets a server error, and saves nothing" {
  // These stand in for bugs in two routes.
  faults: List<Sql> = [
    "alter table delivery add constraint takes_too_little check (share < 50)",
    "create function keep_old() returns trigger language plpgsql as 'begin return old; end'",
    """
      create trigger forgets_owed before update of owed_chargeable on stall
      for each row execute function keep_old()
      """,
  ]

  test_db.run(main.main, Migrations.steps, inserts: faults, () => {
    ann = add_daily_stall("ann", 40)
    _ = fire(100)
    _ = ann.keeper.put("/stalls/1/changes/2027-03-01", `{"cups":50}`)
    expect send_today().status() == 500
    _ = ann.keeper.delete("/stalls/1/changes/2027-03-01")
    expect send_today().int_at("left_in_stock") == 60
    expect count_cups(march(1), ann, sound: 33, broken: 7).status() == 500
    expect ann.keeper.get("/deliveries?awaits_count=true").int_at("items.size") == 1

    // Text that Postgres can't store is still the caller's mistake.
    expect scenes.office().post("/stalls", `{"name":"\u0000","price":1,"storage":1}`).status()
      == 400
  })
}

// The first release had these steps.
const first_steps = 16

// Ann was sent 70 of 100 cups and billed for them, and then 5 turned out broken. A stocktake
// found 30 cups missing from the yard.
const first_rows: Sql = """
  insert into stall (name, price, storage, monday, owed_free, owed_chargeable)
  values ('ann', 1, 500, 100, 5, 30), ('bo', 1, 500, 10, 0, 0);
  insert into firing (date, cups) values ('2027-02-15', 300);
  update stock set cups = 200;
  insert into round values ('2027-02-15');
  insert into billed_week values ('2027-02-15');
  with added as (insert into bill (stall_id, week, cups, amount) values (1, '2027-02-15', 70, 70))
  insert into delivery (date, stall_id, price, storage, ordered, share, free_makeup,
    chargeable_makeup, sound, broken, billed, bill_id)
  values ('2027-02-15', 1, 1, 500, 100, 70, 0, 0, 65, 5, 70, 1)
  """

test "the rules take up the rows that the first release saved" {
  test_db.run(main.main, Migrations.steps[..first_steps], inserts: [first_rows], () => {
    expect objection("update stall set owed_free = 0").contains("owed_adds_up")
    expect test_db.rows("select cups from round") == [["70"]]
    expect test_db.rows("select correction from stocktake") == [["-30"]]
    expect send_today().int_at("left_in_stock") == 55
    expect test_db.rows("select sum(owed_free + owed_chargeable) from stall") == [["0"]]
  })
}

test "cups that the first release billed and owed can be settled, and its bill stays as it was" {
  test_db.run(main.main, Migrations.steps[..first_steps], inserts: [first_rows], () => {
    office = scenes.office()
    expect office.post("/stalls/1/declines", `{"cups":30}`).status() == 204
    expect office.post("/stalls/1/credits", `{"cups":5}`).body == `{"cups":5,"amount":5.00}`
    expect bill("2027-02-22").json_at("amount") == "-5.00"
    old_bill = office.get("/bills/1")
    expect old_bill.json_at("bill.credit") == "0.00" and old_bill.json_at("bill.amount") == "70.00"
    expect old_bill.json_at("credits") == "[]"
  })
}

test "the first release's round is recalled as though a stocktake had followed, and says so" {
  sent: Sql = """
    insert into stall (name, price, storage, monday) values ('ann', 1, 300, 100);
    insert into firing (date, cups) values ('2027-03-01', 100);
    insert into round values ('2027-03-01');
    insert into delivery (date, stall_id, price, storage, ordered, share, free_makeup, chargeable_makeup)
    values ('2027-03-01', 1, 1, 300, 100, 100, 0, 0)
    """
  test_db.run(main.main, Migrations.steps[..first_steps], inserts: [sent], () => {
    recalled = scenes.recall_today()
    expect recalled.status() == 200 and recalled.body == `{"cups":100,"restocked":false}`
    expect scenes.in_stock() == 0

    scenes.take_stock(100)
    _ = send_today()
    expect scenes.recall_today().body == `{"cups":100,"restocked":true}`
    expect scenes.in_stock() == 100
  })
}

test "the admin keeps no stored token, even from the first release" {
  tokens: Sql = """
    insert into account (name, role) values ('dev', 'office');
    update account set token_hash = name::bytea
    """
  test_db.run(main.main, Migrations.steps[..first_steps], inserts: [tokens], () => {
    expect test_db.rows("select name from account where token_hash is not null") == [["dev"]]
    expect objection("update account set token_hash = 'x' where id = 1")
      .contains("admin_has_no_stored_token")
  })
}

// The last release whose rounds had no `last_stocktake` had these steps.
const steps_before_last_stocktake = 24

test "a recall knows whether an older build's stocktake came before its round or after" {
  fired: Sql = """
    insert into stall (name, price, storage) values ('ann', 1, 500);
    with fired as (insert into firing (date, cups) values ('2027-03-01', 300))
    update stock set cups = 300
    """
  sent: Sql = """
    with sent as (insert into round values ('2027-03-01', 100)),
      taken as (update stock set cups = 200)
    insert into delivery (date, stall_id, price, storage, ordered, share, free_makeup, chargeable_makeup)
    values ('2027-03-01', 1, 1, 500, 100, 100, 0, 0)
    """
  counted: Sql = "insert into stocktake (date, correction) values ('2027-03-01', 0)"

  (inserts, in_stock) = each(([fired, counted, sent], 300), ([fired, sent, counted], 200))
  test_db.run(main.main, Migrations.steps[..steps_before_last_stocktake], inserts: inserts, () => {
    expect scenes.stock_after_recall() == in_stock
  })
}

// The last release that kept every key for a day had these steps.
const steps_before_longer_keys = 36

test "a key that an older build saved is kept for 30 days from its write" {
  saved: Sql = "insert into acted_once (who, key, sum, status) values ('1', 'a hash', '', 201)"
  test_db.run(main.main, Migrations.steps[..steps_before_longer_keys], inserts: [saved], () => {
    expect test_db.rows("select until_ms - floor(extract(epoch from at) * 1000) from acted_once")
      == [["{(scenarios.day * 30).ms()}"]]
  })
}
