// No route should be able to make these writes, so they're sent straight to the database.
import keys
import sql
import server/scenarios
import server/test_db
import ./scenes { add_daily_stall, bill, count_cups, fire, pass_days, send_today, with_server }

with scenarios, keys.Keys, keys.KeyChecks = scenes.fake_keys()

// Returns what the database objects to, or "" if it takes the write.
fn objection(statement: sql.Statement) -> Text {
  with db.Pool = db.new_pool(), db.Db = test_db.of_scene() {
    _ = db.execute(statement) catch e { return "{e.detail()}" }
  }

  ""
}

test "the database refuses a write that breaks a rule" {
  with_server(() => {
    ann = add_daily_stall("ann", 100, storage: 120)
    _ = fire(1000)
    _ = send_today()
    _ = count_cups(1, ann, sound: 90, broken: 10)
    pass_days(7)
    _ = bill(1)
    _ = send_today()
    _ = count_cups(8, ann, sound: 100, broken: 10)

    expect objection("update delivery set free_makeup = 10 where date = '2027-03-08'") == ""
    expect objection("update delivery set free_makeup = 11 where date = '2027-03-08'")
      .contains("makeup_fits_storage")
    expect objection("update delivery set broken = 11 where date = '2027-03-01'")
      .contains("count_fits_load")
    expect objection("update delivery set bill_id = 1, billed = 91 where date = '2027-03-08'")
      .contains("only_sound_cups_are_billed")
    expect objection("update delivery set bill_id = 1, billed = 90 where date = '2027-03-08'")
      .contains("bill_adds_up")
    expect objection("update delivery set bill_id = null, billed = null where date = '2027-03-01'")
      .contains("delivery_is_billed_once")
    expect objection("delete from delivery where date = '2027-03-08'")
      .contains("counted_delivery_is_kept")
    expect objection("update bill set week = week").contains("bill_is_final")
    expect objection("update stock set cups = -1").contains("stock_cups_check")
    expect objection("update stall set owed_free = -1").contains("stall_owed_free_check")
  })
}
