// The cooperative's dates, which go by its own time zone.
import error
import settings
import time { Date }
import zone { Zone }

pub fn today() -> Date { settings.Given<Zone>.get().to_local(Clock.now()).date }

// This is also the quota on what a stall can store, since it has a few rows at most for each date.
const max_days_ahead = 5 * 366

// Fails unless a stall can still say what it wants on this date.
pub fn check_in_reach(date: Date) {
  days_ahead = time.days_between(today(), date)
  if days_ahead < 0 {
    fail error.conflict("That date has passed.", code: "date_passed")
  }

  if days_ahead > max_days_ahead {
    fail error.bad_request("That date is over five years away.", code: "date_too_far")
  }
}
