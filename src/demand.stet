// How many cups a stall has ordered for a date.
import json { Json }
import sql { Row }
import time { Date }
import ./units { Cups, DayCups }

// The cups that a stall wants on each day of an ordinary week.
pub data Pattern {
  monday: Cups = 0,
  tuesday: Cups = 0,
  wednesday: Cups = 0,
  thursday: Cups = 0,
  friday: Cups = 0,
  saturday: Cups = 0,
  sunday: Cups = 0,
}

pub Pattern is Json
pub Pattern is Row

pub fn Pattern.cups_on(self, date: Date) -> Cups {
  claim result == match date.weekday() {
    1 => @monday
    2 => @tuesday
    3 => @wednesday
    4 => @thursday
    5 => @friday
    6 => @saturday
    else => @sunday
  }

  [@monday, @tuesday, @wednesday, @thursday, @friday, @saturday, @sunday][date.weekday() - 1]
}

// What a stall has said about one date, apart from its pattern.
pub data Exceptions { is_paused: Bool = false, change: Cups? = none, extra: Cups = 0 }
pub Exceptions is Row

pub fn cups_ordered(pattern: Pattern, date: Date, exceptions: Exceptions) -> DayCups {
  claim if exceptions.is_paused { result == 0 }

  // A change overrides the pattern, whatever that says.
  claim if not exceptions.is_paused and exceptions.change is some(changed) {
    result == changed + exceptions.extra
  }

  claim if not exceptions.is_paused and exceptions.change is none {
    result == pattern.cups_on(date) + exceptions.extra
  }

  if exceptions.is_paused { return 0 }
  (exceptions.change else pattern.cups_on(date)) + exceptions.extra
}
