const week = Pattern {
  monday: 10,
  tuesday: 20,
  wednesday: 30,
  thursday: 40,
  friday: 50,
  saturday: 60,
  sunday: 70,
}

const monday = Date { year: 2027, month: 3, day: 1 }

test "each weekday has its own part of the pattern" {
  dates = monday.through(Date { year: 2027, month: 3, day: 8 })
  expect dates.map(date => cups_ordered(week, date, Exceptions {}))
    == [10, 20, 30, 40, 50, 60, 70, 10]
}

expect cups_ordered(week, monday, Exceptions { change: 0 }) == 0
expect cups_ordered(week, monday, Exceptions { extra: 5 }) == 15
expect cups_ordered(week, monday, Exceptions { change: 3, extra: 5 }) == 8
expect cups_ordered(week, monday, Exceptions { is_paused: true, change: 3, extra: 5 }) == 0
