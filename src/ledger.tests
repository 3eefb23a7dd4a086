fn owed_cups(free: Size, chargeable: Size) -> Owed { Owed { free, chargeable } }

// 100 cups were ordered and sent, with 20 free replacements and 10 other makeup cups.
fn on_its_way() -> Delivery {
  Delivery { ordered: 100, load: Load { share: 100, free_makeup: 20, chargeable_makeup: 10 } }
}

test "a short share is owed at once, and makeup cups stop being owed when they're sent" {
  var owed = owed_cups(25, 10)
  _ = send(edit owed, 100, on_its_way().load)
  expect owed == owed_cups(5, 0)
  _ = send(edit owed, 100, Load { share: 60, free_makeup: 0, chargeable_makeup: 0 })
  expect owed == owed_cups(5, 40)
}

test "cups that break or go missing before the bill aren't charged for" {
  var owed = owed_cups(0, 0), delivery = on_its_way()
  record(edit owed, edit delivery, Count { sound: 122, broken: 5 }, :office)
  expect delivery.charged() == 102 and owed == owed_cups(0, 8)
  record(edit owed, edit delivery, Count { sound: 15, broken: 115 }, :office)
  expect delivery.charged() == 0 and owed == owed_cups(5, 110)
}

test "cups that are found broken after the bill are owed free" {
  var owed = owed_cups(0, 0)
  var delivery = Delivery { ..on_its_way(), sound: 130, broken: 0, billed: 110 }
  record(edit owed, edit delivery, Count { sound: 123, broken: 7 }, :office)
  expect delivery.charged() == 110 and owed == owed_cups(7, 0)
  record(edit owed, edit delivery, Count { sound: 130, broken: 0 }, :office)
  expect owed == owed_cups(0, 0)
}

test "a count can't have cups that weren't sent, weren't billed, or have been made up" {
  var owed = owed_cups(9, 9), delivery = Delivery { ..on_its_way(), sound: 120, broken: 10 }
  expect record(
    edit owed,
    edit delivery,
    Count { sound: 121, broken: 10 },
    :office,
  ) fails :more_than_sent
  expect record(
    edit owed,
    edit delivery,
    Count { sound: 130, broken: 0 },
    :office,
  ) fails :already_made_up
  delivery.billed = 100
  expect record(
    edit owed,
    edit delivery,
    Count { sound: 121, broken: 9 },
    :office,
  ) fails :more_than_billed
}
