import ./sharing { Load }

// 100 cups were ordered, and sent with 20 free replacements.
fn item(price: Price, sound: units.DayCups?) -> Item {
  load = Load { share: 100, free_makeup: 20, chargeable_makeup: 0 }
  Item {
    date: Date { year: 2027, month: 3, day: 1 },
    price,
    delivery: Delivery { ordered: 100, load, sound, broken: sound.map(_ => 0) },
  }
}

test "a bill charges once for the sound cups that aren't free, each at its own day's price" {
  var items: List<Item> = [item(0.85, 120), item(1.10, 113), item(1.10, 15), item(1.10, none)]
  expect bill(edit items) == Total { cups: 193, amount: 187.30 }
  expect items.map(each => each.delivery.billed else -1) == [100, 93, 0, -1]
  expect bill(edit items) == Total { cups: 0, amount: 0 }
}

// This one was billed for its 100 cups, and has since been counted again.
fn recounted(price: Price, sound: DayCups, credited: DayCups) -> Item {
  unbilled = item(price, sound)
  Item { ..unbilled, delivery: Delivery { ..unbilled.delivery, billed: 100, credited } }
}

test "a credit fills each delivery's room in turn, and broken free cups make no room" {
  items: List<Item> = [
    item(9, 50),
    recounted(2, sound: 114, credited: 4),
    recounted(9, sound: 120, credited: 0),
    recounted(0.85, sound: 5, credited: 0),
  ]
  expect credit(items, 1) == Credit { cups: [0, 1, 0, 0], amount: 2 }
  expect credit(items, 102) == Credit { cups: [0, 2, 0, 100], amount: 89 }
}
