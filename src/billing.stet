// Works out one stall's bill, and its credits.
import sql { Row }
import time { Date }
import ./ledger { Delivery }
import ./units { DayCups, Money, Price }

pub data Item { date: Date, price: Price, delivery: Delivery }
pub Item is Row

pub data Total { cups: Int, amount: Money }
pub Total is Row

// The cups that a new bill may charge for: the sound ones, less the free replacements, and none at
// all if they've been billed before.
spec fn billable(delivery: Delivery) -> Int {
  sound = delivery.sound else return 0
  if delivery.billed is not none { 0 } else { max(sound - delivery.load.free_makeup, 0) }
}

spec fn is_due(delivery: Delivery) -> Bool {
  delivery.sound is not none and delivery.billed is none
}

// Marks each counted delivery as billed, and returns the total of those that weren't already.
pub fn bill(edit items: List<Item>) -> Total {
  claim result.cups == (old items).sum(item => billable(item.delivery))
  claim result.amount.units == (old items).sum(item => billable(item.delivery) * item.price.units)

  // Only `billed` is written, so each item keeps its date, price, order, load and count.
  claim items.size == (old items).size
  claim every i in 0..items.size {
    items[i] == Item {
      ..(old items)[i],
      delivery: Delivery { ..(old items)[i].delivery, billed: items[i].delivery.billed },
    }
  }

  // Each is marked with just the cups that it was billed for, so a second bill has nothing to take.
  // One that has been billed before, or hasn't been counted, is left as it was.
  claim every i in 0..items.size {
    if is_due((old items)[i].delivery) {
      items[i].delivery.billed is some(cups) and cups == billable((old items)[i].delivery)
    } else {
      items[i] == (old items)[i]
    }
  }

  // The claims above define this function, and this one only follows. It's kept because the ledger
  // goes by `charged`, so it's why a bill moves no cups owed.
  claim every i in 0..items.size {
    items[i].delivery.charged() == (old items)[i].delivery.charged()
  }

  var total = Total { cups: 0, amount: 0 }
  for edit item in items {
    if item.delivery.sound is none or item.delivery.billed is not none { continue }
    cups = item.delivery.charged()
    item.delivery.billed = cups
    total.cups += cups
    total.amount += item.price * cups
  }

  total
}

// `cups` has those that are credited against each item, in the same order.
pub data Credit { cups: List<DayCups>, amount: Money }

// Sets cups against a stall's deliveries, which are given latest first.
pub fn credit(items: [Item], cups: Size) -> Credit {
  require cups <= items.sum(item => item.delivery.room_for_credit())
  claim result.cups.size == items.size and result.cups.sum() == cups

  // Only cups that were billed and lost are credited, once, and at the price that they were billed.
  claim every i in 0..items.size {
    items[i].delivery.credited + result.cups[i] <= ledger.billed_and_lost(items[i].delivery)
  }

  claim result.amount.units
    == range_list(0, items.size).sum(i => result.cups[i] * items[i].price.units)

  // A delivery is only reached once all that come before it are full.
  claim every i in 0..items.size {
    every before in 0..i {
      result.cups[i] == 0 or result.cups[before] == items[before].delivery.room_for_credit()
    }
  }

  var given = Credit { cups: [], amount: 0 }, left = cups
  for at, item in items {
    invariant given.cups.size == at and given.cups.sum() + left == cups
    invariant left == max(cups - items[..at].sum(each => each.delivery.room_for_credit()), 0)

    taken = min(left, item.delivery.room_for_credit())
    given.cups.push(taken)
    given.amount += item.price * taken
    left -= taken
  }

  given
}
