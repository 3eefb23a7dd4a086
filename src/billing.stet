// Works out one stall's bill.
import sql { Row }
import time { Date }
import ./ledger { Delivery }
import ./units { Money, Price }

pub data Item { date: Date, price: Price, delivery: Delivery }
pub Item is Row

pub data Total { cups: Int, amount: Money }

// The cups that a new bill may charge for: the sound ones, less the free replacements, and none at
// all if they've been billed before.
spec fn billable(delivery: Delivery) -> Int {
  sound = delivery.sound else return 0
  if delivery.billed is not none { 0 } else { max(sound - delivery.load.free_makeup, 0) }
}

// Marks each counted delivery as billed, and returns the total of those that weren't already.
pub fn bill(edit items: List<Item>) -> Total {
  claim result.cups == (old items).sum(item => billable(item.delivery))
  claim result.amount.units == (old items).sum(item => billable(item.delivery) * item.price.units)

  // Nothing is left for a second bill, and what the stall is charged for hasn't changed.
  claim items.size == (old items).size
  claim every i in 0..items.size {
    billable(items[i].delivery) == 0
      and items[i].delivery.charged() == (old items)[i].delivery.charged()
  }

  var total = Total { cups: 0, amount: 0 }
  for edit item in items {
    if item.delivery.sound is none or item.delivery.billed is not none { continue }
    cups = item.delivery.charged()
    item.delivery.billed = cups
    total.cups += cups
    total.amount += item.price * cups
  }

  total
}
