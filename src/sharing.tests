fn need(
  ordered: DayCups,
  usual: Cups = 0,
  storage: Cups = 1000,
  free: Size = 0,
  chargeable: Size = 0,
) -> Need {
  Need { ordered, usual, storage, owed: Owed { free, chargeable } }
}

// Each load is given as its share, its free makeup and its chargeable makeup.
fn loads(supply: Size, needs: [Need]) -> List<(Int, Int, Int)> {
  share_out(supply, needs)
    .map(load => (Int(load.share), Int(load.free_makeup), Int(load.chargeable_makeup)))
}

test "a short firing is shared in proportion to the orders" {
  expect loads(150, [need(100), need(200)]) == [(50, 0, 0), (100, 0, 0)]
  expect loads(0, [need(100), need(200)]) == [(0, 0, 0), (0, 0, 0)]
  expect loads(5, []) == []
}

test "odd cups go to the largest remainders, and then to the first stall" {
  expect loads(10, [need(10), need(20)]) == [(3, 0, 0), (7, 0, 0)]
  expect loads(10, [need(9), need(9), need(9)]) == [(4, 0, 0), (3, 0, 0), (3, 0, 0)]
}

test "everyone's orders come first, then free replacements, then other shortages" {
  needs = [need(100, chargeable: 50), need(100, free: 30), need(100, free: 10, chargeable: 50)]
  expect loads(297, needs) == [(99, 0, 0), (99, 0, 0), (99, 0, 0)]
  expect loads(320, needs) == [(100, 0, 0), (100, 15, 0), (100, 5, 0)]
  expect loads(360, needs) == [(100, 0, 10), (100, 30, 0), (100, 10, 10)]
  expect loads(999, needs) == [(100, 0, 50), (100, 30, 0), (100, 10, 50)]
}

test "basic parts come first, then excesses, and then makeup" {
  needs = [need(100, free: 30), need(300, storage: 100), need(200, usual: 100, storage: 0)]
  expect loads(150, needs) == [(50, 0, 0), (50, 0, 0), (50, 0, 0)]
  expect loads(300, needs) == [(100, 0, 0), (100, 0, 0), (100, 0, 0)]
  expect loads(450, needs) == [(100, 0, 0), (200, 0, 0), (150, 0, 0)]
  expect loads(610, needs) == [(100, 10, 0), (300, 0, 0), (200, 0, 0)]
}

test "an order with no basic part waits for every other's" {
  needs = [need(100, storage: 0), need(100)]
  expect loads(100, needs) == [(0, 0, 0), (100, 0, 0)]
  expect loads(40, needs[..1]) == [(40, 0, 0)]
}

test "storage limits makeup cups, and never the stall's own order" {
  expect loads(999, [need(100, storage: 120, free: 15, chargeable: 15)]) == [(100, 15, 5)]
  expect loads(999, [need(100, storage: 100, free: 15)]) == [(100, 0, 0)]
  expect loads(999, [need(300, storage: 100, free: 15)]) == [(300, 0, 0)]
}

test "a stall that ordered nothing is sent nothing" {
  expect loads(999, [need(0, free: 15, chargeable: 15)]) == [(0, 0, 0)]
}

test "a larger order never gets a smaller share" (supply: u8, orders: List<u8>) {
  shares = share_out(supply, orders.map(ordered => need(ordered))).map(load => load.share)
  for i, larger in orders {
    for j, smaller in orders {
      if larger > smaller { expect shares[i] >= shares[j] }
    }
  }
}
