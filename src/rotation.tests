import ./projection { Pace }
import ./stock { Stock }

const outlook = Outlook { today: 0, next_round: 30, horizon: 180 }

fn aging(packs: Size) -> Lot { Lot { last_day: 60, packs } }
fn fresh(packs: Size) -> Lot { Lot { last_day: 900, packs } }

// Stop 1 uses nothing and requires 3. Stop 2 is empty, and will use 4 packs by day 60.
fn quiet_then_busy(spares: [Lot], quiet: [Lot]) -> Rotation {
  Rotation(outlook, [
    Shelf { stock: Stock.of(spares) },
    Shelf { stock: Stock.of(quiet), required: 3 },
    Shelf { required: 3, pace: Pace.of(2, 30) },
  ])
}

fn to_busy(lot: Lot, replacement: Lot? = none) -> Swap {
  Swap {
    aging: Move { from: 1, to: 2, lot },
    replacement: replacement.map(spares => Move { from: bag, to: 1, lot: spares }),
  }
}

test "a kit gives what it can spare, and expired packs don't make up for more" {
  var rotation = quiet_then_busy([], [aging(5), Lot { last_day: -1, packs: 9 }])
  expect not rotation.make(to_busy(aging(3))) and rotation.end == rotation.start
  expect rotation.make(to_busy(aging(2)))
  expect rotation.end[2].stock.lots == [aging(2)] and rotation.swaps[0].packs_saved == 2
}

test "a replacement has to be in the bag, in date, and enough" {
  expired = Lot { last_day: -1, packs: 3 }
  var rotation = quiet_then_busy([fresh(2), expired], [aging(3)])
  for replacement in [fresh(2), fresh(3), expired] {
    expect not rotation.make(to_busy(aging(3), replacement))
  }

  expect rotation.make(to_busy(aging(2), fresh(2)))
  expect rotation.end[1].stock.lots == [aging(1), fresh(2)]
}

test "a swap that saves nothing is refused" {
  var rotation = quiet_then_busy([], [aging(9), fresh(3)])
  expect not rotation.make(to_busy(fresh(1)))
  expect rotation.make(to_busy(aging(4)))
  expect not rotation.make(to_busy(aging(1)))
}

test "a kit isn't left with packs that won't last until the next round" {
  var rotation = quiet_then_busy([], [aging(3), Lot { last_day: 1, packs: 3 }])
  expect not rotation.make(to_busy(aging(1)))
}

test "a kit is restocked with what the bag has in date" {
  expired = Lot { last_day: -1, packs: 1 }
  var rotation = quiet_then_busy([fresh(2), expired], [])
  expect not rotation.restock(2, fresh(3)) and not rotation.restock(2, expired)
  expect rotation.restock(2, fresh(2)) and rotation.end[bag].stock.lots == [expired]
}

test "no move undoes part of a swap" {
  var rotation = quiet_then_busy([aging(1), fresh(1)], [aging(4)])
  expect rotation.make(to_busy(aging(1)))
  expect not rotation.restock(1, aging(1)) and rotation.restock(1, fresh(1))

  rotation = quiet_then_busy([aging(1)], [aging(3)])
  expect not rotation.make(to_busy(aging(1), aging(1)))
  expect rotation.restock(1, aging(1)) and not rotation.make(to_busy(aging(1)))
}

test "no move takes the use that a swap counted on" {
  var rotation = quiet_then_busy([aging(4)], [aging(4)])
  expect rotation.make(to_busy(aging(1)))
  expect not rotation.restock(2, aging(4)) and rotation.restock(2, aging(3))
}

test "swaps of the same packs between the same kits are listed as one" {
  var rotation = quiet_then_busy([fresh(2)], [aging(4)])
  for swap in [to_busy(aging(1)), to_busy(aging(1), fresh(1)), to_busy(aging(1), fresh(1))] {
    expect rotation.make(swap)
  }

  expect rotation.swaps == [
    MadeSwap { swap: to_busy(aging(1)), packs_saved: 1 },
    MadeSwap { swap: to_busy(aging(2), fresh(2)), packs_saved: 2 },
  ]
}
