import ./projection { Pace }
import ./stock { Stock }

const outlook = Outlook { today: 0, next_round: 30, horizon: 180 }

fn aging(packs: Size) -> Lot { Lot { last_day: 60, packs } }
fn fresh(packs: Size) -> Lot { Lot { last_day: 900, packs } }

// Stop 1 uses nothing and requires 3. Stop 2 is empty, and will use 4 packs by day 60.
fn quiet_then_busy(spares: [Lot], quiet: [Lot]) -> Rotation {
  Rotation(outlook, [
    Shelf { stock: Stock.of(spares) },
    Shelf { stock: Stock.of(quiet), required: 3 },
    Shelf { required: 3, pace: Pace.of(2, 30) },
  ])
}

fn to_busy(lot: Lot, replacement: Lot? = none) -> Swap {
  Swap {
    aging: Move { from: 1, to: 2, lot },
    replacement: replacement.map(spares => Move { from: bag, to: 1, lot: spares }),
  }
}

test "a kit gives what it can spare, and expired packs don't make up for more" {
  var rotation = quiet_then_busy([], [aging(5), Lot { last_day: -1, packs: 9 }])
  expect not rotation.make(to_busy(aging(3))) and rotation.end == rotation.start
  expect rotation.make(to_busy(aging(2)))
  expect rotation.end[2].stock.lots == [aging(2)] and rotation.swaps[0].packs_saved == 2
}

test "a replacement has to be in the bag, in date, and enough" {
  expired = Lot { last_day: -1, packs: 3 }
  var rotation = quiet_then_busy([fresh(2), expired], [aging(3)])
  for replacement in [fresh(2), fresh(3), expired] {
    expect not rotation.make(to_busy(aging(3), replacement))
  }

  expect rotation.make(to_busy(aging(2), fresh(2)))
  expect rotation.end[1].stock.lots == [aging(1), fresh(2)]
}

test "a swap that saves nothing is refused" {
  var rotation = quiet_then_busy([], [aging(9), fresh(3)])
  expect not rotation.make(to_busy(fresh(1)))
  expect rotation.make(to_busy(aging(4)))
  expect not rotation.make(to_busy(aging(1)))
}

test "a kit isn't left with packs that won't last until the next round" {
  var rotation = quiet_then_busy([], [aging(3), Lot { last_day: 1, packs: 3 }])
  expect not rotation.make(to_busy(aging(1)))
}

test "a kit is restocked with what the bag has in date" {
  expired = Lot { last_day: -1, packs: 1 }
  var rotation = quiet_then_busy([fresh(2), expired], [])
  expect not rotation.restock(2, fresh(3)) and not rotation.restock(2, expired)
  expect rotation.restock(2, fresh(2)) and rotation.end[bag].stock.lots == [expired]
}

test "no move undoes part of a swap" {
  var rotation = quiet_then_busy([aging(1), fresh(1)], [aging(4)])
  expect rotation.make(to_busy(aging(1)))
  expect not rotation.restock(1, aging(1)) and rotation.restock(1, fresh(1))

  rotation = quiet_then_busy([aging(1)], [aging(3)])
  expect not rotation.make(to_busy(aging(1), aging(1)))
  expect rotation.restock(1, aging(1)) and not rotation.make(to_busy(aging(1)))
}

test "no move takes the use that a swap counted on" {
  var rotation = quiet_then_busy([aging(4)], [aging(4)])
  expect rotation.make(to_busy(aging(1)))
  expect not rotation.restock(2, aging(4)) and rotation.restock(2, aging(3))
}

test "swaps of the same packs between the same kits are listed as one" {
  var rotation = quiet_then_busy([fresh(2)], [aging(4)])
  for swap in [to_busy(aging(1)), to_busy(aging(1), fresh(1)), to_busy(aging(1), fresh(1))] {
    expect rotation.make(swap)
  }

  expect rotation.swaps == [
    MadeSwap { swap: to_busy(aging(1)), packs_saved: 1 },
    MadeSwap { swap: to_busy(aging(2), fresh(2)), packs_saved: 2 },
  ]
}

// ## Carry-overs

// Stop 1 will use a pack every 10 days. Stop 2 uses nothing, and has just the 3 that it requires.
fn busy_then_quiet(spares: [Lot], busy: [Lot], held: [Arrival] = []) -> Rotation {
  Rotation(outlook, [
    Shelf { stock: Stock.of(spares) },
    Shelf { stock: Stock.of(busy), required: 3, pace: Pace.of(3, 30), held: copy held },
    Shelf { stock: Stock.of([aging(3)]), required: 3 },
  ])
}

fn carry_over(packs: Size, donor: Size = bag) -> Swap {
  Swap {
    aging: Move { from: 2, to: 1, lot: aging(packs) },
    replacement: Move { from: donor, to: 2, lot: fresh(packs) },
    due: outlook.next_round,
  }
}

test "packs only go back along the round as a carry-over, which is due at the next round" {
  var rotation = busy_then_quiet([fresh(3)], [fresh(6)])
  expect not rotation.make(Swap { ..carry_over(3), due: none })
  expect not rotation.make(Swap { ..carry_over(3), due: each(29, 31) })
  expect not rotation.make(Swap { ..carry_over(3), replacement: none })
  expect rotation.make(carry_over(3)) and rotation.swaps[0].packs_saved == 3
  expect rotation.end.map(shelf => copy shelf.stock.lots) == [[], [fresh(6)], [fresh(3)]]
  expect rotation.end[1].held == [Arrival { due: 30, lot: aging(3) }]
}

test "a carry-over takes a kit's packs, for a kit that isn't visited later" {
  shelves = quiet_then_busy([aging(1)], [aging(4)]).start
  held_for_busy = Swap { ..to_busy(aging(1)), due: outlook.next_round }
  expect Rotation(outlook, shelves).try_out(held_for_busy) is none

  unvisited = Rotation(outlook, shelves, unvisited: 1)
  expect unvisited.try_out(held_for_busy) is not none
  expect unvisited.try_out(to_busy(aging(1))) is none
  from_bag = Move { from: bag, to: 2, lot: aging(1) }
  expect unvisited.try_out(Swap { ..held_for_busy, aging: from_bag }) is none
}

test "a carry-over only saves what the packs that are already held leave room for" {
  var rotation = busy_then_quiet([fresh(3)], [fresh(6)], [Arrival { due: 35, lot: aging(2) }])
  expect rotation.make(carry_over(1)) and not rotation.make(carry_over(1))
}

test "a carry-over's taker may give the replacement, if it can spare that until the next round" {
  var rotation = busy_then_quiet([], [fresh(8)])
  expect not rotation.make(carry_over(3, donor: 1)) and rotation.make(carry_over(2, donor: 1))
  expect rotation.end[1].stock.lots == [fresh(6)] and rotation.swaps[0].packs_saved == 2
}
