fn leg(from_stop: Int, to_stop: Int) -> Leg { Leg { from_stop, to_stop, expires: none, packs: 1 } }

fn swap_of(supply_id: Int, giver: Int, taker: Int, donor: Int? = none) -> Swap {
  replacement = donor.map(stop => leg(stop, giver))
  Swap { supply_id, supply: "", aging: leg(giver, taker), replacement, packs_saved: 1 }
}

// The stops, of 5, that are in a group with the last one for supply 1.
fn with_last(swaps: [Swap]) -> List<Int> {
  group_of = of_stops(5, swaps, 1)
  [1, 2, 3, 4, 5].filter(number => group_of[number] == group_of[5])
}

test "swaps link their kits, directly or through others, in whatever order they're listed" {
  expect with_last([swap_of(1, 1, 2), swap_of(1, 4, 5)]) == [4, 5]
  expect with_last([swap_of(1, 1, 2), swap_of(1, 4, 5), swap_of(1, 2, 4)]) == [1, 2, 4, 5]
  expect with_last([swap_of(1, 1, 5), swap_of(1, 1, 3), swap_of(1, 2, 3)]) == [1, 2, 3, 5]
}

test "a kit that gives a replacement is in the group" {
  expect with_last([swap_of(1, 1, 2), swap_of(1, 4, 5, donor: 1)]) == [1, 2, 4, 5]
}

test "the bag links nothing, and nor do another supply's swaps" {
  expect with_last([swap_of(1, bag, 2), swap_of(1, bag, 5)]) == [5]
  expect with_last([swap_of(1, 1, 2, donor: bag), swap_of(1, 4, 5, donor: bag)]) == [4, 5]
  expect with_last([swap_of(2, 1, 4), swap_of(1, 4, 5)]) == [4, 5]
}
