import time { Date }
import ./plan { HeldFor, Leg }

fn leg(from_stop: Int, to_stop: Int) -> Leg { Leg { from_stop, to_stop, expires: none, packs: 1 } }

fn swap_of(supply_id: Int, giver: Int, taker: Int, donor: Int? = none) -> ListedSwap {
  replacement = donor.map(stop => leg(stop, giver))
  ListedSwap { supply_id, supply: "", aging: leg(giver, taker), replacement, packs_saved: 1 }
}

fn held_for(supply_id: Int, giver: Int, kit_id: Int) -> ListedSwap {
  var listed = swap_of(supply_id, giver, 0)
  listed.aging.to_stop = none
  ListedSwap { ..listed, held_for: HeldFor { kit_id, kit: "", due: Date.from_day_number(30) } }
}

// The stops, of 5 at kits 11 to 15, that are in a group with the last one for supply 1.
fn with_last(swaps: [ListedSwap]) -> List<Int> {
  stops = List.filled_by(5, at => Stop { number: at + 1, kit_id: at + 11, kit: "" })
  group_of = of_stops(stops, swaps, 1)
  [1, 2, 3, 4, 5].filter(number => group_of[number] == group_of[5])
}

test "swaps link their kits, directly or through others, in whatever order they're listed" {
  expect with_last([swap_of(1, 1, 2), swap_of(1, 4, 5)]) == [4, 5]
  expect with_last([swap_of(1, 1, 2), swap_of(1, 4, 5), swap_of(1, 2, 4)]) == [1, 2, 4, 5]
  expect with_last([swap_of(1, 1, 5), swap_of(1, 1, 3), swap_of(1, 2, 3)]) == [1, 2, 3, 5]
}

test "a kit that gives a replacement is in the group" {
  expect with_last([swap_of(1, 1, 2), swap_of(1, 4, 5, donor: 1)]) == [1, 2, 4, 5]
}

test "the bag links nothing, and nor do another supply's swaps" {
  expect with_last([swap_of(1, bag, 2), swap_of(1, bag, 5)]) == [5]
  expect with_last([swap_of(1, 1, 2, donor: bag), swap_of(1, 4, 5, donor: bag)]) == [4, 5]
  expect with_last([swap_of(2, 1, 4), swap_of(1, 4, 5)]) == [4, 5]
}

test "the kit that packs are held for links their givers, whether or not it's visited" {
  expect with_last([swap_of(1, 1, 2), held_for(1, 5, 12)]) == [1, 2, 5]
  expect with_last([held_for(1, 2, 99), held_for(1, 3, 98), held_for(1, 5, 99)]) == [2, 5]
  expect with_last([held_for(2, 2, 99), held_for(1, 5, 99)]) == [5]
}
