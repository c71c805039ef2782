// Finds which kits a plan's swaps of one supply link, directly or through other swaps.
import ./plan { Leg, Swap }
import ./rotation { bag }

// The bag links nothing.
spec fn stays_within(leg: Leg, marks: [Size]) -> Bool {
  leg.from_stop == bag or marks.get(leg.from_stop) == marks.get(leg.to_stop)
}

// `marks` has a number for each stop. This is whether no swap moves packs between kits with
// different ones.
spec fn splits_no_swap(marks: [Size], swaps: [Swap], supply_id: Int) -> Bool {
  every listed in swaps {
    if listed.supply_id == supply_id {
      stays_within(listed.aging, marks)
        and (listed.replacement is not some(leg) or stays_within(leg, marks))
    }
  }
}

// Two stops are in one group if there's no way to part them without splitting a swap.
pub spec fn are_linked(a: Int, b: Int, swaps: [Swap], supply_id: Int) -> Bool {
  every marks: List<Size> {
    if splits_no_swap(marks, swaps, supply_id) { marks.get(a) == marks.get(b) }
  }
}
