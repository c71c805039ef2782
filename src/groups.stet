// Finds which kits a plan's swaps of one supply link, directly or through other swaps.
import ./plan { Leg, Swap }
import ./rotation { bag }

// The bag links nothing.
spec fn stays_within(leg: Leg, marks: [Size]) -> Bool {
  leg.from_stop == bag or marks.get(leg.from_stop) == marks.get(leg.to_stop)
}

// `marks` has a number for each stop. This is whether no swap moves packs between kits with
// different ones.
spec fn splits_no_swap(marks: [Size], swaps: [Swap], supply_id: Int) -> Bool {
  every listed in swaps {
    if listed.supply_id == supply_id {
      stays_within(listed.aging, marks)
        and (listed.replacement is not some(leg) or stays_within(leg, marks))
    }
  }
}

// Two stops are in one group if there's no way to part them without splitting a swap.
pub spec fn are_linked(a: Int, b: Int, swaps: [Swap], supply_id: Int) -> Bool {
  every marks: List<Size> {
    if splits_no_swap(marks, swaps, supply_id) { marks.get(a) == marks.get(b) }
  }
}

// Returns a number for the bag and for each stop. Those in one group have the same number.
pub fn of_stops(stop_count: Size, swaps: [Swap], supply_id: Int) -> List<Size> {
  claim result.size == stop_count + 1
  claim every a: Int {
    every b in 0..result.size {
      (result.get(a) == result[b]) == are_linked(a, b, swaps, supply_id)
    }
  }

  var groups = List.filled_by(stop_count + 1, number => Size(number))
  for at, listed in swaps {
    invariant splits_no_swap(groups, swaps[..at], supply_id)
    invariant every a in 0..groups.size { are_linked(a, groups[a], swaps, supply_id) }

    if listed.supply_id != supply_id { continue }
    link(edit groups, listed.aging)
    if listed.replacement is some(leg) { link(edit groups, leg) }
  }

  groups
}

// Joins the groups of the two kits that a leg runs between.
fn link(edit groups: List<Size>, leg: Leg) {
  (from, to) = (groups[leg.from_stop], groups[leg.to_stop])
  if leg.from_stop == bag or from == to { return }
  groups = groups.map(group => if group == to { from } else { group })
}
