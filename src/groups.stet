// Finds which kits a plan's swaps of one supply link, directly or through other swaps.
import ./lists { Stop }
import ./plan { ListedSwap }
import ./rotation { bag }

// The stop that stands for a swap's taker. If the plan doesn't visit that kit, it's the first that
// holds packs for it, which links all those that do. `swaps` are all of that supply's.
fn taker_stop(listed: ListedSwap, stops: [Stop], swaps: [ListedSwap]) -> Int {
  number = listed.taker(stops)
  if number <= stops.size { return number }
  first = swaps.first_where(other => other.held_for?.kit_id == listed.held_for?.kit_id)
  first?.aging.from_stop else listed.aging.from_stop
}

// The bag links nothing.
spec fn stays_within(from: Int, to: Int, marks: [Size]) -> Bool {
  from == bag or marks.get(from) == marks.get(to)
}

// `marks` has a number for each stop. This is whether the swap only moves packs between kits with
// the same one.
spec fn is_whole(listed: ListedSwap, marks: [Size], stops: [Stop], swaps: [ListedSwap]) -> Bool {
  giver = listed.aging.from_stop
  stays_within(giver, taker_stop(listed, stops, swaps), marks)
    and (listed.replacement is not some(leg) or stays_within(leg.from_stop, giver, marks))
}

// Two stops are in one group if there's no way to part them without splitting a swap.
pub spec fn are_linked(a: Int, b: Int, stops: [Stop], swaps: [ListedSwap], supply_id: Int) -> Bool {
  own = swaps.filter(listed => listed.supply_id == supply_id)
  every marks: List<Size> {
    if (every listed in own { is_whole(listed, marks, stops, own) }) {
      marks.get(a) == marks.get(b)
    }
  }
}

// Returns a number for the bag and for each stop. Those in one group have the same number.
pub fn of_stops(stops: [Stop], swaps: [ListedSwap], supply_id: Int) -> List<Size> {
  claim result.size == stops.size + 1
  claim every a: Int {
    every b in 0..result.size {
      (result.get(a) == result[b]) == are_linked(a, b, stops, swaps, supply_id)
    }
  }

  own = swaps.filter(listed => listed.supply_id == supply_id)
  var groups = List.filled_by(stops.size + 1, number => Size(number))
  for at, listed in own {
    invariant every done in own[..at] { is_whole(done, groups, stops, own) }
    invariant every a in 0..groups.size { are_linked(a, groups[a], stops, swaps, supply_id) }

    giver = listed.aging.from_stop
    link(edit groups, giver, taker_stop(listed, stops, own))
    if listed.replacement is some(leg) { link(edit groups, leg.from_stop, giver) }
  }

  groups
}

// Joins the groups of two stops that packs go between.
fn link(edit groups: List<Size>, from_stop: Int, to_stop: Int) {
  (from, to) = (groups[from_stop], groups[to_stop])
  if from_stop == bag or from == to { return }
  groups = groups.map(group => if group == to { from } else { group })
}
