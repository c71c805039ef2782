// Works out how far each stop that's left of a plan lowers a supply's projected waste.
import ./arrivals { Arrival, joining }
import ./carry_overs { begun }
import ./lists { Stop }
import ./plan { ListedSwap, Plan }
import ./projection
import ./survey { Survey }

// The packs that a kit would use in time, with its stock as it is `after` the round and the holds
// that have begun once stop `last` is recorded.
spec fn uses_with(
  swaps: [ListedSwap],
  done: Int,
  last: Int,
  kit_id: Int,
  supply_id: Int,
  found: Survey,
  after: Survey,
) -> Int {
  held = found.shelf(kit_id, supply_id).held
  after.shelf(kit_id, supply_id).uses_holding(
    (from, day) => joining(held, from, day)
      + begun(swaps, done, last, kit_id, supply_id, from, day),
    found.outlook,
  )
}

fn used_with(
  swaps: [ListedSwap],
  done: Int,
  last: Int,
  kit_id: Int,
  supply_id: Int,
  found: Survey,
  after: Survey,
) -> Int {
  claim result == uses_with(swaps, done, last, kit_id, supply_id, found, after)

  spec held_before = found.shelf(kit_id, supply_id).held
  var shelf = after.shelf(kit_id, supply_id)
  shelf.held = found.shelf(kit_id, supply_id).held
  for at, listed in swaps {
    invariant every from: Int, day: Int {
      joining(shelf.held, from, day)
        == joining(held_before, from, day)
          + begun(swaps[..at], done, last, kit_id, supply_id, from, day)
    }

    held = listed.held_for else continue
    if held.kit_id == kit_id
        and listed.supply_id == supply_id
        and done < listed.aging.from_stop <= last {
      arrivals.add(edit shelf.held, Arrival { due: held.due.day_number(), lot: listed.aging.lot() })
    }
  }

  proof projection.uses_the_same(
    shelf,
    after.shelf(kit_id, supply_id),
    (from, day) => joining(held_before, from, day)
      + begun(swaps, done, last, kit_id, supply_id, from, day),
    found.outlook,
  )
  shelf.used_in_time(found.outlook)
}

// One supply's carry-overs for one kit.
spec fn held_for(swaps: [ListedSwap], kit_id: Int, supply_id: Int) -> [ListedSwap] {
  swaps.filter(listed => listed.supply_id == supply_id and listed.held_for?.kit_id == kit_id)
}

fn by_taker(swaps: [ListedSwap], supply_id: Int) -> Map<Int, List<ListedSwap>> {
  claim every kit_id: Int {
    (result.get(kit_id) else []) == held_for(swaps, kit_id, supply_id)
  }

  var found = Map<Int, List<ListedSwap>>()
  for at, listed in swaps {
    invariant every kit_id: Int {
      (found.get(kit_id) else []) == held_for(swaps[..at], kit_id, supply_id)
    }

    if listed.supply_id == supply_id and listed.held_for is some(held) {
      found.get_or_insert(held.kit_id, []).push(listed)
    }
  }

  found
}

// How many more a kit would use for what one stop holds for it. `swaps` are its own carry-overs.
spec fn gains_at(
  number: Int,
  swaps: [ListedSwap],
  done: Int,
  kit_id: Int,
  supply_id: Int,
  found: Survey,
  after: Survey,
) -> Int {
  if not swaps.any(listed => listed.aging.from_stop == number) { return 0 }
  uses_with(swaps, done, number, kit_id, supply_id, found, after)
    - uses_with(swaps, done, number - 1, kit_id, supply_id, found, after)
}

// How far a stop that's after `done` lowers a supply's projected waste. It only moves packs, and
// the bag uses none, so that's how many more are used in time: by its own kit, which no earlier
// stop holds packs for, and by the kits on the round that it holds packs for.
spec fn saved_at(
  stop: Stop,
  swaps: [ListedSwap],
  done: Int,
  supply_id: Int,
  found: Survey,
  after: Survey,
) -> Int {
  uses_with([], done, stop.number, stop.kit_id, supply_id, found, after)
    - found.shelf(stop.kit_id, supply_id).uses_in_time(found.outlook)
    + found.regular_stops.sum(
      kit_id => gains_at(
        stop.number,
        held_for(swaps, kit_id, supply_id),
        done,
        kit_id,
        supply_id,
        found,
        after,
      )
    )
}

// Each stop's number, and what it saves.
pub spec fn saved_at_each(
  current: Plan,
  done: Int,
  supply_id: Int,
  found: Survey,
  after: Survey,
) -> [(Int, Int)] {
  current.stops.map(
    stop => (stop.number, saved_at(stop, current.swaps, done, supply_id, found, after))
  )
}

pub fn at_each(
  current: Plan,
  done: Int,
  supply_id: Int,
  found: Survey,
  after: Survey,
) -> List<(Int, Int)> {
  claim result == saved_at_each(current, done, supply_id, found, after)

  swaps = current.swaps
  takers = by_taker(swaps, supply_id)
  var saved = List<(Int, Int)>()
  for place, stop in current.stops {
    invariant saved == saved_at_each(current, done, supply_id, found, after)[..place]

    var gained = 0
    for at, kit_id in found.regular_stops {
      invariant gained == found.regular_stops[..at].sum(
        id => gains_at(
          stop.number,
          held_for(swaps, id, supply_id),
          done,
          id,
          supply_id,
          found,
          after,
        )
      )

      own = takers.get(kit_id) else continue
      if not own.any(listed => listed.aging.from_stop == stop.number) { continue }
      gained += used_with(own, done, stop.number, kit_id, supply_id, found, after)
        - used_with(own, done, stop.number - 1, kit_id, supply_id, found, after)
    }

    used_here = used_with([], done, stop.number, stop.kit_id, supply_id, found, after)
    used_before = found.shelf(stop.kit_id, supply_id).used_in_time(found.outlook)
    saved.push((stop.number, used_here - used_before + gained))
  }

  saved
}
