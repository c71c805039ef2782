// Decides whether a saved plan's next stop may be recorded. Nothing here is saved.
import ./carry_overs
import ./errand { Holdings }
import ./lists { Stop }
import ./plan { ListedSwap, Plan }
import ./staleness
import ./survey { Survey }
import ./walk
import ./worth

// ## The other kits in its swaps

// Whether the next stop's kit has been retired, or a later one that's in a swap with it.
fn involves_retired_kit(current: Plan, stops_done: Size, found: Survey) -> Bool {
  stop = current.stops[stops_done]
  var involved = Set.of([stop.kit_id])
  for listed in current.swaps {
    if not listed.is_at(stop.number) { continue }
    numbers = listed.planned(current.stops).stops()
    involved.extend(numbers.filter_map(number => worth.kit_at(listed, current.stops, number)))
  }

  ahead = current.stops[stops_done..]
  ahead.any(later => involved.has(later.kit_id) and not found.kit_names.has(later.kit_id))
}

// If a later stop is to give a swap's aging packs, this is whether it still can.
fn giver_can_follow(listed: ListedSwap, here: Stop, stops: [Stop], found: Survey) -> Bool {
  giver = listed.aging.from_stop
  giver <= here.number or walk.kit_can_do(found, stops[giver - 1], listed.supply_id)
}

// ## What it does to the waste

// Whether `next` has the kits, what's held for them and the bag's spares once a stop is recorded.
spec fn is_recorded(stop: Stop, swaps: [ListedSwap], found: Survey, next: Survey) -> Bool {
  walk.leads_to(found, [stop], next)
    and carry_overs.are_begun(swaps, stop.number - 1, stop.number, found, next)
    and every id: Int, day: Int {
      next.shelf(none, id).stock.dated(day)
        == lists.carried(found.shelf(none, id).stock, [stop], swaps, id, day)
    }
}

fn once_recorded(
  stop: Stop,
  swaps: [ListedSwap],
  found: Survey,
  changed: Map<Int, Holdings>,
) -> Survey {
  proved require walk.is_outcome(found, stop, changed)
  claim is_recorded(stop, swaps, found, result)

  var next = walk.kits_after(found, [stop])
  walk.put_in_bag(edit next, changed)
  if not carry_overs.set_aside(edit next, swaps, stop.number) {
    panic("a stop takes the packs that it holds")
  }

  carry_overs.begin(edit next, swaps, stop.number - 1, stop.number)
  next
}

spec fn adds_no_waste(stop: Stop, swaps: [ListedSwap], found: Survey) -> Bool {
  any next: Survey {
    is_recorded(stop, swaps, found, next)
      and every id, _ in found.supply_names { next.wastes(id) <= found.wastes(id) }
  }
}

// Whether recording a stop, with this outcome, would raise the projected waste of any supply.
fn adds_waste(stop: Stop, swaps: [ListedSwap], found: Survey, changed: Map<Int, Holdings>) -> Bool {
  proved require walk.is_outcome(found, stop, changed)
  claim result or adds_no_waste(stop, swaps, found)

  next = once_recorded(stop, swaps, found, changed)
  found.supply_names.any((id, _) => next.waste(id) > found.waste(id))
}

// A stop that adds waste counts on the later ones to win that back, so the whole plan has to be
// open. Any other only answers for its own swaps.
fn pays_off(
  current: Plan,
  stops_done: Size,
  found: Survey,
  after: Survey,
  changed: Map<Int, Holdings>,
) -> Bool {
  proved require walk.is_outcome(found, current.stops[stops_done], changed)

  stop = current.stops[stops_done]
  if adds_waste(stop, current.swaps, found, changed) {
    staleness.is_open(current, stops_done, found)
  } else {
    own_swaps = current.swaps.filter(listed => listed.is_at(stop.number))
    worth.are_worth_taking(own_swaps, current, stops_done, found, after)
  }
}

// ## The decision

// Returns the holdings after the next stop, or none if it can't be done, or its swaps can't be or
// would save nothing. Trouble with other supplies only holds it up if it adds waste.
pub fn cleared(current: Plan, stops_done: Size, found: Survey) -> Map<Int, Holdings>? {
  claim if result is some(changed) { walk.is_outcome(found, current.stops[stops_done], changed) }
  claim result is none or any after: Survey {
    walk.ends_as(current, stops_done, found, after) and every listed in current.swaps {
      not listed.is_at(current.stops[stops_done].number)
        or worth.is_needed(listed, current.stops, after)
    }
  }

  // No pack is taken unless the rest of the round lowers its supply's waste, in its group too.
  claim result is none or any after: Survey {
    walk.ends_as(current, stops_done, found, after) and every listed in current.swaps {
      not listed.is_at(current.stops[stops_done].number)
        or worth.is_worth_taking(
          listed.aging.from_stop, listed.supply_id, current, stops_done, found, after,
        )
    }
  }

  // No pack is taken for a swap whose aging packs a later kit can't give.
  claim result is none or every listed in current.swaps {
    (here, giver) = (current.stops[stops_done].number, listed.aging.from_stop)
    if listed.is_at(here) and giver > here {
      walk.is_possible(found, current.stops[giver - 1], listed.supply_id)
    }
  }

  // Nor for a kit that has left the round.
  claim result is none or every listed in current.swaps {
    not listed.is_at(current.stops[stops_done].number) or carry_overs.has_taker(listed, found)
  }

  // A stale plan's stop never raises the waste, as the later stops may not win it back.
  claim result is none
    or staleness.is_open(current, stops_done, found)
    or adds_no_waste(current.stops[stops_done], current.swaps, found)

  stop = current.stops[stops_done]
  if involves_retired_kit(current, stops_done, found) { return none }

  after = walk.end_of_round(current, stops_done, found)
  for listed in current.swaps {
    if not listed.is_at(stop.number) { continue }
    if not worth.still_stands(listed, current.stops, found, after) { return none }
    if not giver_can_follow(listed, stop, current.stops, found) { return none }
  }

  changed = try walk.outcome(found, stop)
  if pays_off(current, stops_done, found, after, changed) { changed } else { none }
}
