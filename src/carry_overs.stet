// What a plan's carry-overs hold as its stops are recorded, and for which kits. Each begins its
// hold at the stop that gives its aging packs. Nothing here is saved.
import ./arrivals { Arrival, joining }
import ./lists { Stop }
import ./plan { Swap }
import ./projection { Shelf }
import ./survey { Survey }

// ## In the bag

// How many packs with this last day are set aside at a stop.
pub spec fn set_aside_at(swaps: [Swap], number: Int, supply_id: Int, day: Int) -> Int {
  claim result >= 0

  swaps.sum(
    listed => if listed.held_for is not none
        and listed.aging.from_stop == number
        and listed.supply_id == supply_id {
      listed.aging.lot().dated(day)
    } else {
      0
    }
  )
}

// Takes those packs out of the bag's spares. Returns false if they aren't all there.
pub fn set_aside(edit found: Survey, swaps: [Swap], number: Int) -> Bool {
  claim found.outlook == old found.outlook
  claim every kit_id: Int, id: Int { found.shelf(kit_id, id) == (old found).shelf(kit_id, id) }
  claim if result {
    every id: Int, day: Int {
      found.shelf(none, id).stock.dated(day)
        == (old found).shelf(none, id).stock.dated(day) - set_aside_at(swaps, number, id, day)
    }
  }

  for listed in swaps {
    if listed.held_for is none or listed.aging.from_stop != number { continue }
    var spares = found.shelf(none, listed.supply_id)
    if not spares.stock.remove(listed.aging.lot()) { return false }
    found.shelves[(none, listed.supply_id)] = spares
  }

  true
}

// ## For each kit

// A carry-over's taker has to be on the regular round until the packs are taken.
pub fn has_taker(listed: Swap, found: Survey) -> Bool {
  listed.held_for is not some(held) or found.regular_stops.has(held.kit_id)
}

// The stops after `done`, up to and including `last`.
pub data Stretch { done: Int, last: Int }

fn Stretch.has(self, number: Int) -> Bool { @done < number <= @last }

// How many packs with this last day those stops hold for a kit, that are due on `from` or later.
spec fn begun(
  swaps: [Swap],
  stretch: Stretch,
  kit_id: Int,
  supply_id: Int,
  from: Int,
  day: Int,
) -> Int {
  swaps.sum(
    listed => if listed.held_for is some(held)
        and held.kit_id == kit_id
        and listed.supply_id == supply_id
        and stretch.has(listed.aging.from_stop)
        and held.due.day_number() >= from {
      listed.aging.lot().dated(day)
    } else {
      0
    }
  )
}

// Whether each kit in `after` has what was held for it in `found`, and what those stops add.
pub spec fn are_begun(swaps: [Swap], stretch: Stretch, found: Survey, after: Survey) -> Bool {
  every kit_id: Int, id: Int, from: Int, day: Int {
    joining(after.shelf(kit_id, id).held, from, day)
      == joining(found.shelf(kit_id, id).held, from, day)
        + begun(swaps, stretch, kit_id, id, from, day)
  }
}

pub fn begin(edit kits: Survey, swaps: [Swap], stretch: Stretch) {
  claim are_begun(swaps, stretch, old kits, kits)
  claim only_holds_differ(old kits, kits)

  for at, listed in swaps {
    invariant are_begun(swaps[..at], stretch, old kits, kits)
    invariant only_holds_differ(old kits, kits)

    held = listed.held_for else continue
    if not stretch.has(listed.aging.from_stop) { continue }
    edit shelf = kits.shelves.get_or_insert((held.kit_id, listed.supply_id), Shelf {})
    shelf.held.push(Arrival { due: held.due.day_number(), lot: listed.aging.lot() })
  }
}

pub spec fn only_holds_differ(a: Survey, b: Survey) -> Bool {
  a.outlook == b.outlook
    and identical(a.kit_names, b.kit_names)
    and identical(a.supply_names, b.supply_names)
    and every kit_id: Int, id: Int {
      (start, end) = (a.shelf(kit_id, id), b.shelf(kit_id, id))
      end.stock == start.stock and end.required == start.required and end.pace == start.pace
    }
}

// ## What a stop saves

// The packs that a kit would use in time, with its stock as it is `after` the round and the holds
// that have begun by the end of the stretch.
spec fn uses_with(
  swaps: [Swap],
  stretch: Stretch,
  kit_id: Int,
  supply_id: Int,
  found: Survey,
  after: Survey,
) -> Int {
  held = found.shelf(kit_id, supply_id).held
  after.shelf(kit_id, supply_id).uses_holding(
    (from, day) => joining(held, from, day) + begun(swaps, stretch, kit_id, supply_id, from, day),
    found.outlook,
  )
}

fn used_with(
  swaps: [Swap],
  stretch: Stretch,
  kit_id: Int,
  supply_id: Int,
  found: Survey,
  after: Survey,
) -> Int {
  claim result == uses_with(swaps, stretch, kit_id, supply_id, found, after)

  var shelf = after.shelf(kit_id, supply_id)
  shelf.held = found.shelf(kit_id, supply_id).held
  for listed in swaps {
    held = listed.held_for else continue
    if held.kit_id == kit_id
        and listed.supply_id == supply_id
        and stretch.has(listed.aging.from_stop) {
      shelf.held.push(Arrival { due: held.due.day_number(), lot: listed.aging.lot() })
    }
  }

  shelf.used_in_time(found.outlook)
}

// How far one of the stops that are left lowers a supply's projected waste. It only moves packs,
// and the bag uses none, so that's how many more are used in time: by its own kit, and by those on
// the round that it holds packs for.
pub spec fn saved_at(
  stop: Stop,
  swaps: [Swap],
  stops_done: Int,
  supply_id: Int,
  found: Survey,
  after: Survey,
) -> Int {
  (before, with_it) = (
    Stretch { done: stops_done, last: stop.number - 1 },
    Stretch { done: stops_done, last: stop.number },
  )
  uses_with(swaps, with_it, stop.kit_id, supply_id, found, after)
    - found.shelf(stop.kit_id, supply_id).uses_in_time(found.outlook)
    + found.regular_stops.sum(
      kit_id => if swaps.any(
        listed => listed.aging.from_stop == stop.number and listed.held_for?.kit_id == kit_id
      ) {
        uses_with(swaps, with_it, kit_id, supply_id, found, after)
          - uses_with(swaps, before, kit_id, supply_id, found, after)
      } else {
        0
      }
    )
}

pub fn saving_at(
  stop: Stop,
  swaps: [Swap],
  stops_done: Int,
  supply_id: Int,
  found: Survey,
  after: Survey,
) -> Int {
  claim result == saved_at(stop, swaps, stops_done, supply_id, found, after)

  (before, with_it) = (
    Stretch { done: stops_done, last: stop.number - 1 },
    Stretch { done: stops_done, last: stop.number },
  )
  var saving = used_with(swaps, with_it, stop.kit_id, supply_id, found, after)
    - found.shelf(stop.kit_id, supply_id).used_in_time(found.outlook)

  var takers = Set<Int>()
  for listed in swaps {
    if listed.aging.from_stop == stop.number and listed.held_for is some(held) {
      takers.add(held.kit_id)
    }
  }

  for kit_id in found.regular_stops {
    if not takers.has(kit_id) { continue }
    saving += used_with(swaps, with_it, kit_id, supply_id, found, after)
      - used_with(swaps, before, kit_id, supply_id, found, after)
  }

  saving
}
