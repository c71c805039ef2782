// What a plan's carry-overs hold as its stops are recorded, and for which kits. Each begins its
// hold at the stop that gives its aging packs. Nothing here is saved.
import time { Date }
import ./arrivals { Arrival, joining }
import ./plan { ListedSwap }
import ./projection { Shelf }
import ./stock { Lot }
import ./survey { Survey }

// ## In the bag

// How many packs with this last day are set aside at a stop.
pub spec fn set_aside_at(swaps: [ListedSwap], number: Int, supply_id: Int, day: Int) -> Int {
  swaps.sum(
    listed => if listed.held_for is not none
        and listed.aging.from_stop == number
        and listed.supply_id == supply_id {
      listed.aging.dated(day)
    } else {
      0
    }
  )
}

// Packs that are to be held for a kit.
pub data CarryOver { kit_id: Int, supply_id: Int, due: Date, lot: Lot }

// How many packs of a supply with this last day they have.
spec fn dated(carried_over: [CarryOver], supply_id: Int, day: Int) -> Int {
  carried_over.sum(given => if given.supply_id == supply_id { given.lot.dated(day) } else { 0 })
}

// The carry-overs whose packs are taken at a stop.
pub fn given_at(swaps: [ListedSwap], number: Int) -> List<CarryOver> {
  claim every id: Int, day: Int {
    dated(result, id, day) == set_aside_at(swaps, number, id, day)
  }

  var all = List<CarryOver>()
  for listed in swaps {
    held = listed.held_for else continue
    if listed.aging.from_stop != number { continue }
    all.push(CarryOver {
      kit_id: held.kit_id,
      supply_id: listed.supply_id,
      due: held.due,
      lot: listed.aging.lot(),
    })
  }

  all
}

// Takes their packs out of the bag's spares. Returns false if they aren't all there.
pub fn set_aside(edit found: Survey, swaps: [ListedSwap], number: Int) -> Bool {
  claim found.outlook == old found.outlook
  claim every kit_id: Int, id: Int { found.shelf(kit_id, id) == (old found).shelf(kit_id, id) }
  claim if result {
    every id: Int, day: Int {
      found.shelf(none, id).stock.dated(day)
        == (old found).shelf(none, id).stock.dated(day) - set_aside_at(swaps, number, id, day)
    }
  }

  carried_over = given_at(swaps, number)
  for at, given in carried_over {
    invariant every id: Int, day: Int {
      found.shelf(none, id).stock.dated(day)
        == (old found).shelf(none, id).stock.dated(day) - dated(carried_over[..at], id, day)
    }

    var spares = found.shelf(none, given.supply_id)
    if not spares.stock.remove(given.lot) { return false }
    found.shelves[(none, given.supply_id)] = spares
  }

  true
}

// ## For each kit

// A carry-over's taker has to be on the regular round until the packs are taken.
pub fn has_taker(listed: ListedSwap, found: Survey) -> Bool {
  listed.held_for is not some(held) or found.regular_stops.has(held.kit_id)
}

// How many packs with this last day the stops after `done`, up to and including `last`, hold for a
// kit until `from` or later.
pub spec fn begun(
  swaps: [ListedSwap],
  done: Int,
  last: Int,
  kit_id: Int,
  supply_id: Int,
  from: Int,
  day: Int,
) -> Int {
  swaps.sum(
    listed => if listed.held_for is some(held)
        and held.kit_id == kit_id
        and listed.supply_id == supply_id
        and done < listed.aging.from_stop <= last
        and held.due.day_number() >= from {
      listed.aging.dated(day)
    } else {
      0
    }
  )
}

// Whether each kit in `after` has what was held for it in `found`, and what those stops add.
pub spec fn are_begun(
  swaps: [ListedSwap],
  done: Int,
  last: Int,
  found: Survey,
  after: Survey,
) -> Bool {
  every kit_id: Int, id: Int, from: Int, day: Int {
    joining(after.shelf(kit_id, id).held, from, day)
      == joining(found.shelf(kit_id, id).held, from, day)
        + begun(swaps, done, last, kit_id, id, from, day)
  }
}

pub fn begin(edit kits: Survey, swaps: [ListedSwap], done: Int, last: Int) {
  claim are_begun(swaps, done, last, old kits, kits)
  claim only_holds_differ(old kits, kits)
  claim every id: Int { kits.shelf(none, id) == (old kits).shelf(none, id) }

  for at, listed in swaps {
    invariant are_begun(swaps[..at], done, last, old kits, kits)
    invariant only_holds_differ(old kits, kits)

    held = listed.held_for else continue
    if not (done < listed.aging.from_stop <= last) { continue }
    edit shelf = kits.shelves.get_or_insert((held.kit_id, listed.supply_id), Shelf {})
    arrivals.add(edit shelf.held, Arrival { due: held.due.day_number(), lot: listed.aging.lot() })
  }
}

pub spec fn only_holds_differ(a: Survey, b: Survey) -> Bool {
  a.outlook == b.outlook
    and identical(a.kit_names, b.kit_names)
    and identical(a.supply_names, b.supply_names)
    and every kit_id: Int, id: Int {
      (start, end) = (a.shelf(kit_id, id), b.shelf(kit_id, id))
      end.stock == start.stock and end.required == start.required and end.pace == start.pace
    }
}
