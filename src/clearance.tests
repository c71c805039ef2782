import ./arrivals { Arrival }
import ./drawn_kits { Age, Change, Drawn, Few, KitId, apply, begin_holds, survey_of, visited }
import ./projection
import ./purchases
import ./staleness { rechecked }
import ./stock { Lot }

// Does to the kits and the bag what recording a stop with this outcome would.
fn make_stop(edit found: Survey, current: Plan, stop: Stop, changed: Map<Int, Holdings>) {
  for supply_id, after in changed {
    found.shelves[(stop.kit_id, supply_id)].stock = after.kit
    found.shelves[(none, supply_id)].stock = after.carried
  }

  begin_holds(edit found, current, stop)
}

fn total_waste(found: Survey) -> Int {
  found.shelves.values().sum(shelf => shelf.waste(found.outlook))
}

// The checks are only proved to refuse what's wrong, which they could do by refusing everything.
test "if nothing else changes, a plan stays open to its end, and ends as it says" (
  drawn: [[Drawn; 2]; 6],
  already_held: (Age, Few),
) {
  var found = survey_of(drawn)
  lot = Lot { last_day: already_held.0.last_day, packs: already_held.1 }
  found.shelves[(3, 1)].held.push(Arrival { due: 10, lot })
  current = plan.make(found, visited, carries_over: each(false, true))
  for done, stop in current.stops {
    expect rechecked(current, done, found) == current
    changed = cleared(current, done, found) else panic("it's refused")
    make_stop(edit found, current, stop, changed)
  }

  expect total_waste(found) == current.waste_after
  expect purchases.list(found) == current.purchases
  for stop in current.stops {
    for supply_id in 0..2 {
      expect found.shelf(stop.kit_id, supply_id).stock.expired(0).is_empty()
    }
  }
}

test "carry-overs leave a plan's other swaps alone, and raise neither its waste nor a purchase" (
  drawn: [[Drawn; 2]; 6],
) {
  found = survey_of(drawn)
  (off, on) = (plan.make(found, visited), plan.make(found, visited, carries_over: true))
  expect on.swaps.filter(listed => listed.held_for is none) == off.swaps
  expect on.waste_before == off.waste_before and on.waste_after <= off.waste_after
  for purchase in on.purchases {
    before = off.purchases.first_where(other => other.supply_id == purchase.supply_id)
      else panic("it's new")
    for short in purchase.kits {
      expect before.kits.any(
        other => other.kit_id == short.kit_id
          and other.packs >= short.packs
          and other.missing >= short.missing
      )
    }
  }
}

// Showing a plan checks all of it at once, and recording a stop just that stop and its swaps.
test "once the kits have changed, an open plan can be walked, and no stop leaves a kit shorter" (
  drawn: [[Drawn; 2]; 6],
  changes: [(KitId, Change); 2],
) {
  var found = survey_of(drawn)
  current = plan.make(found, visited, carries_over: each(false, true))
  for (kit_id, change) in changes { apply(edit found.shelves[(kit_id, 0)], change) }

  (is_open, waste_before) = (rechecked(current, 0, found) is not none, total_waste(found))
  for done, stop in current.stops {
    changed = cleared(current, done, found) else {
      expect not is_open
      return
    }

    before = copy found
    make_stop(edit found, current, stop, changed)
    for supply_id, _ in changed {
      for deadline in projection.Deadline.all {
        expect found.shelf(stop.kit_id, supply_id).shortfall(found.outlook, deadline)
          <= before.shelf(stop.kit_id, supply_id).shortfall(found.outlook, deadline)
      }
    }
  }

  expect is_open
  expect total_waste(found)
    <= waste_before - Set.of(current.swaps.map(listed => listed.supply_id)).size
}

fn waste_of(found: Survey, supply_id: Int) -> Int {
  found.shelves
    .map((key, shelf) => if key.1 == supply_id { shelf.waste(found.outlook) } else { 0 })
    .sum()
}

// A last stop at a retired kit makes a plan stale, and gives no other reason to refuse a stop.
test "a stop that an open plan would take is refused in a stale one just if it adds waste" (
  drawn: [[Drawn; 2]; 6],
  changes: [(KitId, Change); 2],
) {
  var found = survey_of(drawn)
  current = plan.make(found, visited, carries_over: each(false, true))
  var stale = copy current
  stale.stops.push(Stop { number: visited.size + 1, kit_id: 6, kit: "retired" })

  // A stop adds waste if it takes packs that their kit has come to need.
  for (kit_id, change) in changes { apply(edit found.shelves[(kit_id, 0)], change) }
  found.shelves[(each(visited), each(0, 1))].pace.packs += 1
  for done, stop in current.stops {
    changed = cleared(current, done, found) else return
    before = copy found
    make_stop(edit found, current, stop, changed)
    adds_waste = [0, 1].any(id => waste_of(found, id) > waste_of(before, id))
    expect (cleared(stale, done, before) is none) == adds_waste
  }
}
