// Works out what comes of following a plan's lists. Nothing here is saved.
import ./lists { Stop, listed, packs_in }
import ./projection { Shelf }
import ./stock { Stock }
import ./survey { Survey }

// How many packs with this last day a kit holds after these stops, if it holds `held` before them.
spec fn held_after(held: Int, stops: [Stop], kit_id: Int, supply_id: Int, day: Int) -> Int {
  stop = stops.last() else return held
  before = held_after(held, stops[..stops.size - 1], kit_id, supply_id, day)
  if stop.kit_id != kit_id { return before }
  max(before - listed(stop.to_take, supply_id, day), 0) + listed(stop.to_leave, supply_id, day)
}

// Whether the kits in `after` are those in `found`, once the take and leave lists are followed.
pub spec fn leads_to(found: Survey, stops: [Stop], after: Survey) -> Bool {
  after.outlook == found.outlook
    and identical(after.kit_names, found.kit_names)
    and identical(after.supply_names, found.supply_names)
    and every kit_id: Int, supply_id: Int {
      (start, end) = (found.shelf(kit_id, supply_id), after.shelf(kit_id, supply_id))
      end.required == start.required and end.pace == start.pace and every day: Int {
        end.stock.dated(day) == held_after(start.stock.dated(day), stops, kit_id, supply_id, day)
      }
    }
}

// The kits as they'd be after these stops. It takes packs as far as they're there, checks no rule,
// and leaves the bag and the expired packs as they are.
pub fn kits_after(found: Survey, stops: [Stop]) -> Survey {
  claim leads_to(found, stops, result)

  var after = copy found
  for at, stop in stops {
    invariant leads_to(found, stops[..at], after)

    follow(edit after, stop)
  }

  after
}

fn follow(edit kits: Survey, stop: Stop) {
  claim kits.outlook == old kits.outlook
    and identical(kits.kit_names, old kits.kit_names)
    and identical(kits.supply_names, old kits.supply_names)
  claim every kit_id: Int, supply_id: Int {
    follows(
      stop,
      kit_id,
      supply_id,
      (old kits).shelf(kit_id, supply_id),
      kits.shelf(kit_id, supply_id),
    )
  }

  (taken, left) = (lists.by_supply(stop.to_take), lists.by_supply(stop.to_leave))
  touched = Set.of(taken.keys() + left.keys())
  for supply_id in touched {
    invariant kits.outlook == old kits.outlook
      and identical(kits.kit_names, old kits.kit_names)
      and identical(kits.supply_names, old kits.supply_names)
    invariant every kit_id: Int, id: Int {
      (start, end) = ((old kits).shelf(kit_id, id), kits.shelf(kit_id, id))
      if kit_id == stop.kit_id and touched.has(id) and not _rest.has(id) {
        follows(stop, kit_id, id, start, end)
      } else {
        end == start
      }
    }

    shelf = kits.shelf(stop.kit_id, supply_id)
    var held = shelf.stock.without(taken.get(supply_id) else Stock())
    held.add_all(left.get(supply_id) else Stock())
    kits.shelves[(stop.kit_id, supply_id)] = Shelf { ..shelf, stock: held }
  }
}

spec fn follows(stop: Stop, kit_id: Int, supply_id: Int, start: Shelf, end: Shelf) -> Bool {
  end.required == start.required and end.pace == start.pace and every day: Int {
    end.stock.dated(day)
      == if stop.kit_id != kit_id {
        start.stock.dated(day)
      } else {
        max(start.stock.dated(day) - listed(stop.to_take, supply_id, day), 0)
          + listed(stop.to_leave, supply_id, day)
      }
  }
}
