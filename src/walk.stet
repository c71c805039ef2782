// Works out what comes of following a plan's lists. Nothing here is saved.
import ./carry_overs
import ./errand { Errand, Holdings }
import ./lists { Stop, listed }
import ./plan { ListedSwap, Plan }
import ./projection { Outlook, Shelf }
import ./stock { Day, Lot, Stock }
import ./survey { Survey }

// ## One stop, held to the rules

// Whether the stop's lists turn `kit` and `carried` into `after`, and keep the rules.
pub spec fn keeps_rules(
  stop: Stop,
  supply_id: Int,
  kit: Shelf,
  carried: Stock,
  outlook: Outlook,
  after: Holdings,
) -> Bool {
  today = outlook.today
  is_shorter =
    Shelf { ..kit, stock: after.kit }.lacks(outlook, :next_round) > kit.lacks(outlook, :next_round)
  every day: Int {
    (taken, left) = (listed(stop.to_take, supply_id, day), listed(stop.to_leave, supply_id, day))
    is_discarded = listed(stop.to_discard, supply_id, day) > 0
    kept = if is_discarded { 0 } else { kit.stock.dated(day) }
    left <= carried.dated(day)
      and after.kit.dated(day) == kept - taken + left
      and after.carried.dated(day) == carried.dated(day) + taken - left
      and (if day < today { left == 0 } else { not is_discarded })
      and (taken == 0 or (after.kit.in_date(today) >= kit.required and not is_shorter))
  }
}

pub spec fn is_listed(stop: Stop, supply_id: Int) -> Bool {
  any day: Int {
    listed(stop.to_take, supply_id, day)
        + listed(stop.to_leave, supply_id, day)
        + listed(stop.to_discard, supply_id, day)
      > 0
  }
}

// Whether `changed` has the holdings after the stop of each supply that it lists, and they keep the
// rules.
pub spec fn is_outcome(found: Survey, stop: Stop, changed: Map<Int, Holdings>) -> Bool {
  every id: Int {
    after = changed.get(id)
    (kit, spares) = (found.shelf(stop.kit_id, id), found.shelf(none, id).stock)
    if after is some(holdings) {
      keeps_rules(stop, id, kit, spares, found.outlook, holdings)
    } else {
      not is_listed(stop, id)
    }
  }
}

// Returns none if the stop can't be done.
pub fn outcome(found: Survey, stop: Stop) -> Map<Int, Holdings>? {
  claim if result is some(changed) { is_outcome(found, stop, changed) }

  // No pack that's in date is lost or made up.
  claim if result is some(changed) {
    every id, after in changed {
      every day: Int {
        before =
          found.shelf(stop.kit_id, id).stock.dated(day) + found.shelf(none, id).stock.dated(day)
        day < found.outlook.today or after.kit.dated(day) + after.carried.dated(day) == before
      }
    }
  }

  if not found.kit_names.has(stop.kit_id) { return none }
  touched = stop.supplies()

  var changed = Map<Int, Holdings>()
  for supply_id in touched {
    invariant every id: Int { changed.has(id) == (touched.has(id) and not _rest.has(id)) }
    invariant every id, after in changed {
      (kit, spares) = (found.shelf(stop.kit_id, id), found.shelf(none, id).stock)
      keeps_rules(stop, id, kit, spares, found.outlook, after)
    }

    carried = found.shelf(none, supply_id).stock
    changed[supply_id] = try exchange(found, stop, supply_id, carried)
  }

  changed
}

// Returns the holdings of one supply after the stop, or none if that would break a rule.
fn exchange(found: Survey, stop: Stop, supply_id: Int, carried: Stock) -> Holdings? {
  claim if result is some(after) {
    keeps_rules(stop, supply_id, found.shelf(stop.kit_id, supply_id), carried, found.outlook, after)
  }

  (shelf, today) = (found.shelf(stop.kit_id, supply_id), found.outlook.today)
  kit = try discard(shelf.stock, lists.of_supply(stop.to_discard, supply_id), today)
  task = Errand {
    taken: lists.of_supply(stop.to_take, supply_id),
    left: lists.of_supply(stop.to_leave, supply_id),
  }

  after = try task.run(Holdings { kit, carried }, shelf.required, today)
  is_shorter = shelf.falls_behind(Shelf { ..shelf, stock: after.kit }, found.outlook)
  if is_shorter and not task.taken.lots.is_empty() { none } else { after }
}

// Returns what's left without any packs of those dates, or none if one of them hasn't passed. It
// doesn't matter if the keeper has already thrown some of them away.
fn discard(kit: Stock, expired: Stock, today: Day) -> Stock? {
  claim if result is some(kept) {
    every day: Int {
      if expired.dated(day) > 0 {
        day < today and kept.dated(day) == 0
      } else {
        kept.dated(day) == kit.dated(day)
      }
    }
  }

  var kept = copy kit
  for at, lot in expired.lots {
    invariant every day: Int {
      if expired.lots[..at].sum(done => done.dated(day)) > 0 {
        day < today and kept.dated(day) == 0
      } else {
        kept.dated(day) == kit.dated(day)
      }
    }

    if lot.last_day >= today { return none }
    kept.recount(Lot { ..lot, packs: 0 })
  }

  kept
}

// Whether a stop would keep the rules for a supply, provided that the inspector brought its packs.
pub spec fn is_possible(found: Survey, stop: Stop, supply_id: Int) -> Bool {
  any arriving: Stock, after: Holdings {
    keeps_rules(
      stop,
      supply_id,
      found.shelf(stop.kit_id, supply_id),
      arriving,
      found.outlook,
      after,
    )
  }
}

// Whether the kit at a later stop could do its part for one supply.
pub fn kit_can_do(found: Survey, stop: Stop, supply_id: Int) -> Bool {
  claim if result { is_possible(found, stop, supply_id) }

  exchange(found, stop, supply_id, lists.of_supply(stop.to_leave, supply_id)) is not none
}

// Whether a stop keeps the rules for a supply, once the earlier ones have been done.
pub spec fn keeps_rules_after(
  found: Survey,
  earlier: [Stop],
  swaps: [ListedSwap],
  stop: Stop,
  supply_id: Int,
) -> Bool {
  (kit, spares) = (found.shelf(stop.kit_id, supply_id), found.shelf(none, supply_id).stock)
  not is_listed(stop, supply_id) or any arriving: Stock, after: Holdings {
    keeps_rules(stop, supply_id, kit, arriving, found.outlook, after) and every day: Int {
      arriving.dated(day) == lists.carried(spares, earlier, swaps, supply_id, day)
    }
  }
}

// Whether all these stops can be done, in order, without leaving packs that are held. No kit is
// among them twice.
pub fn can_do(found: Survey, stops: [Stop], swaps: [ListedSwap]) -> Bool {
  claim if result {
    every at in 0..stops.size {
      every id: Int { keeps_rules_after(found, stops[..at], swaps, stops[at], id) }
    }
  }

  carried_over = swaps.filter(each => each.held_for is not none)
  var now = copy found
  for at, stop in stops {
    invariant now.outlook == found.outlook
    invariant every kit_id: Int, id: Int { now.shelf(kit_id, id) == found.shelf(kit_id, id) }
    invariant every id: Int, day: Int {
      now.shelf(none, id).stock.dated(day)
        == lists.carried(found.shelf(none, id).stock, stops[..at], swaps, id, day)
    }

    invariant every done in 0..at {
      every id: Int {
        keeps_rules_after(found, stops[..done], swaps, stops[done], id)
      }
    }

    changed = outcome(now, stop) else return false
    prove every id: Int { keeps_rules_after(found, stops[..at], swaps, stop, id) }
    put_in_bag(edit now, changed)
    if not carry_overs.set_aside(edit now, carried_over, stop.number) { return false }
    prove every id: Int, day: Int {
      carry_overs.set_aside_at(carried_over, stop.number, id, day)
        == carry_overs.set_aside_at(swaps, stop.number, id, day)
    }
  }

  true
}

pub fn put_in_bag(edit found: Survey, changed: Map<Int, Holdings>) {
  claim found.outlook == old found.outlook
  claim every kit_id: Int, id: Int { found.shelf(kit_id, id) == (old found).shelf(kit_id, id) }
  claim every id: Int {
    found.shelf(none, id).stock
      == if changed.get(id) is some(after) {
        after.carried
      } else {
        (old found).shelf(none, id).stock
      }
  }

  for supply_id, after in changed {
    found.shelves[(none, supply_id)] = Shelf { stock: after.carried }
  }
}

// ## The end of the round

// How many packs with this last day a kit has after these stops, if it has `at_first` before them.
spec fn dated_after(at_first: Int, stops: [Stop], kit_id: Int, supply_id: Int, day: Int) -> Int {
  stop = stops.last() else return at_first
  before = dated_after(at_first, stops[..stops.size - 1], kit_id, supply_id, day)
  if stop.kit_id != kit_id { return before }
  max(before - listed(stop.to_take, supply_id, day), 0) + listed(stop.to_leave, supply_id, day)
}

// Whether the kits in `after` are those in `found`, once the take and leave lists are followed.
pub spec fn leads_to(found: Survey, stops: [Stop], after: Survey) -> Bool {
  after.outlook == found.outlook
    and identical(after.kit_names, found.kit_names)
    and identical(after.supply_names, found.supply_names)
    and every kit_id: Int, supply_id: Int {
      (start, end) = (found.shelf(kit_id, supply_id), after.shelf(kit_id, supply_id))
      end.required == start.required and end.pace == start.pace and every day: Int {
        end.stock.dated(day) == dated_after(start.stock.dated(day), stops, kit_id, supply_id, day)
      }
    }
}

// The kits as they'd be after these stops. It takes packs as far as they're there, checks no rule,
// and leaves the bag, the holds and the expired packs as they are.
pub fn kits_after(found: Survey, stops: [Stop]) -> Survey {
  claim leads_to(found, stops, result)
  claim every id: Int { result.shelf(none, id) == found.shelf(none, id) }
  claim every kit_id: Int, id: Int {
    result.shelf(kit_id, id).held == found.shelf(kit_id, id).held
  }

  var after = copy found
  for stop in stops { follow(edit after, stop) }

  after
}

fn follow(edit kits: Survey, stop: Stop) {
  claim every id: Int { kits.shelf(none, id) == (old kits).shelf(none, id) }
  claim kits.outlook == old kits.outlook
    and identical(kits.kit_names, old kits.kit_names)
    and identical(kits.supply_names, old kits.supply_names)
  claim every kit_id: Int, supply_id: Int {
    follows(
      stop,
      kit_id,
      supply_id,
      (old kits).shelf(kit_id, supply_id),
      kits.shelf(kit_id, supply_id),
    )
  }

  touched = lists.supplies(stop.to_take).union(lists.supplies(stop.to_leave))
  for supply_id in touched {
    invariant kits.outlook == old kits.outlook
      and identical(kits.kit_names, old kits.kit_names)
      and identical(kits.supply_names, old kits.supply_names)
    invariant every kit_id: Int, id: Int {
      (start, end) = ((old kits).shelf(kit_id, id), kits.shelf(kit_id, id))
      if kit_id == stop.kit_id and touched.has(id) and not _rest.has(id) {
        follows(stop, kit_id, id, start, end)
      } else {
        end == start
      }
    }

    shelf = kits.shelf(stop.kit_id, supply_id)
    var packs = shelf.stock.without(lists.of_supply(stop.to_take, supply_id))
    packs.add_all(lists.of_supply(stop.to_leave, supply_id))
    kits.shelves[(stop.kit_id, supply_id)] = Shelf { ..shelf, stock: packs }
  }
}

spec fn follows(stop: Stop, kit_id: Int, supply_id: Int, start: Shelf, end: Shelf) -> Bool {
  end.held == start.held
    and end.required == start.required
    and end.pace == start.pace
    and every day: Int {
      end.stock.dated(day)
        == if stop.kit_id != kit_id {
          start.stock.dated(day)
        } else {
          max(start.stock.dated(day) - listed(stop.to_take, supply_id, day), 0)
            + listed(stop.to_leave, supply_id, day)
        }
    }
}

// Whether `after` has the kits, and what's held for them, once the rest of the round is done.
pub spec fn ends_as(current: Plan, stops_done: Int, found: Survey, after: Survey) -> Bool {
  0 <= stops_done <= current.stops.size
    and leads_to(found, current.stops[stops_done..], after)
    and carry_overs.are_begun(current.swaps, stops_done, current.stops.size, found, after)
}

pub fn end_of_round(current: Plan, stops_done: Size, found: Survey) -> Survey {
  claim ends_as(current, stops_done, found, result)

  var after = kits_after(found, current.stops[stops_done..])
  carry_overs.begin(edit after, current.swaps, stops_done, current.stops.size)
  after
}
