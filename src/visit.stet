// Holds a saved plan to the rules, by what the kits and the bag really hold, and records its stops.
import time { Date }
import server/db { Tx }
import ./access { Inspector }
import ./carry_overs
import ./discards
import ./errand { Holdings }
import ./groups
import ./holds
import ./inventory
import ./lists { Stop }
import ./plan { ListedSwap, Plan }
import ./projection { Shelf }
import ./purchases
import ./recounts
import ./rotation { bag }
import ./round
import ./stock { Day }
import ./survey { Survey }
import ./swap { Swap }
import ./walk

// The kit at one of a swap's stops. There's none at stop 0, which is the bag. A taker that isn't
// visited comes after the last.
fn kit_at(shown: ListedSwap, stops: [Stop], number: Size) -> Int? {
  if number == bag { return none }
  if number > stops.size { shown.held_for?.kit_id } else { stops[number - 1].kit_id }
}

// Whether these are the shelves of a swap's supply: in the bag, at each stop, and then in the kit
// that it's held for.
spec fn lie_along(shelves: [Shelf], shown: ListedSwap, stops: [Stop], kits: Survey) -> Bool {
  shelves.size == stops.size + 2
    and shelves[bag] == kits.shelf(none, shown.supply_id)
    and (every at in 0..stops.size {
      shelves[at + 1] == kits.shelf(stops[at].kit_id, shown.supply_id)
    })
    and shelves[stops.size + 1] == kits.shelf(shown.held_for?.kit_id, shown.supply_id)
}

// Whether more packs would be wasted without this swap. `after` has the kits at the round's end.
spec fn is_needed(shown: ListedSwap, stops: [Stop], after: Survey) -> Bool {
  every planned: Swap, shelves: List<Shelf> {
    if shown.shows(planned)
        and planned.aging.to == shown.taker(stops)
        and planned.fits(shelves.size)
        and lie_along(shelves, shown, stops, after) {
      planned.saves(shelves, after.outlook) > 0
    }
  }
}

fn still_saves(shown: ListedSwap, stops: [Stop], after: Survey) -> Bool {
  claim if result { is_needed(shown, stops, after) }

  planned = shown.planned(stops)
  prove every other: Swap {
    if shown.shows(other) and other.aging.to == shown.taker(stops) { other == planned }
  }

  var saving = saving_at(shown, planned, planned.aging.from, stops, after)
    + saving_at(shown, planned, planned.aging.to, stops, after)
  if planned.other_donor() is some(number) {
    saving += saving_at(shown, planned, number, stops, after)
  }

  saving > 0
}

fn saving_at(shown: ListedSwap, planned: Swap, number: Size, stops: [Stop], after: Survey) -> Int {
  planned.saving_at(
    after.shelf(kit_at(shown, stops, number), shown.supply_id),
    number,
    after.outlook,
  )
}

// Whether `after` has the kits, and what's held for them, once the rest of the round is done.
spec fn ends_as(current: Plan, stops_done: Int, found: Survey, after: Survey) -> Bool {
  0 <= stops_done <= current.stops.size
    and walk.leads_to(found, current.stops[stops_done..], after)
    and carry_overs.are_begun(current.swaps, stops_done, current.stops.size, found, after)
}

fn end_of_round(current: Plan, stops_done: Size, found: Survey) -> Survey {
  claim ends_as(current, stops_done, found, result)

  var after = walk.kits_after(found, current.stops[stops_done..])
  carry_overs.begin(edit after, current.swaps, stops_done, current.stops.size)
  after
}

// `savings` has each stop's number, and how far it lowers a supply's projected waste. What a
// carry-over saves is put down to its giver, which is in its taker's group.
spec fn saved_by(savings: [(Int, Int)], is_counted: fn(Int) -> Bool) -> Int {
  savings.sum(((number, saving)) => if is_counted(number) { saving } else { 0 })
}

// Whether the rest of the round lowers a supply's waste, from each stop on until the giver's aging
// packs have been taken, both in all and in the kits of its group. So what's saved at earlier
// stops, or in unrelated kits, is never a reason to take them.
spec fn is_worth_taking(
  giver: Int,
  supply_id: Int,
  current: Plan,
  stops_done: Int,
  found: Survey,
  after: Survey,
) -> Bool {
  savings = carry_overs.saved_at_each(current, stops_done, supply_id, found, after)
  every done in stops_done..giver {
    0 <= done < savings.size
      and saved_by(savings[done..], _ => true) > 0
      and saved_by(
        savings[done..],
        number => groups.are_linked(number, giver, current.stops, current.swaps, supply_id),
      ) > 0
  }
}

// Swaps that make room for each other can each be needed, and yet add waste between them. `swaps`
// are the ones to judge, but all of the plan's link their kits.
fn are_worth_taking(
  swaps: [ListedSwap],
  current: Plan,
  stops_done: Size,
  found: Survey,
  after: Survey,
) -> Bool {
  claim if result {
    every listed in swaps {
      is_worth_taking(listed.aging.from_stop, listed.supply_id, current, stops_done, found, after)
    }
  }

  Set.of(swaps.map(listed => listed.supply_id)).all(supply_id => {
    givers =
      swaps.filter(listed => listed.supply_id == supply_id).map(listed => listed.aging.from_stop)
    are_worth_taking_from(givers, supply_id, current, stops_done, found, after)
  })
}

// `givers` has the stops where one supply's aging packs are taken.
fn are_worth_taking_from(
  givers: [Int],
  supply_id: Int,
  current: Plan,
  stops_done: Size,
  found: Survey,
  after: Survey,
) -> Bool {
  claim if result {
    every giver in givers {
      is_worth_taking(giver, supply_id, current, stops_done, found, after)
    }
  }

  savings = carry_overs.savings(current, stops_done, supply_id, found, after)
  last = last_stop_that_saves(savings, stops_done, _ => true)
  if givers.any(giver => giver > last) { return false }

  group_of = groups.of_stops(current.stops, current.swaps, supply_id)
  giving_groups = Set.of(givers.map(giver => group_of[giver]))
  for group in giving_groups {
    invariant every giver in givers {
      _rest.has(group_of[giver])
        or is_worth_taking(giver, supply_id, current, stops_done, found, after)
    }

    last_in_group =
      last_stop_that_saves(savings, stops_done, number => group_of.get(number) == group)
    if givers.any(giver => group_of[giver] == group and giver > last_in_group) { return false }

    // The stops with this group's number are just those that are linked to its givers.
    prove every giver in givers {
      every done in stops_done..giver {
        if group_of[giver] == group {
          saved_by(savings[done..], number => group_of.get(number) == group) == saved_by(
            savings[done..],
            number => groups.are_linked(number, giver, current.stops, current.swaps, supply_id),
          )
        }
      }
    }
  }

  true
}

// How far the round can go before the stops that are left, of those that are counted, no longer
// lower a supply's waste.
fn last_stop_that_saves(
  savings: [(Int, Int)],
  stops_done: Size,
  is_counted: fn(Int) -> Bool,
) -> Size {
  claim result <= savings.size
  claim every done in stops_done..result { saved_by(savings[done..], is_counted) > 0 }

  var saved = 0, last = savings.size
  for done in reverse stops_done..savings.size {
    invariant done > savings.size or saved == saved_by(savings[done..], is_counted)

    (number, saving) = savings[done]
    if is_counted(number) { saved += saving }
    if saved <= 0 { last = done }
  }

  last
}

// Returns the plan to show, or none if a stop that's left would break a rule, or the swaps that are
// left would save nothing, alone or together. The purchases are worked out again, as the kits may
// need more by now.
fn rechecked(take current: Plan, stops_done: Size, found: Survey) -> Plan? {
  claim if result is some(shown) {
    ahead = shown.stops[stops_done..]
    shown.stops == (old current).stops
      and shown.swaps == (old current).swaps
      and shown.next_round.day_number() == found.outlook.next_round
      and (every at in 0..ahead.size {
        every id: Int {
          walk.keeps_rules_after(found, ahead[..at], shown.swaps, ahead[at], id)
        }
      })
      and any after: Survey {
        ends_as(shown, stops_done, found, after)
          and purchases.covers(shown.purchases, after)
          and every listed in shown.swaps {
            listed.last_stop() <= stops_done
              or (is_needed(listed, shown.stops, after) and carry_overs.has_taker(listed, found))
          }
          and every listed in shown.swaps {
            is_worth_taking(
              listed.aging.from_stop, listed.supply_id, shown, stops_done, found, after,
            )
          }
      }
  }

  ahead = current.stops[stops_done..]
  if not walk.can_do(found, ahead, current.swaps) { return none }

  after = end_of_round(current, stops_done, found)
  for listed in current.swaps {
    if listed.last_stop() <= stops_done { continue }
    if not carry_overs.has_taker(listed, found) or not still_saves(listed, current.stops, after) {
      return none
    }
  }

  if not are_worth_taking(current.swaps, current, stops_done, found, after) { return none }

  current.next_round = Date.from_day_number(found.outlook.next_round)
  current.purchases = purchases.list(after)
  current
}

// Returns the plan to show, or none if it's stale. Nothing is saved.
pub fn recheck(edit tx: Tx, take current: Plan, stops_done: Size, today: Day) -> Plan? {
  claim if succeeds {
    any rechecked(_, done, _) returned checked { done == stops_done and checked == result }
  }

  schedule = round.load(edit tx)
  rechecked(current, stops_done, survey.load(edit tx, schedule, today))
}

// The kit at this stop, and the others in its swaps.
fn kits_involved(current: Plan, stop: Stop) -> Set<Int> {
  var kit_ids = Set.of([stop.kit_id])
  for listed in current.swaps {
    if not listed.is_at(stop.number) { continue }
    numbers = listed.planned(current.stops).stops()
    kit_ids.extend(numbers.filter_map(number => kit_at(listed, current.stops, number)))
  }

  kit_ids
}

// Whether `next` has the kits, what's held for them and the bag's spares once a stop is recorded.
spec fn is_recorded(stop: Stop, swaps: [ListedSwap], found: Survey, next: Survey) -> Bool {
  walk.leads_to(found, [stop], next)
    and carry_overs.are_begun(swaps, stop.number - 1, stop.number, found, next)
    and every id: Int, day: Int {
      next.shelf(none, id).stock.dated(day)
        == lists.carried(found.shelf(none, id).stock, [stop], swaps, id, day)
    }
}

fn once_recorded(
  stop: Stop,
  swaps: [ListedSwap],
  found: Survey,
  changed: Map<Int, Holdings>,
) -> Survey {
  proved require walk.is_outcome(found, stop, changed)
  claim is_recorded(stop, swaps, found, result)

  var next = walk.kits_after(found, [stop])
  walk.put_in_bag(edit next, changed)
  if not carry_overs.set_aside(edit next, swaps, stop.number) {
    panic("a stop takes the packs that it holds")
  }

  carry_overs.begin(edit next, swaps, stop.number - 1, stop.number)
  next
}

spec fn adds_no_waste(stop: Stop, swaps: [ListedSwap], found: Survey) -> Bool {
  any next: Survey {
    is_recorded(stop, swaps, found, next)
      and every id, _ in found.supply_names { next.wastes(id) <= found.wastes(id) }
  }
}

// Whether recording a stop, with this outcome, would raise the projected waste of any supply.
fn adds_waste(stop: Stop, swaps: [ListedSwap], found: Survey, changed: Map<Int, Holdings>) -> Bool {
  proved require walk.is_outcome(found, stop, changed)
  claim result or adds_no_waste(stop, swaps, found)

  next = once_recorded(stop, swaps, found, changed)
  found.supply_names.any((id, _) => next.waste(id) > found.waste(id))
}

// Returns the holdings after the next stop, or none if it can't be done, or its swaps can't be or
// would save nothing. Trouble with other supplies only holds it up if it adds waste.
fn cleared(current: Plan, stops_done: Size, found: Survey) -> Map<Int, Holdings>? {
  claim if result is some(changed) { walk.is_outcome(found, current.stops[stops_done], changed) }
  claim result is none or any after: Survey {
    ends_as(current, stops_done, found, after) and every listed in current.swaps {
      not listed.is_at(current.stops[stops_done].number) or is_needed(listed, current.stops, after)
    }
  }

  // No pack is taken unless the rest of the round lowers its supply's waste, in its group too.
  claim result is none or any after: Survey {
    ends_as(current, stops_done, found, after) and every listed in current.swaps {
      not listed.is_at(current.stops[stops_done].number)
        or is_worth_taking(
          listed.aging.from_stop, listed.supply_id, current, stops_done, found, after,
        )
    }
  }

  // No pack is taken for a swap whose aging packs a later kit can't give.
  claim result is none or every listed in current.swaps {
    (here, giver) = (current.stops[stops_done].number, listed.aging.from_stop)
    if listed.is_at(here) and giver > here {
      walk.is_possible(found, current.stops[giver - 1], listed.supply_id)
    }
  }

  // Nor for a kit that has left the round.
  claim result is none or every listed in current.swaps {
    not listed.is_at(current.stops[stops_done].number) or carry_overs.has_taker(listed, found)
  }

  // A stale plan's stop never raises the waste, as the later stops may not win it back.
  claim result is none
    or rechecked(current, stops_done, found) is not none
    or adds_no_waste(current.stops[stops_done], current.swaps, found)

  stop = current.stops[stops_done]
  (ahead, involved) = (current.stops[stops_done..], kits_involved(current, stop))
  if ahead.any(later => involved.has(later.kit_id) and not found.kit_names.has(later.kit_id)) {
    return none
  }

  after = end_of_round(current, stops_done, found)
  for listed in current.swaps {
    if not listed.is_at(stop.number) { continue }
    if not carry_overs.has_taker(listed, found) or not still_saves(listed, current.stops, after) {
      return none
    }

    giver = listed.aging.from_stop
    if giver > stop.number
        and not walk.kit_can_do(found, current.stops[giver - 1], listed.supply_id) {
      return none
    }
  }

  changed = try walk.outcome(found, stop)
  if adds_waste(stop, current.swaps, found, changed) {
    // The plan has to be open, and then all of its swaps are worth taking.
    if rechecked(current, stops_done, found) is none { return none }
  } else {
    swaps_here = current.swaps.filter(listed => listed.is_at(stop.number))
    if not are_worth_taking(swaps_here, current, stops_done, found, after) { return none }
  }

  changed
}

// Saves what the next stop changes. Returns false, and saves nothing, if it isn't cleared.
pub fn record(
  by: Inspector,
  edit tx: Tx,
  plan_id: Int,
  current: Plan,
  stops_done: Size,
  today: Day,
) -> Bool {
  claim if succeeds and result { cleared(current, stops_done) returned some(_) }

  // Only the holdings that were cleared are saved, each in its own place. The bag keeps its held
  // packs.
  claim before inventory.save(_, custody, supply_id, saved) {
    last cleared(current, stops_done) returned some(changed)
      and changed.get(supply_id) is some(after)
      and match custody.kit_id {
        some(kit_id) => kit_id == current.stops[stops_done].kit_id and saved == after.kit
        none => last holds.packs_of(_, id) returned kept and id == supply_id and every day: Int {
          saved.dated(day) == after.carried.dated(day) + kept.dated(day)
        }
      }
  }

  stop = current.stops[stops_done]
  schedule = round.load(edit tx)
  found = survey.load(edit tx, schedule, today)
  changed = cleared(current, stops_done, found) else return false

  packs_before = inventory.tally(edit tx, stop.kit_id, today)
  kit = access.custody_of_kit(by.caller, edit tx, stop.kit_id)
  already_held = holds.current(edit tx, today)
  for supply_id, after in changed {
    inventory.save(edit tx, kit, supply_id, after.kit)
    var in_bag = holds.packs_of(already_held, supply_id)
    in_bag.add_all(after.carried)
    inventory.save(edit tx, access.custody_of_bag(by), supply_id, in_bag)
  }

  holds.begin(by, edit tx, current.swaps, stop.number)
  discards.save(by, edit tx, plan_id, stop, found)
  recounts.note_stop_position(by, edit tx, plan_id, stop.number)

  // No proof can see what a statement does, so count the rows again. A panic rolls them back.
  if inventory.tally(edit tx, stop.kit_id, today) != packs_before {
    panic("recording a stop lost or made up packs")
  }

  if not holds.are_in_bag(edit tx, today) {
    panic("recording a stop held packs that aren't in the bag")
  }

  true
}
