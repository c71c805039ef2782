// Judges whether a saved plan's swaps are still worth making, each alone and in their groups.
// `found` has the kits as they now are, and `after` has them at the round's end.
import ./carry_overs
import ./groups
import ./lists { Stop }
import ./plan { ListedSwap, Plan }
import ./projection { Shelf }
import ./rotation { bag }
import ./stop_savings
import ./survey { Survey }
import ./swap { Swap }

// ## One swap

// The kit at one of a swap's stops. There's none at stop 0, which is the bag. A taker that isn't
// visited comes after the last.
pub fn kit_at(shown: ListedSwap, stops: [Stop], number: Size) -> Int? {
  if number == bag { return none }
  if number > stops.size { shown.held_for?.kit_id } else { stops[number - 1].kit_id }
}

// Whether these are the shelves of a swap's supply: in the bag, at each stop, and then in the kit
// that it's held for.
spec fn lie_along(shelves: [Shelf], shown: ListedSwap, stops: [Stop], kits: Survey) -> Bool {
  shelves.size == stops.size + 2
    and shelves[bag] == kits.shelf(none, shown.supply_id)
    and (every at in 0..stops.size {
      shelves[at + 1] == kits.shelf(stops[at].kit_id, shown.supply_id)
    })
    and shelves[stops.size + 1] == kits.shelf(shown.held_for?.kit_id, shown.supply_id)
}

// Whether more packs would be wasted without this swap.
pub spec fn is_needed(shown: ListedSwap, stops: [Stop], after: Survey) -> Bool {
  every planned: Swap, shelves: List<Shelf> {
    if shown.shows(planned)
        and planned.aging.to == shown.taker(stops)
        and planned.fits(shelves.size)
        and lie_along(shelves, shown, stops, after) {
      planned.saves(shelves, after.outlook) > 0
    }
  }
}

// Whether an unfinished swap still has a kit to go to, and would save packs.
pub fn still_stands(shown: ListedSwap, stops: [Stop], found: Survey, after: Survey) -> Bool {
  claim if result {
    carry_overs.has_taker(shown, found) and is_needed(shown, stops, after)
  }

  carry_overs.has_taker(shown, found) and still_saves(shown, stops, after)
}

fn still_saves(shown: ListedSwap, stops: [Stop], after: Survey) -> Bool {
  claim if result { is_needed(shown, stops, after) }

  planned = shown.planned(stops)
  prove every other: Swap {
    if shown.shows(other) and other.aging.to == shown.taker(stops) { other == planned }
  }

  var saving = saving_at(shown, planned, planned.aging.from, stops, after)
    + saving_at(shown, planned, planned.aging.to, stops, after)
  if planned.other_donor() is some(number) {
    saving += saving_at(shown, planned, number, stops, after)
  }

  saving > 0
}

fn saving_at(shown: ListedSwap, planned: Swap, number: Size, stops: [Stop], after: Survey) -> Int {
  planned.saving_at(
    after.shelf(kit_at(shown, stops, number), shown.supply_id),
    number,
    after.outlook,
  )
}

// ## Swaps together

// `savings` has each stop's number, and how far it lowers a supply's projected waste. What a
// carry-over saves is put down to its giver, which is in its taker's group.
spec fn saved_by(savings: [(Int, Int)], is_counted: fn(Int) -> Bool) -> Int {
  savings.sum(((number, saving)) => if is_counted(number) { saving } else { 0 })
}

// Whether the rest of the round lowers a supply's waste, from each stop on until the giver's aging
// packs have been taken, both in all and in the kits of its group. So what's saved at earlier
// stops, or in unrelated kits, is never a reason to take them.
pub spec fn is_worth_taking(
  giver: Int,
  supply_id: Int,
  current: Plan,
  stops_done: Int,
  found: Survey,
  after: Survey,
) -> Bool {
  savings = stop_savings.saved_at_each(current, stops_done, supply_id, found, after)
  every done in stops_done..giver {
    0 <= done < savings.size
      and saved_by(savings[done..], _ => true) > 0
      and saved_by(
        savings[done..],
        number => groups.are_linked(number, giver, current.stops, current.swaps, supply_id),
      ) > 0
  }
}

// Swaps that make room for each other can each be needed, and yet add waste between them. `swaps`
// are the ones to judge, but all of the plan's link their kits.
pub fn are_worth_taking(
  swaps: [ListedSwap],
  current: Plan,
  stops_done: Size,
  found: Survey,
  after: Survey,
) -> Bool {
  claim if result {
    every listed in swaps {
      is_worth_taking(listed.aging.from_stop, listed.supply_id, current, stops_done, found, after)
    }
  }

  Set.of(swaps.map(listed => listed.supply_id)).all(supply_id => {
    givers =
      swaps.filter(listed => listed.supply_id == supply_id).map(listed => listed.aging.from_stop)
    are_worth_taking_from(givers, supply_id, current, stops_done, found, after)
  })
}

// `givers` has the stops where one supply's aging packs are taken.
fn are_worth_taking_from(
  givers: [Int],
  supply_id: Int,
  current: Plan,
  stops_done: Size,
  found: Survey,
  after: Survey,
) -> Bool {
  claim if result {
    every giver in givers {
      is_worth_taking(giver, supply_id, current, stops_done, found, after)
    }
  }

  savings = stop_savings.at_each(current, stops_done, supply_id, found, after)
  last = last_stop_that_saves(savings, stops_done, _ => true)
  if givers.any(giver => giver > last) { return false }

  group_of = groups.of_stops(current.stops, current.swaps, supply_id)
  giving_groups = Set.of(givers.map(giver => group_of[giver]))
  for group in giving_groups {
    invariant every giver in givers {
      _rest.has(group_of[giver])
        or is_worth_taking(giver, supply_id, current, stops_done, found, after)
    }

    last_in_group =
      last_stop_that_saves(savings, stops_done, number => group_of.get(number) == group)
    if givers.any(giver => group_of[giver] == group and giver > last_in_group) { return false }

    // The stops with this group's number are just those that are linked to its givers.
    prove every giver in givers {
      every done in stops_done..giver {
        if group_of[giver] == group {
          saved_by(savings[done..], number => group_of.get(number) == group) == saved_by(
            savings[done..],
            number => groups.are_linked(number, giver, current.stops, current.swaps, supply_id),
          )
        }
      }
    }
  }

  true
}

// How far the round can go before the stops that are left, of those that are counted, no longer
// lower a supply's waste.
fn last_stop_that_saves(
  savings: [(Int, Int)],
  stops_done: Size,
  is_counted: fn(Int) -> Bool,
) -> Size {
  claim result <= savings.size
  claim every done in stops_done..result { saved_by(savings[done..], is_counted) > 0 }

  var saved = 0, last = savings.size
  for done in reverse stops_done..savings.size {
    invariant done > savings.size or saved == saved_by(savings[done..], is_counted)

    (number, saving) = savings[done]
    if is_counted(number) { saved += saving }
    if saved <= 0 { last = done }
  }

  last
}
