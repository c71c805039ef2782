import time { Date }
import ./drawn_kits { Change, Drawn, Few, KitId, apply, begin_holds, survey_of, visited }
import ./projection { Outlook, Pace }
import ./stock { Lot, Stock }
import ./walk { end_of_round }

// ## Groups of swaps, against a plain model

// The stops that give a replacement, give aging packs and take them. If the first two are the same,
// there's no replacement.
data Route { donor: Few, giver: Few, taker: Few, is_tape: Bool }

fn Route.swap(self) -> ListedSwap? {
  [donor, giver, taker] = [@donor, @giver, @taker].sorted() else panic("there are three")
  if giver == taker { return none }
  aging = plan.Leg { from_stop: giver, to_stop: taker, expires: none, packs: 1 }
  ListedSwap {
    supply_id: if @is_tape { 1 } else { 0 },
    supply: "",
    aging,
    replacement: if donor == giver {
      none
    } else {
      plan.Leg { ..aging, from_stop: donor, to_stop: giver }
    },
    packs_saved: 1,
  }
}

// Kits 1 to 6 hold this many of each supply, and will use them all.
fn kits_using(packs: [Few; 6]) -> Survey {
  var shelves = Map<(Int?, Int), Shelf>()
  for at, count in packs {
    in_kit = Stock.of([Lot { last_day: 60, packs: count }])
    for supply_id in 0..2 {
      shelves[(at + 1, supply_id)] = Shelf { stock: in_kit, pace: Pace.of(9, 30) }
    }
  }

  outlook = Outlook { today: 0, next_round: 30, horizon: 180 }
  Survey { outlook, kit_names: Map(), supply_names: Map(), shelves }
}

fn plain_group(listed: ListedSwap, swaps: [ListedSwap]) -> Set<Int> {
  var group = Set.of([listed.last_stop()])
  for _ in swaps {
    for other in swaps {
      kits = [1, 2, 3, 4, 5, 6].filter(number => other.is_at(number))
      if other.supply_id == listed.supply_id and kits.any(kit => group.has(kit)) {
        group.extend(kits)
      }
    }
  }

  group
}

// The claims don't say that a swap is ever let through. This does, also if what links it to the
// kits that save packs is a swap that's complete.
test "a swap is worth taking just if the round and its group both save from each stop up to it" (
  routes: [Route; 5],
  before: [Few; 6],
  after: [Few; 6],
) {
  date = Date.from_day_number(0)
  current = Plan {
    made_on: date,
    next_round: date,
    horizon: date,
    stops: List.filled_by(6, at => Stop { number: at + 1, kit_id: at + 1, kit: "" }),
    swaps: routes.filter_map(route => route.swap()),
  }

  for listed in current.swaps {
    group = plain_group(listed, current.swaps)
    for done in 0..=6 {
      var is_worth = true
      for first in done + 1..=listed.aging.from_stop {
        var in_all = 0, in_group = 0
        for kit in first..=6 {
          gain = Int(after[kit - 1]) - before[kit - 1]
          in_all += gain
          if group.has(kit) { in_group += gain }
        }

        if in_all <= 0 or in_group <= 0 { is_worth = false }
      }

      expect are_worth_taking([listed], current, done, kits_using(before), kits_using(after))
        == is_worth
    }
  }
}

// ## Carry-overs in groups, against following the lists a stop at a time

// The ids of the kits in a swap.
fn kits_in(listed: ListedSwap) -> List<Int> {
  var kit_ids = visited.filter(kit_id => listed.is_at((visited.find(kit_id) else -1) + 1))
  if listed.held_for is some(held) { kit_ids.push(held.kit_id) }
  kit_ids
}

// The kits before each stop, and at the end.
fn each_state(current: Plan, found: Survey) -> List<Survey> {
  var states: List<Survey> = [found]
  for at, stop in current.stops {
    var next = walk.kits_after(states[at], [stop])
    for listed in current.swaps {
      if listed.aging.from_stop == stop.number and listed.held_for is not none {
        next.shelves[(none, listed.supply_id)].stock.add(listed.aging.lot())
      }
    }

    begin_holds(edit next, current, stop)
    states.push(next)
  }

  states
}

test "with carry-overs, a swap is worth taking just if the kits would then use more" (
  drawn: [[Drawn; 2]; 6],
  changes: [(KitId, Change); 4],
) {
  var found = survey_of(drawn)
  current = plan.make(found, visited, carries_over: true)
  for (kit_id, change) in changes { apply(edit found.shelves[(kit_id, 0)], change) }

  states = each_state(current, found)
  swaps = current.swaps.filter(listed => listed.supply_id == 0)
  gains = states.map(state => List.filled_by(6, kit_id => {
    states[visited.size].shelf(kit_id, 0).used_in_time(found.outlook)
      - state.shelf(kit_id, 0).used_in_time(found.outlook)
  }))

  for listed in swaps {
    var group = Set.of(kits_in(listed))
    for _ in swaps {
      for other in swaps {
        if kits_in(other).any(kit_id => group.has(kit_id)) { group.extend(kits_in(other)) }
      }
    }

    for done, state in states {
      is_worth = gains[done..max(listed.aging.from_stop, done)].all(
        gain => gain.sum() > 0 and group.keys().sum(kit_id => gain[kit_id]) > 0
      )
      expect are_worth_taking([listed], current, done, state, end_of_round(current, done, state))
        == is_worth
    }
  }
}
