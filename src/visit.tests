import ./arrivals { Arrival }
import ./projection { Outlook, Pace }
import ./stock { Lot, Stock }

type Few = Int where 0 <= it <= 6

table Age | last_day: Day {
  expired | -1
  last    | 0
  month   | 30
  aging   | 60
  later   | 150
  fresh   | 900
  undated | stock.undated
}

data Drawn { lots: [(Age, Few); 3], required: Few, monthly: Few, is_quiet: Bool }

fn Drawn.shelf(self) -> Shelf {
  in_kit = Stock.of(@lots.map(((age, packs)) => Lot { last_day: age.last_day, packs }))
  Shelf {
    stock: in_kit,
    required: @required,
    pace: Pace.of(if @is_quiet { 0 } else { @monthly }, 30),
  }
}

// Two supplies, in the bag and in kits 1 to 5.
fn survey_of(drawn: [[Drawn; 2]; 6]) -> Survey {
  var shelves = Map<(Int?, Int), Shelf>()
  for supply_id in 0..2 {
    shelves[(none, supply_id)] = Shelf { stock: drawn[0][supply_id].shelf().stock }
    for kit_id in 1..6 {
      shelves[(kit_id, supply_id)] = drawn[kit_id][supply_id].shelf()
    }
  }

  Survey {
    outlook: Outlook { today: 0, next_round: 30, horizon: 180 },
    kit_names: Map.of([1, 2, 3, 4, 5], kit_id => (kit_id, "kit {kit_id}")),
    supply_names: Map.of_pairs([(0, "dressing"), (1, "tape")]),
    shelves,
    regular_stops: [4, 1, 3, 2],
  }
}

// Kit 3 is on the regular round but isn't visited, and kit 5 is the other way around.
const visited: List<Int> = [4, 1, 5, 2]

// Moves the packs that a stop sets aside from the bag's spares to their kits' shelves.
fn begin_holds(edit found: Survey, current: Plan, stop: Stop) {
  for listed in current.swaps {
    held = listed.held_for else continue
    if listed.aging.from_stop != stop.number { continue }
    expect found.regular_stops.has(held.kit_id)
    expect found.shelves[(none, listed.supply_id)].stock.remove(listed.aging.lot())
    arrival = Arrival { due: held.due.day_number(), lot: listed.aging.lot() }
    found.shelves[(held.kit_id, listed.supply_id)].held.push(arrival)
  }
}

// Does to the kits and the bag what recording a stop with this outcome would.
fn make_stop(edit found: Survey, current: Plan, stop: Stop, changed: Map<Int, Holdings>) {
  for supply_id, after in changed {
    found.shelves[(stop.kit_id, supply_id)].stock = after.kit
    found.shelves[(none, supply_id)].stock = after.carried
  }

  begin_holds(edit found, current, stop)
}

fn total_waste(found: Survey) -> Int {
  found.shelves.values().sum(shelf => shelf.waste(found.outlook))
}

// The checks are only proved to refuse what's wrong, which they could do by refusing everything.
test "if nothing else changes, a plan stays open to its end, and ends as it says" (
  drawn: [[Drawn; 2]; 6],
  already_held: (Age, Few),
) {
  var found = survey_of(drawn)
  lot = Lot { last_day: already_held.0.last_day, packs: already_held.1 }
  found.shelves[(3, 1)].held.push(Arrival { due: 10, lot })
  current = plan.make(found, visited, carries_over: each(false, true))
  for done, stop in current.stops {
    expect rechecked(current, done, found) == current
    changed = cleared(current, done, found) else panic("it's refused")
    make_stop(edit found, current, stop, changed)
  }

  expect total_waste(found) == current.waste_after
  expect purchases.list(found) == current.purchases
  for stop in current.stops {
    for supply_id in 0..2 {
      expect found.shelf(stop.kit_id, supply_id).stock.expired(0).is_empty()
    }
  }
}

test "carry-overs leave a plan's other swaps alone, and raise neither its waste nor a purchase" (
  drawn: [[Drawn; 2]; 6],
) {
  found = survey_of(drawn)
  (off, on) = (plan.make(found, visited), plan.make(found, visited, carries_over: true))
  expect on.swaps.filter(listed => listed.held_for is none) == off.swaps
  expect on.waste_before == off.waste_before and on.waste_after <= off.waste_after
  for purchase in on.purchases {
    before = off.purchases.first_where(other => other.supply_id == purchase.supply_id)
      else panic("it's new")
    for short in purchase.kits {
      expect before.kits.any(
        other => other.kit_id == short.kit_id
          and other.packs >= short.packs
          and other.missing >= short.missing
      )
    }
  }
}

type KitId = Int where 1 <= it <= 5
type Change = used(Few) | added(Age, Few) | required(Few) | monthly(Few)

fn Shelf.apply(edit self, change: Change) {
  match change {
    :used(packs) => if @stock.use_earliest(0, packs) { @pace.packs += packs }
    :added(age, packs) => @stock.add(Lot { last_day: age.last_day, packs })
    :required(packs) => @required = packs
    :monthly(packs) => @pace = Pace.of(packs, 30)
  }
}

// Showing a plan checks all of it at once, and recording a stop just that stop and its swaps.
test "once the kits have changed, an open plan can be walked, and no stop leaves a kit shorter" (
  drawn: [[Drawn; 2]; 6],
  changes: [(KitId, Change); 2],
) {
  var found = survey_of(drawn)
  current = plan.make(found, visited, carries_over: each(false, true))
  for (kit_id, change) in changes { found.shelves[(kit_id, 0)].apply(change) }

  (is_open, waste_before) = (rechecked(current, 0, found) is not none, total_waste(found))
  for done, stop in current.stops {
    changed = cleared(current, done, found) else {
      expect not is_open
      return
    }

    before = copy found
    make_stop(edit found, current, stop, changed)
    for supply_id, _ in changed {
      for deadline in projection.Deadline.all {
        expect found.shelf(stop.kit_id, supply_id).shortfall(found.outlook, deadline)
          <= before.shelf(stop.kit_id, supply_id).shortfall(found.outlook, deadline)
      }
    }
  }

  expect is_open
  expect total_waste(found)
    <= waste_before - Set.of(current.swaps.map(listed => listed.supply_id)).size
}

fn waste_of(found: Survey, supply_id: Int) -> Int {
  found.shelves
    .map((key, shelf) => if key.1 == supply_id { shelf.waste(found.outlook) } else { 0 })
    .sum()
}

// A last stop at a retired kit makes a plan stale, and gives no other reason to refuse a stop.
test "a stop that an open plan would take is refused in a stale one just if it adds waste" (
  drawn: [[Drawn; 2]; 6],
  changes: [(KitId, Change); 2],
) {
  var found = survey_of(drawn)
  current = plan.make(found, visited, carries_over: each(false, true))
  var stale = copy current
  stale.stops.push(Stop { number: visited.size + 1, kit_id: 6, kit: "retired" })

  // A stop adds waste if it takes packs that their kit has come to need.
  for (kit_id, change) in changes { found.shelves[(kit_id, 0)].apply(change) }
  found.shelves[(each(visited), each(0, 1))].pace.packs += 1
  for done, stop in current.stops {
    changed = cleared(current, done, found) else return
    before = copy found
    make_stop(edit found, current, stop, changed)
    adds_waste = [0, 1].any(id => waste_of(found, id) > waste_of(before, id))
    expect (cleared(stale, done, before) is none) == adds_waste
  }
}

// ## Groups of swaps, against a plain model

// The stops that give a replacement, give aging packs and take them. If the first two are the same,
// there's no replacement.
data Route { donor: Few, giver: Few, taker: Few, is_tape: Bool }

fn Route.swap(self) -> ListedSwap? {
  [donor, giver, taker] = [@donor, @giver, @taker].sorted() else panic("there are three")
  if giver == taker { return none }
  aging = plan.Leg { from_stop: giver, to_stop: taker, expires: none, packs: 1 }
  ListedSwap {
    supply_id: if @is_tape { 1 } else { 0 },
    supply: "",
    aging,
    replacement: if donor == giver {
      none
    } else {
      plan.Leg { ..aging, from_stop: donor, to_stop: giver }
    },
    packs_saved: 1,
  }
}

// Kits 1 to 6 hold this many of each supply, and will use them all.
fn kits_using(packs: [Few; 6]) -> Survey {
  var shelves = Map<(Int?, Int), Shelf>()
  for at, count in packs {
    in_kit = Stock.of([Lot { last_day: 60, packs: count }])
    for supply_id in 0..2 {
      shelves[(at + 1, supply_id)] = Shelf { stock: in_kit, pace: Pace.of(9, 30) }
    }
  }

  outlook = Outlook { today: 0, next_round: 30, horizon: 180 }
  Survey { outlook, kit_names: Map(), supply_names: Map(), shelves }
}

fn plain_group(listed: ListedSwap, swaps: [ListedSwap]) -> Set<Int> {
  var group = Set.of([listed.last_stop()])
  for _ in swaps {
    for other in swaps {
      kits = [1, 2, 3, 4, 5, 6].filter(number => other.is_at(number))
      if other.supply_id == listed.supply_id and kits.any(kit => group.has(kit)) {
        group.extend(kits)
      }
    }
  }

  group
}

// The claims don't say that a swap is ever let through. This does, also if what links it to the
// kits that save packs is a swap that's complete.
test "a swap is worth taking just if the round and its group both save from each stop up to it" (
  routes: [Route; 5],
  before: [Few; 6],
  after: [Few; 6],
) {
  date = Date.from_day_number(0)
  current = Plan {
    made_on: date,
    next_round: date,
    horizon: date,
    stops: List.filled_by(6, at => Stop { number: at + 1, kit_id: at + 1, kit: "" }),
    swaps: routes.filter_map(route => route.swap()),
  }

  for listed in current.swaps {
    group = plain_group(listed, current.swaps)
    for done in 0..=6 {
      var is_worth = true
      for first in done + 1..=listed.aging.from_stop {
        var in_all = 0, in_group = 0
        for kit in first..=6 {
          gain = Int(after[kit - 1]) - before[kit - 1]
          in_all += gain
          if group.has(kit) { in_group += gain }
        }

        if in_all <= 0 or in_group <= 0 { is_worth = false }
      }

      expect are_worth_taking([listed], current, done, kits_using(before), kits_using(after))
        == is_worth
    }
  }
}

// ## Carry-overs in groups, against following the lists a stop at a time

// The ids of the kits in a swap.
fn kits_in(listed: ListedSwap) -> List<Int> {
  var kit_ids = visited.filter(kit_id => listed.is_at((visited.find(kit_id) else -1) + 1))
  if listed.held_for is some(held) { kit_ids.push(held.kit_id) }
  kit_ids
}

// The kits before each stop, and at the end.
fn each_state(current: Plan, found: Survey) -> List<Survey> {
  var states: List<Survey> = [found]
  for at, stop in current.stops {
    var next = walk.kits_after(states[at], [stop])
    for listed in current.swaps {
      if listed.aging.from_stop == stop.number and listed.held_for is not none {
        next.shelves[(none, listed.supply_id)].stock.add(listed.aging.lot())
      }
    }

    begin_holds(edit next, current, stop)
    states.push(next)
  }

  states
}

test "with carry-overs, a swap is worth taking just if the kits would then use more" (
  drawn: [[Drawn; 2]; 6],
  changes: [(KitId, Change); 4],
) {
  var found = survey_of(drawn)
  current = plan.make(found, visited, carries_over: true)
  for (kit_id, change) in changes { found.shelves[(kit_id, 0)].apply(change) }

  states = each_state(current, found)
  swaps = current.swaps.filter(listed => listed.supply_id == 0)
  gains = states.map(state => List.filled_by(6, kit_id => {
    states[visited.size].shelf(kit_id, 0).used_in_time(found.outlook)
      - state.shelf(kit_id, 0).used_in_time(found.outlook)
  }))

  for listed in swaps {
    var group = Set.of(kits_in(listed))
    for _ in swaps {
      for other in swaps {
        if kits_in(other).any(kit_id => group.has(kit_id)) { group.extend(kits_in(other)) }
      }
    }

    for done, state in states {
      is_worth = gains[done..max(listed.aging.from_stop, done)].all(
        gain => gain.sum() > 0 and group.keys().sum(kit_id => gain[kit_id]) > 0
      )
      expect are_worth_taking([listed], current, done, state, end_of_round(current, done, state))
        == is_worth
    }
  }
}
