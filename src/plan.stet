// Plans every supply, and writes the result as people read it: a list for each stop, the swaps
// behind those, and what's left to buy.
import json { Json }
import time { Date }
import ./calendar
import ./carry_overs
import ./errand
import ./lists { Stop, carried, listed }
import ./planner
import ./purchases { Purchase }
import ./rotation { MadeSwap, Rotation, bag, dated_before, held_before, total_waste }
import ./stock { Day, Lot }
import ./survey { Survey }
import ./swap { Move, Swap }
import ./walk

pub data Plan {
  made_on: Date,
  next_round: Date,
  horizon: Date,
  waste_before: Int = 0,
  waste_after: Int = 0,
  stops: List<Stop>,
  swaps: List<ListedSwap> = [],
  purchases: List<Purchase> = [],
  spares_wanted: List<Wanted> = [],
}

// A plan is only walked on the day that it was made.
pub fn Plan.is_for(self, today: Day) -> Bool { @made_on.day_number() == today }

// Spares that would let more packs be carried over.
pub data Wanted { supply_id: Int, supply: Text, packs: Int }

pub Plan is Json {
  is_saved = true
  writes_null = true
}

// Stop 0 is the bag, as it is when the inspector sets out. A carry-over's aging packs go to no
// stop.
pub data Leg { from_stop: Int, to_stop: Int?, expires: Date?, packs: Int }
pub Leg is Json { writes_null = true }

pub data HeldFor { kit_id: Int, kit: Text, due: Date }

// A swap as a plan shows and saves it. `planned` gives the one that the planner works with.
pub data ListedSwap {
  supply_id: Int,
  supply: Text,
  aging: Leg,
  replacement: Leg?,
  packs_saved: Int,
  held_for: HeldFor? = none,
}

pub ListedSwap is Json { writes_null = true }

// Whether any of its packs are taken or left at that stop.
pub fn ListedSwap.is_at(self, stop: Int) -> Bool {
  @aging.from_stop == stop or @aging.to_stop == stop or @replacement?.from_stop == stop
}

// The stop that completes it. For a carry-over, that's the one where its packs are taken.
pub fn ListedSwap.last_stop(self) -> Int { @aging.to_stop else @aging.from_stop }

// The stop of the kit that gets its aging packs, or the one after the last if that isn't visited.
pub fn ListedSwap.taker(self, stops: [Stop]) -> Int {
  @aging.to_stop
    else ((stops.find_where(stop => stop.kit_id == @held_for?.kit_id) else stops.size) + 1)
}

// Whether the rotation starts from what was found of a supply, in the bag and at these kits.
pub spec fn starts_from(planned: Rotation, found: Survey, kit_ids: [Int], supply_id: Int) -> Bool {
  planned.outlook == found.outlook
    and planned.start.size == kit_ids.size + 1
    and planned.start[bag] == found.shelf(none, supply_id)
    and every at in 0..kit_ids.size { planned.start[at + 1] == found.shelf(kit_ids[at], supply_id) }
}

// Whether the stop's lists turn what the kit holds of a supply into what the rotation has it end
// with, and discard just its expired packs.
pub spec fn shows_errand(stop: Stop, supply_id: Int, planned: Rotation) -> Bool {
  if not (bag < stop.number < planned.start.size) { return false }
  (before, after) = (planned.start[stop.number].stock, planned.end[stop.number].stock)
  every day: Int {
    gained = after.dated(day) - before.dated(day)
    listed(stop.to_leave, supply_id, day) == max(gained, 0)
      and listed(stop.to_take, supply_id, day) == max(-gained, 0)
      and listed(stop.to_discard, supply_id, day)
        == if day < planned.outlook.today { before.dated(day) } else { 0 }
  }
}

pub spec fn Leg.dated(self, day: Int) -> Int {
  if calendar.last_day(@expires) == day { @packs } else { 0 }
}

pub spec fn Leg.shows(self, move: Move) -> Bool {
  @from_stop == move.from
    and (@to_stop is none or @to_stop == move.to)
    and @packs == move.lot.packs
    and calendar.last_day(@expires) == move.lot.last_day
}

pub spec fn ListedSwap.shows(self, planned: Swap) -> Bool {
  @aging.shows(planned.aging)
    and @held_for?.due.day_number() == planned.due
    and match @replacement {
      some(leg) => planned.replacement is some(move) and leg.shows(move) and leg.to_stop == move.to
      none => planned.replacement is none
    }
}

// Whether the swaps of this supply are the rotation's, no more and no fewer. `kit_ids` has the kit
// of each shelf after the bag's.
pub spec fn shows_swaps(
  swaps: [ListedSwap],
  supply_id: Int,
  planned: Rotation,
  kit_ids: [Int],
) -> Bool {
  shown = swaps.filter(each => each.supply_id == supply_id)
  shown.size == planned.swaps.size and every at in 0..shown.size {
    shown[at].shows(planned.swaps[at].swap)
      and shown[at].packs_saved == planned.swaps[at].packs_saved
      and (shown[at].aging.to_stop is none) == (shown[at].held_for is not none)
      and (shown[at].held_for is not some(held)
        or held.kit_id == kit_ids.get(planned.swaps[at].swap.aging.to - 1))
  }
}

pub spec fn Plan.shows(self, supply_id: Int, planned: Rotation, kit_ids: [Int]) -> Bool {
  @stops.size == planned.last_stop
    and shows_swaps(@swaps, supply_id, planned, kit_ids)
    and every at in 0..@stops.size {
      @stops[at].number == at + 1 and shows_errand(@stops[at], supply_id, planned)
    }
}

// The lists never have the inspector leave more than they're carrying, or packs that are held.
pub proof fn only_carried_packs_are_left(
  plan: Plan,
  supply_id: Int,
  planned: Rotation,
  kit_ids: [Int],
  at: Int,
  day: Int,
) {
  require plan.shows(supply_id, planned, kit_ids)
    and 0 <= at < plan.stops.size
    and Int.min_value() <= day <= Int.max_value()
  claim listed(plan.stops[at].to_leave, supply_id, day)
    <= carried(planned.start[bag].stock, plan.stops[..at], plan.swaps, supply_id, day)

  carries_the_rest(plan, supply_id, planned, kit_ids, at + 1, day)
  sets_aside_the_same(plan.swaps, supply_id, planned, kit_ids, at + 1, day)
}

// The inspector carries whatever the earlier shelves started with that hasn't stayed in a kit, and
// isn't held.
proof fn carries_the_rest(
  plan: Plan,
  supply_id: Int,
  planned: Rotation,
  kit_ids: [Int],
  done: Int,
  day: Int,
) {
  require plan.shows(supply_id, planned, kit_ids)
    and 0 <= done <= plan.stops.size
    and Int.min_value() <= day <= Int.max_value()
  claim carried(planned.start[bag].stock, plan.stops[..done], plan.swaps, supply_id, day)
    == dated_before(planned.start, done + 1, day)
      - dated_before(planned.end, done + 1, day)
      + planned.end[bag].stock.dated(day)
      - held_before(planned.swaps, done + 1, day)
  decreases done

  errand.one_more_stop(planned.start, done)
  errand.one_more_stop(planned.end, done)
  if done > 0 {
    carries_the_rest(plan, supply_id, planned, kit_ids, done - 1, day)
    sets_aside_the_same(plan.swaps, supply_id, planned, kit_ids, done, day)
  }
}

// The listed swaps set aside at a stop just what the rotation's do, which is among what it takes.
proof fn sets_aside_the_same(
  swaps: [ListedSwap],
  supply_id: Int,
  planned: Rotation,
  kit_ids: [Int],
  number: Int,
  day: Int,
) {
  require shows_swaps(swaps, supply_id, planned, kit_ids)

  spec set_aside = carry_overs.set_aside_at(swaps, number, supply_id, day)
  claim set_aside
    == held_before(planned.swaps, number + 1, day) - held_before(planned.swaps, number, day)
  claim 0 <= set_aside <= planned.swaps.sum(made => made.swap.takes(number, day))

  spec shown = swaps.filter(each => each.supply_id == supply_id)
  prove set_aside == carry_overs.set_aside_at(shown, number, supply_id, day)
  prove every at in 0..shown.size {
    (if shown[at].held_for is not none
        and shown[at].aging.from_stop == number
        and shown[at].supply_id == supply_id {
      shown[at].aging.dated(day)
    } else {
      0
    })
      == planned.swaps[at].swap.held_before(number + 1, day)
        - planned.swaps[at].swap.held_before(number, day)
  }
}

// Whether the purchases are just what every kit would be short of after these stops.
pub spec fn buys_the_rest(bought: [Purchase], found: Survey, stops: [Stop]) -> Bool {
  any after: Survey {
    walk.leads_to(found, stops, after) and purchases.covers(bought, after)
  }
}

data Supply { name: Text, planned: Rotation, spares_wanted: Int }

// The kits that a plan's rotations have shelves for: its stops, and then the rest of the regular
// round.
fn with_unvisited(found: Survey, stops: [Int]) -> List<Int> {
  stops + found.regular_stops.filter(kit_id => not stops.has(kit_id))
}

// `stops` has the ids of the kits to visit, each once. The waste and the purchases cover the other
// kits too.
pub fn make(found: Survey, stops: [Int], carries_over: Bool = false) -> Plan {
  // For each supply, the plan shows a rotation of what was found, so it keeps a rotation's rules.
  claim every supply_id, _ in found.supply_names {
    any planned: Rotation {
      kit_ids = with_unvisited(found, stops)
      starts_from(planned, found, kit_ids, supply_id) and result.shows(supply_id, planned, kit_ids)
    }
  }

  claim result.stops.size == stops.size
    and every at in 0..stops.size { result.stops[at].kit_id == stops[at] }

  claim buys_the_rest(result.purchases, found, result.stops)

  kit_ids = with_unvisited(found, stops)
  write_up(found, stops, kit_ids, plan_supplies(found, kit_ids, stops.size, carries_over))
}

// The first `stop_count` of the kits are visited.
fn plan_supplies(
  found: Survey,
  kit_ids: [Int],
  stop_count: Size,
  carries_over: Bool,
) -> Map<Int, Supply> {
  claim every supply_id, _ in found.supply_names { result.has(supply_id) }
  claim every supply_id, supply in result {
    starts_from(supply.planned, found, kit_ids, supply_id)
      and supply.planned.last_stop == stop_count
  }

  var takers = List<Size>()
  for at, kit_id in kit_ids {
    if found.regular_stops.has(kit_id) { takers.push(at + 1) }
  }

  var supplies = Map<Int, Supply>()
  for supply_id, name in found.supply_names {
    shelves = List.filled_by(kit_ids.size + 1, number => {
      found.shelf(if number == bag { none } else { kit_ids[number - 1] }, supply_id)
    })

    var planned = planner.plan(found.outlook, shelves, unvisited: kit_ids.size - stop_count)
    var spares_wanted = 0
    if carries_over {
      planned = planner.carry_over(planned, takers)
      spares_wanted = planner.spares_wanted(planned, takers)
    }

    supplies[supply_id] = Supply { name, planned, spares_wanted }
  }

  supplies
}

fn write_up(found: Survey, visited: [Int], kit_ids: [Int], supplies: Map<Int, Supply>) -> Plan {
  proved require every _, supply in supplies { supply.planned.last_stop == visited.size }
  claim every supply_id, supply in supplies { result.shows(supply_id, supply.planned, kit_ids) }
  claim result.stops.size == visited.size
    and every at in 0..visited.size { result.stops[at].kit_id == visited[at] }

  claim buys_the_rest(result.purchases, found, result.stops)
  claim result.waste_before == found.shelves.values().sum(shelf => shelf.wastes(found.outlook))
  claim result.waste_before - result.waste_after == supplies.values().sum(supply => {
    planned = supply.planned
    total_waste(planned.start, planned.outlook) - total_waste(planned.end, planned.outlook)
  })

  outlook = found.outlook
  var stops = List<Stop>()
  for at, kit_id in visited {
    invariant stops.size == at
    invariant every done in 0..at {
      stops[done].number == done + 1
        and stops[done].kit_id == visited[done]
        and every supply_id, supply in supplies {
          shows_errand(stops[done], supply_id, supply.planned)
        }
    }

    kit = found.kit_names.get(kit_id) else panic("each stop is a kit")
    stops.push(write_stop(at + 1, kit_id, kit, supplies))
  }

  to_buy = purchases.list(walk.kits_after(found, stops))
  var waste_before = 0, saved = 0
  for _, shelf in found.shelves { waste_before += shelf.waste(outlook) }
  for _, supply in supplies {
    saved += supply.planned.swaps.sum(made => made.packs_saved) + supply.planned.saved_by_restocking
  }

  Plan {
    made_on: Date.from_day_number(outlook.today),
    next_round: Date.from_day_number(outlook.next_round),
    horizon: Date.from_day_number(outlook.horizon),
    waste_before,
    waste_after: waste_before - saved,
    stops,
    swaps: write_swaps(found, kit_ids, supplies),
    purchases: to_buy,
    spares_wanted: supplies
      .map((supply_id, supply) => Wanted {
        supply_id,
        supply: supply.name,
        packs: supply.spares_wanted,
      })
      .filter(wanted => wanted.packs > 0),
  }
}

fn write_stop(number: Size, kit_id: Int, kit: Str, supplies: Map<Int, Supply>) -> Stop {
  proved require every _, supply in supplies { bag < number < supply.planned.start.size }
  claim result.number == number and result.kit_id == kit_id
  claim every supply_id, supply in supplies { shows_errand(result, supply_id, supply.planned) }

  var stop = Stop { number, kit_id, kit }
  for supply_id, supply in supplies {
    invariant every id, each in supplies { _rest.has(id) or shows_errand(stop, id, each.planned) }
    invariant every id: Int, day: Int {
      if _rest.has(id) {
        listed(stop.to_leave, id, day) == 0
          and listed(stop.to_take, id, day) == 0
          and listed(stop.to_discard, id, day) == 0
      }
    }

    planned = supply.planned
    errand_here = errand.at_stop(planned, number)
    expired = planned.start[number].stock.expired(planned.outlook.today)
    lists.add_lines(edit stop.to_leave, supply_id, supply.name, errand_here.left.lots)
    lists.add_lines(edit stop.to_take, supply_id, supply.name, errand_here.taken.lots)
    lists.add_lines(edit stop.to_discard, supply_id, supply.name, expired)
  }

  stop
}

fn Leg.of(move: Move) -> Leg {
  expires = calendar.expiry(move.lot.last_day)
  Leg { from_stop: move.from, to_stop: move.to, expires, packs: move.lot.packs }
}

pub fn Leg.lot(self) -> Lot { Lot { last_day: calendar.last_day(@expires), packs: @packs } }

fn Leg.move(self, to: Int) -> Move { Move { from: @from_stop, to, lot: @lot() } }

// The swap that this shows.
pub fn ListedSwap.planned(self, stops: [Stop]) -> Swap {
  claim @shows(result) and result.aging.to == @taker(stops)

  Swap {
    aging: @aging.move(@taker(stops)),
    replacement: @replacement.map(
      leg => leg.move(leg.to_stop else panic("a replacement is left at a stop"))
    ),
    due: @held_for?.due.day_number(),
  }
}

fn write_swap(
  found: Survey,
  kit_ids: [Int],
  supply_id: Int,
  supply: Str,
  made: MadeSwap,
) -> ListedSwap {
  var aging = Leg.of(made.swap.aging), held_for: HeldFor? = none
  if made.swap.due is some(due) {
    kit_id = kit_ids[made.swap.aging.to - 1]
    aging.to_stop = none
    held_for = HeldFor { kit_id, kit: found.kit_names[kit_id], due: Date.from_day_number(due) }
  }

  replacement = made.swap.replacement.map(move => Leg.of(move))
  ListedSwap { supply_id, supply, aging, replacement, packs_saved: made.packs_saved, held_for }
}

fn write_swaps(found: Survey, kit_ids: [Int], supplies: Map<Int, Supply>) -> List<ListedSwap> {
  claim every supply_id, supply in supplies {
    shows_swaps(result, supply_id, supply.planned, kit_ids)
  }

  var swaps = List<ListedSwap>()
  for supply_id, supply in supplies {
    invariant every id, each in supplies {
      _rest.has(id) or shows_swaps(swaps, id, each.planned, kit_ids)
    }

    invariant every shown in swaps { not _rest.has(shown.supply_id) }

    spec before = swaps
    more =
      supply.planned.swaps.map(made => write_swap(found, kit_ids, supply_id, supply.name, made))
    spec added = more
    swaps.append(more)
    prove every id: Int {
      swaps.filter(each => each.supply_id == id)
        == if id == supply_id { added } else { before.filter(each => each.supply_id == id) }
    }
  }

  swaps
}
