// Plans every supply, and writes the result as people read it: a list for each stop, the swaps
// behind those, and what's left to buy.
import json { Json }
import time { Date }
import ./calendar
import ./errand
import ./planner
import ./projection { Outlook, Shelf }
import ./rotation { Rotation, bag }
import ./stock { Lot }
import ./survey { Survey }
import ./swap { Move }

pub data Plan {
  made_on: Date,
  next_round: Date,
  horizon: Date,
  waste_before: Int = 0,
  waste_after: Int = 0,
  stops: List<Stop>,
  swaps: List<Swap> = [],
  purchases: List<Purchase> = [],
}

pub Plan is Json {
  is_saved = true
  writes_null = true
}

// Stops are numbered from 1. What's discarded has expired, and doesn't go in the bag.
pub data Stop {
  number: Int,
  kit_id: Int,
  kit: Text,
  to_leave: List<Line> = [],
  to_take: List<Line> = [],
  to_discard: List<Line> = [],
}

pub Stop is Json {
  to_leave as "leave"
  to_take as "take"
  to_discard as "discard"
}

pub data Line { supply_id: Int, supply: Text, expires: Date?, packs: Size }
pub Line is Json { writes_null = true }

// Stop 0 is the bag, as it is when the inspector sets out.
pub data Leg { from_stop: Int, to_stop: Int, expires: Date?, packs: Int }
pub Leg is Json { writes_null = true }

pub data Swap { supply_id: Int, supply: Text, aging: Leg, replacement: Leg?, packs_saved: Int }
pub Swap is Json { writes_null = true }

// `packs` keeps the kit full until the next round, and `missing` of those are needed already.
pub data Shortage { kit_id: Int, kit: Text, packs: Int, missing: Int }
pub data Purchase { supply_id: Int, supply: Text, packs: Int, kits: List<Shortage> }

// `stops` has the ids of the kits to visit, each once. The waste and the purchases cover the other
// kits too.
pub fn make(found: Survey, stops: [Int]) -> Plan {
  outlook = found.outlook
  var plan = Plan {
    made_on: Date.from_day_number(outlook.today),
    next_round: Date.from_day_number(outlook.next_round),
    horizon: Date.from_day_number(outlook.horizon),
    stops: List.filled_by(stops.size, at => Stop {
      number: at + 1,
      kit_id: stops[at],
      kit: found.kit_names.get(stops[at]) else panic("each stop is a kit"),
    }),
  }

  for supply_id, name in found.supply_names {
    plan.add_supply(found, Supply { id: supply_id, name })
  }

  plan
}

data Supply { id: Int, name: Text }

fn Supply.lines(self, lots: [Lot]) -> List<Line> {
  lots.map(lot => Line {
    supply_id: @id,
    supply: @name,
    expires: calendar.expiry(lot.last_day),
    packs: lot.packs,
  })
}

fn Plan.add_supply(edit self, found: Survey, supply: Supply) {
  outlook = found.outlook
  var shelves: List<Shelf> = [found.shelf(none, supply.id)]
  for stop in @stops { shelves.push(found.shelf(stop.kit_id, supply.id)) }
  planned = planner.plan(outlook, shelves)

  for edit stop in @stops {
    errand_here = errand.at_stop(planned, stop.number)
    stop.to_leave.append(supply.lines(errand_here.left.lots))
    stop.to_take.append(supply.lines(errand_here.taken.lots))
    stop.to_discard.append(supply.lines(shelves[stop.number].stock.expired(outlook.today)))
  }

  @swaps.append(swaps_of(planned, supply))
  @waste_before += planned.start[bag].waste(outlook)
  @waste_after += planned.end[bag].waste(outlook)

  stop_numbers = Map.of(@stops, stop => (stop.kit_id, stop.number))
  var shortages = List<Shortage>()
  for kit_id, kit in found.kit_names {
    before = found.shelf(kit_id, supply.id)
    after = if stop_numbers.get(kit_id) is some(number) { planned.end[number] } else { before }
    @waste_before += before.waste(outlook)
    @waste_after += after.waste(outlook)

    packs = after.shortfall(outlook, :next_round)
    missing = after.shortfall(outlook, :today)
    if packs > 0 { shortages.push(Shortage { kit_id, kit, packs, missing }) }
  }

  if shortages.is_empty() { return }
  packs = shortages.sum(shortage => shortage.packs)
  @purchases.push(Purchase { supply_id: supply.id, supply: supply.name, packs, kits: shortages })
}

fn leg_of(move: Move) -> Leg {
  expires = calendar.expiry(move.lot.last_day)
  Leg { from_stop: move.from, to_stop: move.to, expires, packs: move.lot.packs }
}

fn swaps_of(planned: Rotation, supply: Supply) -> List<Swap> {
  planned.swaps.map(made => Swap {
    supply_id: supply.id,
    supply: supply.name,
    aging: leg_of(made.swap.aging),
    replacement: made.swap.replacement.map(move => leg_of(move)),
    packs_saved: made.packs_saved,
  })
}
