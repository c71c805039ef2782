// Holds a saved plan to the rules, by what the kits and the bag really hold, and records its stops.
import server/db { Tx }
import ./access { Inspector }
import ./inventory
import ./plan { Plan }
import ./round
import ./stock { Day }
import ./survey
import ./walk

// Whether all the stops that are left can be done, in order. Nothing is saved.
pub fn can_walk(edit tx: Tx, current: Plan, stops_done: Size, today: Day) -> Bool {
  schedule = round.load(edit tx)
  walk.can_do(survey.load(edit tx, schedule, today), current.stops[stops_done..])
}

// Saves what the next stop changes. Returns false, and saves nothing, if it can't be done.
pub fn record(by: Inspector, edit tx: Tx, current: Plan, stops_done: Size, today: Day) -> Bool {
  stop = current.stops[stops_done]
  schedule = round.load(edit tx)
  found = survey.load_kits(edit tx, schedule, today, Set.of([stop.kit_id]))
  changed = walk.outcome(found, stop) else return false

  kit = access.custody_of_kit(by.caller, edit tx, stop.kit_id)
  for supply_id, after in changed {
    inventory.save(edit tx, kit, supply_id, after.kit)
    inventory.save(edit tx, access.custody_of_bag(by), supply_id, after.carried)
  }

  true
}
