// Saves the packs that go between a kit and the bag when a stop is recorded or undone.
import server/db { Tx }
import ./access { Inspector }
import ./errand { Holdings }
import ./holds
import ./inventory
import ./lists { Stop }
import ./stock { Day, Stock }

// For each supply on the stop's lists, `outcome` is given its id and the packs that are held, and
// returns what the kit and the bag are to have besides those. The held packs stay in the bag.
pub fn save<E>(
  by: Inspector,
  edit tx: Tx,
  stop: Stop,
  today: Day,
  outcome: fn(edit Tx, Int, Stock) -> Holdings fails E,
) {
  packs_before = inventory.tally(edit tx, stop.kit_id, today)
  kit = access.custody_of_kit(by.caller, edit tx, stop.kit_id)
  all_holds = holds.current(edit tx, today)
  for supply_id in stop.supplies() {
    held = holds.packs_of(all_holds, supply_id)
    after = outcome(edit tx, supply_id, held)
    inventory.save(edit tx, kit, supply_id, after.kit)
    inventory.save(edit tx, access.custody_of_bag(by), supply_id, after.carried.merged(held))
  }

  // No proof can see what a statement does, so count the rows again. A panic rolls them back.
  if inventory.tally(edit tx, stop.kit_id, today) != packs_before {
    panic("recording or undoing a stop lost or made up packs")
  }
}
