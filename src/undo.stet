// Undoes a recorded stop. It moves the stop's packs back between the kit and the bag as they now
// are, so the uses and counts that were entered since then stay.
import error
import server/db { Tx }
import ./access { Inspector }
import ./discards
import ./errand { Holdings }
import ./holds
import ./inventory
import ./kits
import ./lists { Stop }
import ./plan { Swap }
import ./stock { Day, Stock }

// The place that no longer has all the packs that a stop put there.
type Lacking = kit | bag

// Returns one supply's holdings without the stop. Only the spares in the bag are `carried`.
fn reversed(stop: Stop, supply_id: Int, discarded: Stock, now: Holdings) -> Holdings {
  taken = lists.of_supply(stop.to_take, supply_id)
  left = lists.of_supply(stop.to_leave, supply_id)
  (kit, carried) = (now.kit.merged(taken).merged(discarded), now.carried.merged(left))
  if not kit.has_all(left) { fail Lacking.kit }
  if not carried.has_all(taken) { fail Lacking.bag }
  Holdings { kit: kit.without(left), carried: carried.without(taken) }
}

fn refusal(take reason: error.Sentence) -> error.Error {
  error.conflict(reason, code: "cannot_undo")
}

// `stop` is the plan's last recorded one. If this fails, the transaction is rolled back.
pub fn put_back(by: Inspector, edit tx: Tx, plan_id: Int, stop: Stop, swaps: [Swap], today: Day) {
  if not kits.exists(edit tx, stop.kit_id) { fail refusal("That stop's kit has been retired.") }
  discarded = discards.take_back(by, edit tx, plan_id, stop)
    else fail refusal("An older release recorded that stop, and didn't count what it discarded.")

  packs_before = inventory.tally(edit tx, stop.kit_id, today)
  kit = access.custody_of_kit(by.caller, edit tx, stop.kit_id)
  holds.take_back(by, edit tx, swaps, stop.number)
  still_held = holds.current(edit tx, today)
  for supply_id in stop.supplies() {
    held = holds.packs_of(still_held, supply_id)
    now = Holdings {
      kit: inventory.load(edit tx, stop.kit_id, supply_id),
      carried: inventory.load(edit tx, none, supply_id).without(held),
    }

    before = reversed(stop, supply_id, discarded.get(supply_id) else Stock(), now) catch e {
      fail refusal(match e {
        :kit => "The kit no longer has all the packs of supply {supply_id} that the stop left."
        :bag =>
          "The bag can no longer spare all the packs of supply {supply_id} that the stop took."
      })
    }

    inventory.save(edit tx, kit, supply_id, before.kit)
    inventory.save(edit tx, access.custody_of_bag(by), supply_id, before.carried.merged(held))
  }

  // No proof can see what a statement does, so count the rows again. A panic rolls them back.
  if inventory.tally(edit tx, stop.kit_id, today) != packs_before {
    panic("undoing a stop lost or made up packs")
  }

  if not holds.are_in_bag(edit tx, today) { panic("undoing a stop took held packs out of the bag") }
}
