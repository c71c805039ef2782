// Records a plan's next stop.
import server/db { Tx }
import ./access { Inspector }
import ./carry_overs
import ./clearance { cleared }
import ./discards
import ./holds
import ./inventory
import ./plan { Plan }
import ./recounts
import ./round
import ./stock { Day }
import ./survey
import ./transfer

// Saves what the next stop changes. Returns false, and saves nothing, if it isn't cleared.
pub fn record(
  by: Inspector,
  edit tx: Tx,
  plan_id: Int,
  current: Plan,
  stops_done: Size,
  today: Day,
) -> Bool {
  claim if succeeds and result { cleared(current, stops_done) returned some(_) }

  // Only the holdings that were cleared are saved, each in its own place. The bag keeps its held
  // packs.
  claim before inventory.save(_, custody, supply_id, saved) {
    last cleared(current, stops_done) returned some(changed)
      and changed.get(supply_id) is some(after)
      and match custody.kit_id {
        some(kit_id) => kit_id == current.stops[stops_done].kit_id and saved == after.kit
        none => last holds.packs_of(_, id) returned kept and id == supply_id and every day: Int {
          saved.dated(day) == after.carried.dated(day) + kept.dated(day)
        }
      }
  }

  stop = current.stops[stops_done]
  schedule = round.load(edit tx)
  found = survey.load(edit tx, schedule, today)
  changed = cleared(current, stops_done, found) else return false

  transfer.save(by, edit tx, stop, today, (_, supply_id, _) => changed[supply_id])
  holds.begin(by, edit tx, carry_overs.given_at(current.swaps, stop.number))
  discards.save(by, edit tx, plan_id, stop, found)
  recounts.note_stop_position(by, edit tx, plan_id, stop.number)
  holds.check_in_bag(edit tx, today)
  true
}
