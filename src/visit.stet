// Runs a plan's stops against what the kits and the bag really hold.
import server/db { Tx }
import ./access { Inspector }
import ./calendar
import ./errand { Errand, Holdings }
import ./inventory
import ./kits
import ./lists { Line, Stop }
import ./stock { Day, Lot, Stock }

fn lot_of(line: Line) -> Lot {
  Lot { last_day: calendar.last_day(line.expires), packs: line.packs }
}

// Returns the holdings after the stop, for each supply that it touches, or none if the stop can't
// be done. `carried` is what's in the bag on arrival, by supply.
fn outcome(edit tx: Tx, stop: Stop, carried: Map<Int, Stock>, today: Day) -> Map<Int, Holdings>? {
  if not kits.exists(edit tx, stop.kit_id) { return none }
  required = kits.required(edit tx, stop.kit_id)
  var held = inventory.contents(edit tx, stop.kit_id), errands = Map<Int, Errand>()
  for line in stop.to_leave {
    errands.get_or_insert(line.supply_id, Errand {}).left.add(lot_of(line))
  }

  for line in stop.to_take {
    errands.get_or_insert(line.supply_id, Errand {}).taken.add(lot_of(line))
  }

  // It doesn't matter if the keeper has already thrown some of these away.
  for line in stop.to_discard {
    held.get_or_insert(line.supply_id, Stock()).recount(Lot { ..lot_of(line), packs: 0 })
    _ = errands.get_or_insert(line.supply_id, Errand {})
  }

  var after = Map<Int, Holdings>()
  for supply_id, task in errands {
    before = Holdings {
      kit: held.get(supply_id) else Stock(),
      carried: carried.get(supply_id) else Stock(),
    }

    after[supply_id] = try task.run(before, required.get(supply_id) else 0, today)
  }

  after
}

// Whether all these stops can be done, in order. Nothing is saved.
pub fn can_walk(edit tx: Tx, stops: [Stop], today: Day) -> Bool {
  var carried = inventory.contents(edit tx, none)
  for stop in stops {
    after = outcome(edit tx, stop, carried, today) else return false
    for supply_id, holdings in after { carried[supply_id] = holdings.carried }
  }

  true
}

// Saves what the stop changes. Returns false, and saves nothing, if it can't be done.
pub fn record(by: Inspector, edit tx: Tx, stop: Stop, today: Day) -> Bool {
  carried = inventory.contents(edit tx, none)
  after = outcome(edit tx, stop, carried, today) else return false
  kit = access.custody_of_kit(by.caller, edit tx, stop.kit_id)
  for supply_id, holdings in after {
    inventory.save(edit tx, kit, supply_id, holdings.kit)
    inventory.save(edit tx, access.custody_of_bag(by), supply_id, holdings.carried)
  }

  true
}
