// Keeps count of the expired packs that each recorded stop threw away, so that it can be undone. A
// stop discards all the packs of each date on its list, which may be more or fewer than it lists.
import sql { Row }
import time { Date }
import server/db { Tx }
import ./access { Inspector }
import ./lists { Stop }
import ./stock { Lot, Stock }
import ./survey { Survey }

data Discard is Row { plan_id: Int, stop_number: Int, supply_id: Int, expires: Date, packs: Size }

// What the kit holds of each date that's listed, even if that's no packs.
fn counted(kit: Stock, listed: Stock) -> List<Lot> {
  claim every day: Int {
    result.sum(lot => lot.dated(day)) == if listed.dated(day) > 0 { kit.dated(day) } else { 0 }
  }

  listed.lots.map(lot => Lot { ..lot, packs: kit.count(lot.last_day) })
}

// `found` has the kit as it was before the stop.
pub fn save(by: Inspector, edit tx: Tx, plan_id: Int, stop: Stop, found: Survey) {
  var rows = List<Discard>()
  for supply_id in lists.supplies(stop.to_discard) {
    kit = found.shelf(stop.kit_id, supply_id).stock
    for lot in counted(kit, lists.of_supply(stop.to_discard, supply_id)) {
      expires = Date.from_day_number(lot.last_day)
      rows.push(Discard { plan_id, stop_number: stop.number, supply_id, expires, packs: lot.packs })
    }
  }

  _ = tx.insert_all(access.editable_discards(by), rows)
}

// Returns what the stop discarded, by supply, and forgets it.
pub fn take_back(by: Inspector, edit tx: Tx, plan_id: Int, stop: Stop) -> Map<Int, Stock> {
  saved = access.editable_discards(by).where("plan_id = {plan_id} and stop_number = {stop.number}")
  rows = tx.all<Discard>("select * from {saved}")
  tx.execute("delete from {saved}")

  var by_supply = Map<Int, Stock>()
  for row in rows {
    lot = Lot { last_day: row.expires.day_number(), packs: row.packs }
    by_supply.get_or_insert(row.supply_id, Stock()).add(lot)
  }

  by_supply
}
