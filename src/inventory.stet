// Loads and saves what the kits and the bag hold.
import sql { Row }
import time { Date }
import server/db { Tx }
import ./access { Custody }
import ./calendar
import ./stock { Day, Lot, Stock }

data LotRow is Row { kit_id: Int?, supply_id: Int, expires: Date?, packs: Size }

fn LotRow.lot(self) -> Lot { Lot { last_day: calendar.last_day(@expires), packs: @packs } }

// What one kit holds, or the bag if there's no kit, by supply.
pub fn contents(edit tx: Tx, kit_id: Int?) -> Map<Int, Stock> {
  var by_supply = Map<Int, Stock>()
  for row in tx.all<LotRow>("select * from {access.lots_in(kit_id)}") {
    by_supply.get_or_insert(row.supply_id, Stock()).add(row.lot())
  }

  by_supply
}

// What these kits and the bag hold, by kit and supply.
pub fn with_bag(edit tx: Tx, kit_ids: [Int]) -> Map<(Int?, Int), Stock> {
  var found = Map<(Int?, Int), Stock>()
  for row in tx.all<LotRow>("select * from {access.lots_with_bag(kit_ids)}") {
    found.get_or_insert((row.kit_id, row.supply_id), Stock()).add(row.lot())
  }

  found
}

pub fn load(edit tx: Tx, kit_id: Int?, supply_id: Int) -> Stock {
  rows = tx.all<LotRow>("select * from {access.lots_in(kit_id)} where supply_id = {supply_id}")
  Stock.of(rows.map(row => row.lot()))
}

data Total is Row { supply_id: Int, expires: Date?, packs: Int }

// The in-date packs of each supply and date that a kit and the bag have between them.
pub fn tally(edit tx: Tx, kit_id: Int, today: Day) -> Map<(Int, Day), Int> {
  totals = tx.all<Total>("""
    select supply_id, expires, sum(packs)::bigint as packs from {access.lots_with_bag([kit_id])}
    where expires is null or expires >= {Date.from_day_number(today)}
    group by supply_id, expires
    """)
  Map.of(totals, total => ((total.supply_id, calendar.last_day(total.expires)), total.packs))
}

pub fn save(edit tx: Tx, custody: Custody, supply_id: Int, packs: Stock) {
  lots = access.editable_lots(custody)
  tx.execute("delete from {lots} where supply_id = {supply_id}")
  _ = tx.insert_all(lots, packs.lots.map(lot => LotRow {
    kit_id: custody.kit_id,
    supply_id,
    expires: calendar.expiry(lot.last_day),
    packs: lot.packs,
  }))
}
