// Keeps the order of recounts and recorded stops, so that an undo can tell what has been recounted
// since its stop. Both take their position from one sequence. If two are sent at once and change
// the same packs, they conflict, and the one that's run again takes a later position.
//
// A recount reads nothing here or in the plan, since that would conflict with any slow stop.
import sql { Row }
import time { Date }
import server/db { Tx }
import ./access { Custody, Inspector }
import ./calendar
import ./lists { Stop }
import ./stock { Day }

data Recount is Row { kit_id: Int?, supply_id: Int, expires: Date? }

pub fn note(edit tx: Tx, custody: Custody, supply_id: Int, last_day: Day) {
  tx.insert(access.editable_recounts(custody), Recount {
    kit_id: custody.kit_id,
    supply_id,
    expires: calendar.expiry(last_day),
  })
}

// Gives a stop that's being recorded its place after all the recounts so far.
pub fn note_stop_position(by: Inspector, edit tx: Tx, plan_id: Int, number: Int) {
  tx.execute("""
    insert into {access.editable_stop_positions(by)} (plan_id, stop_number) values ({plan_id}, {number})
    on conflict (plan_id, stop_number) do update set position = excluded.position
    """)
}

// The dates of each supply that have been recounted in the stop's kit or in the bag, since it was
// last recorded. That's none if an older release recorded it, since those noted no recounts.
pub fn since(by: Inspector, edit tx: Tx, plan_id: Int, stop: Stop) -> Map<Int, Set<Day>>? {
  position = try tx.one<Int>("""
    select position from {access.editable_stop_positions(by)}
    where plan_id = {plan_id} and stop_number = {stop.number}
    """)
  rows = tx.all<Recount>("""
    select distinct kit_id, supply_id, expires from {access.editable_recounts_anywhere(by)}
    where position > {position} and (kit_id is null or kit_id = {stop.kit_id})
    """)

  var by_supply = Map<Int, Set<Day>>()
  for row in rows {
    _ = by_supply.get_or_insert(row.supply_id, Set()).add(calendar.last_day(row.expires))
  }

  by_supply
}

// For a plan that's being started, since all of its stops come after them.
pub fn forget(by: Inspector, edit tx: Tx) {
  tx.execute("delete from {access.editable_recounts_anywhere(by)}")
}
