// The packs in the inspector's bag that are held for a kit until the next round. They're counted
// among the bag's lots, so ending a hold is all that it takes to make them spares.
import sql { Row }
import time { Date }
import server/db { Tx }
import ./access { Coordinator, Inspector }
import ./arrivals { Arrival }
import ./calendar
import ./carry_overs { CarryOver }
import ./inventory
import ./stock { Day, Lot, Stock }

pub data Hold is Row { kit_id: Int, supply_id: Int, expires: Date, due: Date, packs: Size }

pub fn Hold.lot(self) -> Lot { Lot { last_day: @expires.day_number(), packs: @packs } }
pub fn Hold.arrival(self) -> Arrival { Arrival { due: @due.day_number(), lot: @lot() } }

// How many packs with this last day they hold.
spec fn dated(holds: [Hold], day: Int) -> Int { holds.sum(hold => hold.lot().dated(day)) }

// The holds whose due day hasn't passed, in the order that they're listed.
pub fn current(edit tx: Tx, today: Day) -> List<Hold> {
  tx.all<Hold>("""
    select * from {access.holds()} where due >= {Date.from_day_number(today)}
    order by due, kit_id, supply_id, expires
    """)
}

// The packs of one supply that they hold.
pub fn packs_of(holds: [Hold], supply_id: Int) -> Stock {
  var packs = Stock()
  for hold in holds {
    if hold.supply_id == supply_id { packs.add(hold.lot()) }
  }

  packs
}

// Begins the holds of a stop's carry-overs, once their packs are in the bag. One that's like an
// earlier hold adds to that.
pub fn begin(by: Inspector, edit tx: Tx, carried_over: [CarryOver]) {
  for given in carried_over {
    tx.execute("""
      insert into {access.editable_holds(by)} (kit_id, supply_id, expires, due, packs)
      values ({given.kit_id}, {given.supply_id}, {calendar.expiry(given.lot.last_day)}, {given.due},
        {given.lot.packs})
      on conflict (due, kit_id, supply_id, expires) do update set packs = hold.packs + excluded.packs
      """)
  }
}

// For a stop that's being undone. It takes off each hold what `begin` added, as far as that's still
// held, and so makes those packs spares.
pub fn take_back(by: Inspector, edit tx: Tx, carried_over: [CarryOver]) {
  for given in carried_over {
    hold = access.editable_holds(by).where("""
      due = {given.due} and kit_id = {given.kit_id} and supply_id = {given.supply_id}
        and expires = {calendar.expiry(given.lot.last_day)}
      """)
    tx.execute("delete from {hold} where packs <= {given.lot.packs}")
    tx.execute("update {hold} set packs = packs - {given.lot.packs}")
  }
}

// Panics unless the bag has all the packs that are held, which rolls the transaction back.
pub fn check_in_bag(edit tx: Tx, today: Day) {
  var spares = inventory.contents(edit tx, none)
  for hold in current(edit tx, today) {
    if not spares.get_or_insert(hold.supply_id, Stock()).remove(hold.lot()) {
      panic("more packs would be held than are in the bag")
    }
  }
}

// For a plan that's being started. The holds that are overdue have already ended, and their rows go
// too, since the plan may hand out their packs.
pub fn end_for_visits(by: Inspector, edit tx: Tx, kit_ids: [Int], today: Day) {
  tx.execute("""
    delete from {access.editable_holds(by)}
    where kit_id = any({kit_ids}) or due < {Date.from_day_number(today)}
    """)
}

pub fn end_for_other_kits(by: Coordinator, edit tx: Tx, kit_ids: [Int]) {
  tx.execute(
    "delete from {access.editable_holds_as_coordinator(by)} where kit_id <> all({kit_ids})"
  )
}

// Cuts one supply's holds down to what the bag has.
fn within(holds: [Hold], bag: Stock) -> List<Hold> {
  // No more is held than is there, and no hold is cut while there are spares of its date.
  claim every day: Int { dated(result, day) == min(dated(holds, day), bag.dated(day)) }

  var kept = List<Hold>(), spares = copy bag
  for at, hold in holds {
    invariant every day: Int {
      dated(kept, day) == min(dated(holds[..at], day), bag.dated(day))
        and spares.dated(day) == bag.dated(day) - dated(kept, day)
    }

    packs = min(hold.packs, spares.count(hold.lot().last_day))
    spares.remove_up_to(hold.lot())
    if packs > 0 { kept.push(Hold { ..hold, packs }) }
  }

  kept
}

// For after a supply has been recounted. The holds at the end of the list are cut first.
pub fn fit_to_bag(by: Inspector, edit tx: Tx, supply_id: Int, today: Day) {
  before = current(edit tx, today).filter(hold => hold.supply_id == supply_id)
  after = within(before, inventory.load(edit tx, none, supply_id))
  tx.execute("delete from {access.editable_holds(by)} where supply_id = {supply_id}")
  _ = tx.insert_all(access.editable_holds(by), after)
}
