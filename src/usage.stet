// Keepers log the packs that are used. That lowers a kit's stock, and sets its pace.
import error
import json { Json }
import sql { Row }
import time { Date }
import server/db { Page, Tx }
import server/http { Created, SignedIn }
import server/owned
import server/row
import server/verbs { Verbs }
import ./access
import ./calendar
import ./inventory
import ./kits
import ./limits { Packs }
import ./stock { Lot }
import ./supplies

pub fn add_routes(edit router: http.Router<Text>) {
  router.query("GET /kits/:id/uses", list_uses)
  router.change("POST /kits/:id/uses", log_use)
  router.change("DELETE /kits/:id/uses/:use_id", strike_use)
}

data Use is Json, Row { id: Int, supply_id: Int, packs: Int, used_on: Date, logged_by: Int }

fn list_uses(_: SignedIn<Text>, edit tx: Tx, id: Int, paging: owned.Wanted<100>) -> Page<Use> {
  kits.check_found(edit tx, id)
  tx.page<Use>(access.usage().where("kit_id = {id}"), "id desc", paging.page())
}

type UsedPacks = Packs where it > 0

// `expires` says which packs were used, and is null for undated ones. If it's left out, they're the
// in-date packs that expire first.
data NewUse is Json { supply_id: Int, packs: UsedPacks, expires: Date?? }

fn log_use(caller: SignedIn<Text>, edit tx: Tx, id: Int, new: NewUse) -> Created<Use> {
  custody = access.custody_of_kit(caller, edit tx, id)
  supplies.check_known(edit tx, new.supply_id)

  today = calendar.today()
  var in_kit = inventory.load(edit tx, id, new.supply_id)
  was_there = match new.expires {
    some(expires) => in_kit.remove(Lot { last_day: calendar.last_day(expires), packs: new.packs })
    none => in_kit.use_earliest(today, new.packs)
  }

  if not was_there {
    fail error.conflict("The kit doesn't hold those packs. Recount it first.", code: "not_in_stock")
  }

  inventory.save(edit tx, custody, new.supply_id, in_kit)
  Created(row.required(tx.execute_one<Use>("""
    insert into {access.editable_usage(custody)} (kit_id, supply_id, packs, used_on, logged_by)
    values ({id}, {new.supply_id}, {new.packs}, {Date.from_day_number(today)},
      {access.account_id(caller)})
    returning *
    """)))
}

// This corrects the kit's pace alone. If it put the packs back too, a kit that had been recounted
// since would be credited with packs that aren't there.
fn strike_use(caller: SignedIn<Text>, edit tx: Tx, id: Int, use_id: Int) {
  custody = access.custody_of_kit(caller, edit tx, id)
  tx.must_change("delete from {access.editable_usage(custody)} where id = {use_id}")
}
