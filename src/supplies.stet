// The catalog of supplies, such as "medium dressing". Everything is counted in packs.
import error
import json { Json }
import sql { Row }
import server/db { Tx }
import server/http { Created, SignedIn }
import server/row
import server/row_ids { Id }
import server/verbs { Verbs }
import ./access { Coordinator, Supplies }
import ./limits { Name }

pub fn add_routes(edit router: http.Router<Text>) {
  router.query("GET /supplies", list_supplies)
  router.change("POST /supplies", add_supply)
}

data Supply is Json, Row { id: Id<Supplies>, name: Text }
data Catalog is Json { supplies: List<Supply> }

fn list_supplies(_: SignedIn<Text>, edit tx: Tx) -> Catalog {
  Catalog { supplies: tx.all<Supply>("select * from {access.supplies()} order by id") }
}

data NewSupply is Json { name: Name }

fn add_supply(by: Coordinator, edit tx: Tx, new: NewSupply) -> Created<Supply> {
  if row.required(tx.one<Int>("select count(*) from {access.supplies()}")) >= limits.max_supplies {
    fail error.conflict("The catalog is full.", code: "too_many_supplies")
  }

  added = tx.execute_one<Supply>("""
    insert into {access.editable_supplies(by)} (name) values ({new.name})
    on conflict (name) do nothing returning *
    """)
    else fail error.conflict("Another supply has that name.", code: "name_taken")
  Created(added)
}

// For an id in a request's body.
pub fn check_known(edit tx: Tx, id: Int) {
  if tx.find<Supply>(access.supplies(), id) is none {
    fail error.bad_request("No supply has that id.", code: "unknown_supply")
  }
}

// Each supply's name by its id, in the order of the ids.
pub fn names(edit tx: Tx) -> Map<Int, Text> {
  supplies = tx.all<Supply>("select * from {access.supplies()} order by id")
  Map.of(supplies, supply => (supply.id.value, copy supply.name))
}
