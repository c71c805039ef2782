// The catalog of supplies, such as "medium dressing". Everything is counted in packs.
import error
import json { Json }
import sql { Row }
import unicode
import server/db { Tx }
import server/http { Created, SignedIn }
import server/row
import server/row_ids { Id }
import server/verbs { Verbs }
import ./access { Coordinator, Supplies }
import ./limits { Name }

pub fn add_routes(edit router: http.Router<Text>) {
  router.query("GET /supplies", list_supplies)
  router.change("POST /supplies", add_supply)
}

data Supply is Json, Row { id: Id<Supplies>, name: Text }
data Catalog is Json { supplies: List<Supply> }

fn list_supplies(_: SignedIn<Text>, edit tx: Tx) -> Catalog {
  Catalog { supplies: tx.all<Supply>("select * from {access.supplies()} order by id") }
}

data NewSupply is Json { name: Name }

// A blank name's spaces include the zero-width ones, which `unicode.name_key` doesn't trim.
fn name_key(name: Str) -> Text {
  unicode.name_key(unicode.trim_where(name, c => "{c}".is_blank()))
}

fn add_supply(by: Coordinator, edit tx: Tx, new: NewSupply) -> Created<Supply> {
  existing = names(edit tx)
  if existing.size >= limits.max_supplies {
    fail error.conflict("The catalog is full.", code: "too_many_supplies")
  }

  // This can't be a unique index, since an older database may have names that clash.
  key = name_key(new.name)
  if existing.any((_, name) => name_key(name) == key) {
    fail error.conflict("Another supply has that name.", code: "name_taken")
  }

  Created(
    row.required(
      tx.execute_one<Supply>(
        "insert into {access.editable_supplies(by)} (name) values ({new.name}) returning *"
      )
    )
  )
}

// For an id in a request's body.
pub fn check_known(edit tx: Tx, id: Int) {
  if tx.find<Supply>(access.supplies(), id) is none {
    fail error.bad_request("No supply has that id.", code: "unknown_supply")
  }
}

// Each supply's name by its id, in the order of the ids.
pub fn names(edit tx: Tx) -> Map<Int, Text> {
  supplies = tx.all<Supply>("select * from {access.supplies()} order by id")
  Map.of(supplies, supply => (supply.id.value, copy supply.name))
}
