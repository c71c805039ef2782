// The kits, who keeps each, and what each is required to hold.
import error
import json { Json }
import sql { Row }
import server/db { Tx }
import server/http { Created, SignedIn }
import server/row
import server/row_ids { Id }
import server/verbs { Verbs }
import ./access { Coordinator, Kits }
import ./limits { Name, Packs }
import ./supplies

pub fn add_routes(edit router: http.Router<Text>) {
  // Only a coordinator changes a kit, who keeps it or what it requires.
  claim before http.Router.adds(_, route, _) { route.entry is :staff or not route.writes }

  router.query("GET /kits", list_kits)
  router.change("POST /kits", add_kit)
  router.change("PUT /kits/:id", replace_kit)
  router.change("DELETE /kits/:id", retire_kit)
  router.query("GET /kits/:id/required", show_required)
  router.change("PUT /kits/:id/required", set_required)
}

data Kit is Row { id: Id<Kits>, name: Text, keeper_id: Int? }
Kit is Json { writes_null = true }

pub fn exists(edit tx: Tx, id: Int) -> Bool { tx.find<Kit>(access.kits(), id) is not none }

// For an id in a request's path.
pub fn check_found(edit tx: Tx, id: Int) {
  if not exists(edit tx, id) { fail error.not_found() }
}

// Each kit's name by its id, in the order of the ids.
pub fn names(edit tx: Tx) -> Map<Int, Text> {
  kits = tx.all<Kit>("select * from {access.kits()} order by id")
  Map.of(kits, kit => (kit.id.value, copy kit.name))
}

data KitList is Json { kits: List<Kit> }

fn list_kits(_: SignedIn<Text>, edit tx: Tx) -> KitList {
  KitList { kits: tx.all<Kit>("select * from {access.kits()} order by id") }
}

data KitDetails is Json { name: Name, keeper_id: Int? = none }

fn check_keeper(by: Coordinator, edit tx: Tx, details: KitDetails) {
  keeper_id = details.keeper_id else return
  if tx.one<Int>("select id from {access.editable_accounts(by)} where id = {keeper_id}") is none {
    fail error.bad_request("No account has that id.", code: "unknown_keeper")
  }
}

// This can't be a unique index, since an older database may have kits that share a name.
fn check_name_is_free(edit tx: Tx, name: Str) {
  if names(edit tx).any((_, taken) => taken == name) {
    fail error.conflict("Another kit has that name.", code: "name_taken")
  }
}

fn add_kit(by: Coordinator, edit tx: Tx, new: KitDetails) -> Created<Kit> {
  if row.required(tx.one<Int>("select count(*) from {access.kits()}")) >= limits.max_kits {
    fail error.conflict("There's no room for another kit.", code: "too_many_kits")
  }

  check_keeper(by, edit tx, new)
  check_name_is_free(edit tx, new.name)
  Created(row.required(tx.execute_one<Kit>("""
    insert into {access.editable_kits(by)} (name, keeper_id) values ({new.name}, {new.keeper_id})
    returning *
    """)))
}

fn replace_kit(by: Coordinator, edit tx: Tx, id: Int, new: KitDetails) -> Kit {
  check_keeper(by, edit tx, new)
  before = error.found(tx.find<Kit>(access.kits(), id))
  if new.name != before.name { check_name_is_free(edit tx, new.name) }
  error.found(tx.execute_one<Kit>("""
    update {access.editable_kits(by)} set name = {new.name}, keeper_id = {new.keeper_id}
    where id = {id} returning *
    """))
}

// The rows that refer to the kit go with it.
fn retire_kit(by: Coordinator, edit tx: Tx, id: Int) {
  tx.must_change("delete from {access.editable_kits(by)} where id = {id}")
}

data Requirement is Json, Row { supply_id: Int, packs: Packs }
data RequiredContents is Json { required: List<Requirement> }

fn show_required(_: SignedIn<Text>, edit tx: Tx, id: Int) -> RequiredContents {
  check_found(edit tx, id)
  RequiredContents { required: requirements_of(edit tx, id) }
}

fn requirements_of(edit tx: Tx, id: Int) -> List<Requirement> {
  tx.all<Requirement>(
    "select * from {access.requirements()} where kit_id = {id} order by supply_id"
  )
}

// The packs that a kit requires, by supply. It requires none of a supply that isn't listed.
pub fn required(edit tx: Tx, id: Int) -> Map<Int, Packs> {
  Map.of(requirements_of(edit tx, id), line => (line.supply_id, line.packs))
}

// Replaces the whole list.
fn set_required(by: Coordinator, edit tx: Tx, id: Int, new: RequiredContents) {
  check_found(edit tx, id)
  if Set.of(new.required.map(line => line.supply_id)).size < new.required.size {
    fail error.bad_request("A supply is listed twice.", code: "repeated_supply")
  }

  requirements = access.editable_requirements(by)
  tx.execute("delete from {requirements} where kit_id = {id}")
  for line in new.required {
    supplies.check_known(edit tx, line.supply_id)
    if line.packs == 0 { continue }
    tx.execute("""
      insert into {requirements} (kit_id, supply_id, packs)
      values ({id}, {line.supply_id}, {line.packs})
      """)
  }
}
