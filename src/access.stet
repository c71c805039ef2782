// Who is calling, and which rows they may change. There's one organization, and everyone in it may
// read about its kits. A statement takes each table from a function here, whose name begins with
// `editable_` if the table can be written through it.

import error
import json { Json }
import keys
import sql { Row }
import server/auth
import server/db { Tx }
import server/http { SignedIn, Staff }
import server/row_ids
import server/tables
import server/verbs

// ## Callers

// In order of rank, since the library knows a role by its number. Each may do all that those before
// it may.
pub type Role = keeper | inspector | coordinator
pub Role is Json
pub Role is Row

pub type Inspector = verbs.HasRole<Text, 1>
pub type Coordinator = Staff<Text>

// The first migration adds this account, which is a coordinator.
pub const admin_id = 1

data TokenOwner is Row { id: Int, role: Role }

// The admin's token is a setting. Every other is stored, as its hash.
pub fn sign_in(request: http.SignInRequest, admin_token: keys.Key) -> auth.SignIn<Text> {
  proof = auth.verify_key("ADMIN_TOKEN", request.bearer(), admin_token) catch e {
    return auth.key_unavailable(e)
  }

  if proof is not none {
    return auth.by_proof_lookup(proof, _ => :found("{admin_id}", Int(Role.coordinator)))
  }

  auth.by_hash(request.bearer(), hash => {
    owner = Accounts.whole().find_by_token<TokenOwner>("token_hash", hash) else return :unknown
    :found("{owner.id}", Int(owner.role))
  })
}

pub fn account_id(caller: SignedIn<Text>) -> Int {
  caller.id.to_int() else panic("sign_in names a caller by their account's number")
}

// ## Tables

pub type Accounts {}

Accounts is tables.OfMember {
  name = "account"
  member_column = "id"
}

pub fn editable_accounts(by: Coordinator) -> sql.Writable<Accounts, sql.Everyone> {
  Accounts.whole().for_staff(by)
}

pub type Supplies {}
Supplies is tables.Shared { name = "supply" }

pub Supplies is row_ids.Table {
  Key = Int
  fn column() -> row_ids.Column { Supplies.whole().ids_in("id") }
}

pub fn supplies() -> sql.Rows<Supplies> { Supplies.rows().read_only() }
pub fn editable_supplies(_: Coordinator) -> sql.Writable<Supplies, sql.Everyone> { Supplies.rows() }

pub type Kits {}
Kits is tables.Shared { name = "kit" }

pub Kits is row_ids.Table {
  Key = Int
  fn column() -> row_ids.Column { Kits.whole().ids_in("id") }
}

pub fn kits() -> sql.Rows<Kits> { Kits.rows().read_only() }
pub fn editable_kits(_: Coordinator) -> sql.Writable<Kits, sql.Everyone> { Kits.rows() }

pub type Requirements {}
Requirements is tables.Shared { name = "requirement" }

pub fn requirements() -> sql.Rows<Requirements> { Requirements.rows().read_only() }

pub fn editable_requirements(_: Coordinator) -> sql.Writable<Requirements, sql.Everyone> {
  Requirements.rows()
}

// Permission to change what one kit holds, or the inspector's bag if there's no kit.
pub check Custody { pub readonly kit_id: Int? }

data Kept is Row { id: Int, keeper_id: Int? }

// Fails with 404 if there's no such kit.
fn keeper_of(edit tx: Tx, kit_id: Int) -> Int? {
  error.found(tx.find<Kept>(kits(), kit_id)).keeper_id
}

pub fn custody_of_kit(caller: SignedIn<Text>, edit tx: Tx, kit_id: Int) -> Custody {
  // A keeper gets custody of the kits that they keep and no others, and those above them of any.
  claim succeeds == any keeper_of(_, asked) returned keeper_id {
    asked == kit_id
      and (caller.role > Int(Role.keeper)
        or (keeper_id is not none and keeper_id == caller.id.to_int()))
  }

  claim if succeeds { result.kit_id == kit_id }

  is_keeper = keeper_of(edit tx, kit_id) == account_id(caller)
  if not is_keeper and caller.role < Int(Role.inspector) { fail error.forbidden() }
  Custody { kit_id }
}

pub fn custody_of_bag(_: Inspector) -> Custody { Custody { kit_id: none } }

pub type Lots {}
Lots is tables.Shared { name = "lot" }

fn lots() -> sql.Rows<Lots> { Lots.rows().read_only() }

// The condition is spelled as the table's index is.
pub fn lots_in(kit_id: Int?) -> sql.Rows<Lots> {
  lots().where("coalesce(kit_id, 0) = {kit_id else 0}")
}

pub fn lots_with_bag(kit_ids: [Int]) -> sql.Rows<Lots> {
  places: List<Int> = [0] + kit_ids
  lots().where("coalesce(kit_id, 0) = any({places})")
}

pub fn editable_lots(custody: Custody) -> sql.Writable<Lots, sql.Everyone> {
  Lots.rows().restrict_to("coalesce(kit_id, 0) = {custody.kit_id else 0}")
}

pub type Holds {}
Holds is tables.Shared { name = "hold" }

pub fn holds() -> sql.Rows<Holds> { Holds.rows().read_only() }
pub fn editable_holds(_: Inspector) -> sql.Writable<Holds, sql.Everyone> { Holds.rows() }

pub fn editable_holds_as_coordinator(_: Coordinator) -> sql.Writable<Holds, sql.Everyone> {
  Holds.rows()
}

pub type Uses {}
Uses is tables.Shared { name = "usage" }

pub fn usage() -> sql.Rows<Uses> { Uses.rows().read_only() }

pub fn editable_usage(custody: Custody) -> sql.Writable<Uses, sql.Everyone> {
  Uses.rows().restrict_to("kit_id = {custody.kit_id}")
}

pub type Round {}
Round is tables.Shared { name = "round" }

pub fn round() -> sql.Rows<Round> { Round.rows().read_only() }
pub fn editable_round(_: Coordinator) -> sql.Writable<Round, sql.Everyone> { Round.rows() }

pub type Stops {}
Stops is tables.Shared { name = "round_stop" }

pub fn stops() -> sql.Rows<Stops> { Stops.rows().read_only() }
pub fn editable_stops(_: Coordinator) -> sql.Writable<Stops, sql.Everyone> { Stops.rows() }

pub type Plans {}
Plans is tables.Shared { name = "plan" }

pub fn editable_plans(_: Inspector) -> sql.Writable<Plans, sql.Everyone> { Plans.rows() }

pub type Discards {}
Discards is tables.Shared { name = "discard" }

pub fn editable_discards(_: Inspector) -> sql.Writable<Discards, sql.Everyone> { Discards.rows() }

// Where each recorded stop comes in the order of the recounts. The table keeps the name that its
// migration gave it.
pub type StopPositions {}
StopPositions is tables.Shared { name = "recording" }

pub fn editable_stop_positions(_: Inspector) -> sql.Writable<StopPositions, sql.Everyone> {
  StopPositions.rows()
}

pub type Recounts {}
Recounts is tables.Shared { name = "recount" }

pub fn editable_recounts_anywhere(_: Inspector) -> sql.Writable<Recounts, sql.Everyone> {
  Recounts.rows()
}

pub fn editable_recounts(custody: Custody) -> sql.Writable<Recounts, sql.Everyone> {
  Recounts.rows().restrict_to("coalesce(kit_id, 0) = {custody.kit_id else 0}")
}
