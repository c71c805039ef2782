// Who is calling, and which rows they may change. There's one organization, and everyone in it may
// read about its kits. A statement takes each table from a function here.

import json { Json }
import keys
import sql { Row }
import server/auth
import server/http { Staff }
import server/row_ids
import server/tables

// ## Callers

// In order of rank, since the library knows a role by its number. Each may do all that those before
// it may.
pub type Role = keeper | inspector | coordinator
pub Role is Json
pub Role is Row

pub type Coordinator = Staff<Text>

// The first migration adds this account, which is a coordinator.
const admin_id: Str = "1"

data TokenOwner is Row { id: Int, role: Role }

// The admin's token is a setting. Every other is stored, as its hash.
pub fn sign_in(request: http.SignInRequest, admin_token: keys.Key) -> auth.SignIn<Text> {
  proof = auth.verify_key("ADMIN_TOKEN", request.bearer(), admin_token) catch e {
    return auth.key_unavailable(e)
  }

  if proof is not none {
    return auth.by_proof_lookup(proof, _ => :found(copy admin_id, Int(Role.coordinator)))
  }

  auth.by_hash(request.bearer(), hash => {
    owner = Accounts.whole().find_by_token<TokenOwner>("token_hash", hash) else return :unknown
    :found("{owner.id}", Int(owner.role))
  })
}

// ## Tables

pub type Accounts {}

Accounts is tables.OfMember {
  name = "account"
  member_column = "id"
}

pub fn editable_accounts(by: Coordinator) -> sql.Writable<Accounts, sql.Everyone> {
  Accounts.whole().for_staff(by)
}

pub type Supplies {}
Supplies is tables.Shared { name = "supply" }

pub Supplies is row_ids.Table {
  Key = Int
  fn column() -> row_ids.Column { Supplies.whole().ids_in("id") }
}

pub fn supplies() -> sql.Rows<Supplies> { Supplies.rows().read_only() }
pub fn editable_supplies(_: Coordinator) -> sql.Writable<Supplies, sql.Everyone> { Supplies.rows() }

pub type Kits {}
Kits is tables.Shared { name = "kit" }

pub Kits is row_ids.Table {
  Key = Int
  fn column() -> row_ids.Column { Kits.whole().ids_in("id") }
}

pub fn kits() -> sql.Rows<Kits> { Kits.rows().read_only() }
pub fn editable_kits(_: Coordinator) -> sql.Writable<Kits, sql.Everyone> { Kits.rows() }

pub type Requirements {}
Requirements is tables.Shared { name = "requirement" }

pub fn requirements() -> sql.Rows<Requirements> { Requirements.rows().read_only() }

pub fn editable_requirements(_: Coordinator) -> sql.Writable<Requirements, sql.Everyone> {
  Requirements.rows()
}
