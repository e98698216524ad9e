// Who is calling, and which tables they may change. The service is for one wholesaler, so anyone
// who's signed in may read its business. To write to a table, a handler needs the right caller.

import json { Json }
import keys
import sql { Row }
import server/auth
import server/http { SignedIn, Staff }
import server/row_ids { Id }
import server/tables
import server/verbs

// ## Callers

// In order of rank, since the library knows a role by its number. Each may do all that those
// before it may.
pub type Role = clerk | buyer | manager
pub Role is Json
pub Role is Row

pub type Clerk = SignedIn<Text>
pub type Buyer = verbs.HasRole<Text, 1>
pub type Manager = Staff<Text>

expect Int(Role.buyer) == 1

// The first migration adds this account, which is a manager. The database keeps it from having a
// stored token.
pub const admin_id = 1

data TokenOwner is Row { id: Int, role: Role }

// The admin's token is a setting. Every other is stored, as its hash.
pub fn sign_in(request: http.SignInRequest, admin_token: keys.Key) -> auth.SignIn<Text> {
  proof = auth.verify_key("ADMIN_TOKEN", request.bearer(), admin_token) catch e {
    return auth.key_unavailable(e)
  }

  if proof is not none {
    return auth.by_proof_lookup(proof, _ => :found("{admin_id}", Int(Role.manager)))
  }

  auth.by_hash(request.bearer(), hash => {
    owner = Accounts.whole().find_by_token<TokenOwner>("token_hash", hash) else return :unknown
    :found("{owner.id}", Int(owner.role))
  })
}

pub fn account_id(caller_id: Str) -> Int {
  caller_id.to_int() else panic("sign_in gives each caller their account's id")
}

// ## Tables

pub type Accounts {}

Accounts is tables.OfMember {
  name = "account"
  member_column = "id"
  fixed = ["role"]
}

pub Accounts is row_ids.Table {
  Key = Int
  fn column() -> row_ids.Column { Accounts.whole().ids_in("id") }
}

pub fn accounts_for(manager: Manager) -> sql.Writable<Accounts, sql.Everyone> {
  Accounts.whole().for_staff(manager)
}

pub type Products {}

Products is tables.Shared {
  name = "product"
  fixed = ["units_per_pallet"]
}

pub Products is row_ids.Table {
  Key = Int
  fn column() -> row_ids.Column { Products.whole().ids_in("id") }
}

pub fn products() -> sql.Rows<Products> { Products.rows().read_only() }
pub fn products_for(_: Buyer) -> sql.Writable<Products, sql.Everyone> { Products.rows() }

pub type Lots {}

Lots is tables.Shared {
  name = "lot"
  fixed = ["product_id", "units"]
}

pub fn lots() -> sql.Rows<Lots> { Lots.rows().read_only() }
pub fn lots_for(_: Clerk) -> sql.Writable<Lots, sql.Everyone> { Lots.rows() }
pub fn lots_to_buy(_: Manager) -> sql.Writable<Lots, sql.Everyone> { Lots.rows() }

pub type Movements {}
Movements is tables.Shared { name = "movement" }

pub fn movements() -> sql.Rows<Movements> { Movements.rows().read_only() }
pub fn movements_for(_: Clerk) -> sql.Writable<Movements, sql.Everyone> { Movements.rows() }

// The database adds these up from the movements, so no route writes to them.
pub type TradingDays {}
TradingDays is tables.Shared { name = "trading_day" }

pub fn trading_days() -> sql.Rows<TradingDays> { TradingDays.rows().read_only() }

pub type Notices {}
Notices is tables.Shared { name = "notice" }

pub Notices is row_ids.Table {
  Key = Int
  fn column() -> row_ids.Column { Notices.whole().ids_in("id") }
}

pub fn notices() -> sql.Rows<Notices> { Notices.rows().read_only() }
pub fn notices_for(_: Buyer) -> sql.Writable<Notices, sql.Everyone> { Notices.rows() }

pub type Limits {}
Limits is tables.Shared { name = "limits" }

pub fn limits() -> sql.Rows<Limits> { Limits.rows().read_only() }
pub fn limits_for(_: Manager) -> sql.Writable<Limits, sql.Everyone> { Limits.rows() }

pub type Plans {}
Plans is tables.Shared { name = "plan" }

pub fn plans() -> sql.Rows<Plans> { Plans.rows().read_only() }
pub fn plans_for(_: Buyer) -> sql.Writable<Plans, sql.Everyone> { Plans.rows() }
pub fn plans_to_approve(_: Manager) -> sql.Writable<Plans, sql.Everyone> { Plans.rows() }

pub type PlanLines {}
PlanLines is tables.Shared { name = "plan_line" }

pub fn plan_lines() -> sql.Rows<PlanLines> { PlanLines.rows().read_only() }
pub fn plan_lines_for(_: Buyer) -> sql.Writable<PlanLines, sql.Everyone> { PlanLines.rows() }

pub type Purchases {}
Purchases is tables.Shared { name = "purchase" }

pub fn purchases() -> sql.Rows<Purchases> { Purchases.rows().read_only() }
pub fn purchases_for(_: Manager) -> sql.Writable<Purchases, sql.Everyone> { Purchases.rows() }
