// Who is calling, and which tables they may change. The service is for one wholesaler, so anyone
// who's signed in may read its business. To write to a table, a handler needs the right caller.

import error
import json { Json }
import keys
import sql { Row }
import server/auth
import server/db { Tx }
import server/http { SignedIn, Staff }
import server/row
import server/row_ids { Id }
import server/tables
import server/verbs

// ## Callers

// In order of rank, since the library knows a role by its number. Each may do all that those
// before it may.
pub type Role = clerk | buyer | manager
pub Role is Json
pub Role is Row

// An account, and the hash of the token that a request was sent with. The admin's isn't stored.
pub type Bearer { account_id: Int, token_hash: [u8; 32]? }

pub type Router = http.Router<Bearer>
pub type Reader = SignedIn<Bearer>
pub type ReadingManager = Staff<Bearer>

// These may write, so their token is checked again in the transaction.
pub check Clerk { caller: SignedIn<Bearer> }
pub check Buyer { pub readonly clerk: Clerk, pub readonly id: Int }
pub check Manager { staff: Staff<Bearer>, pub readonly id: Int }

pub fn Clerk.id(self) -> Int { @caller.id.account_id }

pub Clerk is verbs.Caller<Bearer> {
  checks = ["enabled", "token"]
  fn admit(take by: SignedIn<Bearer>, _given: (), edit tx: Tx) -> Clerk {
    hold_token(edit tx, by)
    Clerk { caller: by }
  }
}

pub Buyer is verbs.Caller<Bearer> {
  checks = ["enabled", "token"]
  role = Int(Role.buyer)
  fn admit(take by: SignedIn<Bearer>, _given: (), edit tx: Tx) -> Buyer {
    hold_token(edit tx, by)
    Buyer { id: by.id.account_id, clerk: Clerk { caller: by } }
  }
}

pub Manager is verbs.Caller<Bearer> {
  checks = ["enabled", "token"]
  fn admit(take by: Staff<Bearer>, _given: (), edit tx: Tx) -> Manager {
    hold_token(edit tx, http.caller_of_staff(by))
    Manager { id: by.id.account_id, staff: by }
  }
}

// The first migration adds this account, which is a manager. The database keeps it from having a
// stored token.
pub const admin_id = 1

data TokenOwner is Row { id: Int, role: Role }

// The admin's token is a setting. Every other is stored, as its hash.
pub fn sign_in(request: http.SignInRequest, admin_token: keys.Key) -> auth.SignIn<Bearer> {
  proof = auth.verify_key("ADMIN_TOKEN", request.bearer(), admin_token) catch e {
    return auth.key_unavailable(e)
  }

  if proof is not none {
    admin = Bearer { account_id: admin_id, token_hash: none }
    return auth.by_proof_lookup_with_id(
      proof,
      _ => :found(admin, Int(Role.manager)),
      Bearer.owner_id,
    )
  }

  auth.by_hash_with_id(request.bearer(), hash => {
    owner = Accounts.whole().find_by_token<TokenOwner>("token_hash", hash) else return :unknown

    // The server then reads the body and asks again. Otherwise a caller could hold a request back
    // until their token had ended.
    if request.with_body() is none { return :down }
    :found(Bearer { account_id: owner.id, token_hash: hash }, Int(owner.role))
  }, Bearer.owner_id)
}

// The library keeps idempotency keys under this, so they carry over to the account's next token.
fn Bearer.owner_id(self) -> Text { "{@account_id}" }

data Standing is Row { has_ended: Bool, is_read_only: Bool }

// Fails with 401 if the token has ended since the caller was signed in, and otherwise keeps it from
// ending until the commit. Disabling an account ends its token too.
fn hold_token(edit tx: Tx, caller: SignedIn<Bearer>) {
  Bearer { account_id, token_hash } = caller.id
  if account_id == admin_id { return }

  own = Accounts.writable(caller.owner())
  standing = row.required(tx.one<Standing>("""
    select (token_hash = {token_hash}) is not true as has_ended,
      current_setting('transaction_read_only')::boolean as is_read_only
    from {own}, lateral (select pg_advisory_xact_lock_shared({account_id})) waited
    """))

  if standing.has_ended { fail error.new(401) }

  // That was read as things stood before the wait. If the row has changed since, locking it starts
  // the transaction again. A caller may also be admitted in a snapshot, which can't lock a row.
  if not standing.is_read_only { _ = tx.one<Int>("select id from {own} for share") }
}

// Waits for the account's writes to end, and holds up its new ones, so that it can be changed.
// Those who share a row's lock don't queue, so without this a busy caller could never be shut out.
pub fn pause_account(_: Manager, edit tx: Tx, id: Int) {
  tx.execute("select pg_advisory_xact_lock({id})")
}

// ## Tables

pub type Accounts {}

Accounts is tables.OfMember {
  name = "account"
  member_column = "id"
  fixed = ["role"]
}

pub Accounts is row_ids.Table {
  Key = Int
  fn column() -> row_ids.Column { Accounts.whole().ids_in("id") }
}

pub fn accounts(manager: ReadingManager) -> sql.Rows<Accounts> {
  Accounts.whole().for_staff(manager).read_only()
}

pub fn accounts_for(manager: Manager) -> sql.Writable<Accounts, sql.Everyone> {
  Accounts.whole().for_staff(manager.staff)
}

pub type Products {}

Products is tables.Shared {
  name = "product"
  fixed = ["units_per_pallet"]
}

pub Products is row_ids.Table {
  Key = Int
  fn column() -> row_ids.Column { Products.whole().ids_in("id") }
}

pub fn products() -> sql.Rows<Products> { Products.rows().read_only() }
pub fn products_for(_: Buyer) -> sql.Writable<Products, sql.Everyone> { Products.rows() }

pub type Lots {}

Lots is tables.Shared {
  name = "lot"
  fixed = ["product_id", "units"]
}

pub fn lots() -> sql.Rows<Lots> { Lots.rows().read_only() }
pub fn lots_for(_: Clerk) -> sql.Writable<Lots, sql.Everyone> { Lots.rows() }
pub fn lots_to_buy(_: Manager) -> sql.Writable<Lots, sql.Everyone> { Lots.rows() }

pub type Movements {}
Movements is tables.Shared { name = "movement" }

pub fn movements() -> sql.Rows<Movements> { Movements.rows().read_only() }
pub fn movements_for(_: Clerk) -> sql.Writable<Movements, sql.Everyone> { Movements.rows() }

// The database adds these up from the movements, so no route writes to them.
pub type TradingDays {}
TradingDays is tables.Shared { name = "trading_day" }

pub fn trading_days() -> sql.Rows<TradingDays> { TradingDays.rows().read_only() }

pub type Forecasts {}
Forecasts is tables.Shared { name = "forecast" }

pub fn forecasts() -> sql.Rows<Forecasts> { Forecasts.rows().read_only() }
pub fn forecasts_for(_: Buyer) -> sql.Writable<Forecasts, sql.Everyone> { Forecasts.rows() }

pub type Notices {}
Notices is tables.Shared { name = "notice" }

pub Notices is row_ids.Table {
  Key = Int
  fn column() -> row_ids.Column { Notices.whole().ids_in("id") }
}

pub fn notices() -> sql.Rows<Notices> { Notices.rows().read_only() }
pub fn notices_for(_: Buyer) -> sql.Writable<Notices, sql.Everyone> { Notices.rows() }

pub type Limits {}
Limits is tables.Shared { name = "limits" }

pub fn limits() -> sql.Rows<Limits> { Limits.rows().read_only() }
pub fn limits_for(_: Manager) -> sql.Writable<Limits, sql.Everyone> { Limits.rows() }

pub type Plans {}
Plans is tables.Shared { name = "plan" }

pub fn plans() -> sql.Rows<Plans> { Plans.rows().read_only() }
pub fn plans_for(_: Buyer) -> sql.Writable<Plans, sql.Everyone> { Plans.rows() }
pub fn plans_to_approve(_: Manager) -> sql.Writable<Plans, sql.Everyone> { Plans.rows() }

pub type PlanLines {}
PlanLines is tables.Shared { name = "plan_line" }

pub fn plan_lines() -> sql.Rows<PlanLines> { PlanLines.rows().read_only() }
pub fn plan_lines_for(_: Buyer) -> sql.Writable<PlanLines, sql.Everyone> { PlanLines.rows() }

pub type Purchases {}
Purchases is tables.Shared { name = "purchase" }

pub fn purchases() -> sql.Rows<Purchases> { Purchases.rows().read_only() }
pub fn purchases_for(_: Manager) -> sql.Writable<Purchases, sql.Everyone> { Purchases.rows() }
