// Decides what a manager may do to an account. `by` is the id of the manager who asks.
import json { Json }
import sql { Row }
import server/row_ids { Id }
import ./access { Accounts, Role, admin_id }

pub data Account { id: Id<Accounts>, name: Text, role: Role, is_disabled: Bool }
pub Account is Json, Row

pub type Refusal = not_admin | admin_account | account_disabled

pub fn refusal_to_add(by: Int, role: Role) -> Refusal? {
  claim (result is none) == (by == admin_id or role is :clerk | :buyer)

  if role is :manager and by != admin_id { :not_admin } else { none }
}

pub fn refusal_to_disable(by: Int, account: Account) -> Refusal? {
  spec has_right = by == admin_id or account.role is :clerk | :buyer
  claim (result == some(:not_admin)) == not has_right
  claim (result is none) == (has_right and account.id.value != admin_id)

  if account.role is :manager and by != admin_id { return :not_admin }
  if account.id.value == admin_id { :admin_account } else { none }
}

pub fn refusal_of_token(by: Int, account: Account) -> Refusal? {
  spec id = account.id.value

  // Only the admin can get a token that approves in another's name. Nobody gets the admin's, or
  // brings a disabled account back.
  claim if result is none and account.role is :manager { by == admin_id or by == id }
  claim if result is none { id != admin_id and not account.is_disabled }

  // Nothing else is refused, and a caller who has no right is told so before anything else.
  spec has_right = by == admin_id or by == id or account.role is :clerk | :buyer
  claim (result == some(:not_admin)) == not has_right
  claim if has_right and id != admin_id and not account.is_disabled { result is none }

  if account.role is :manager and by != admin_id and by != account.id.value { return :not_admin }
  if account.id.value == admin_id { return :admin_account }
  if account.is_disabled { :account_disabled } else { none }
}
