// Managers add accounts, hand out their tokens, and disable them.
import error
import json { Json }
import sql { Row }
import server/auth
import server/db { Page, Tx }
import server/http { Created }
import server/owned
import server/row
import server/verbs { Verbs }
import ./access { Manager, ReadingManager, Role }
import ./amounts { Name }
import ./rights { Account, Refusal }

pub fn add_routes(edit router: access.Router) {
  router.change("POST /accounts", add_account)
  router.read("GET /accounts", list_accounts)
  router.change("POST /accounts/:id/disable", disable)

  // A token is never stored, so a retry can't be sent the same one. It gets a new one.
  router.change("POST /accounts/:id/token", replace_token, key: :ignored)
}

fn refuse_if(refusal: Refusal?) {
  claim succeeds == (refusal is none)

  match refusal else return {
    :not_admin => fail error.forbidden()
    :admin_account => fail error.conflict("that's the admin's account", code: "admin_account")
    :account_disabled => fail error.conflict("that account is disabled", code: "account_disabled")
  }
}

// Fails with 404 if there's no such account.
fn find(manager: Manager, edit tx: Tx, id: Int) -> Account {
  error.found(tx.find<Account>(access.accounts_for(manager), id))
}

data NewAccount is Json { name: Name, role: Role }
data Added is Json, Row { id: Int }

fn add_account(manager: Manager, edit tx: Tx, new: NewAccount) -> Created<Added> {
  claim before access.accounts_for(_) { rights.refusal_to_add(manager.id, new.role) is none }

  refuse_if(rights.refusal_to_add(manager.id, new.role))
  Created(row.required(tx.execute_one<Added>("""
    insert into {access.accounts_for(manager)} (name, role) values ({new.name}, {new.role})
    returning *
    """)))
}

fn list_accounts(manager: ReadingManager, paging: owned.Wanted<100>) -> Page<Account> {
  db.page<Account>(access.accounts(manager), "id", paging.page())
}

// The account stays, since its plans and approvals name it.
fn disable(manager: Manager, edit tx: Tx, id: Int) -> Account {
  claim if succeeds {
    any find(_, _, asked) returned account {
      asked == id and rights.refusal_to_disable(manager.id, account) is none
    }
  }

  refuse_if(rights.refusal_to_disable(manager.id, find(manager, edit tx, id)))
  access.pause_account(manager, edit tx, id)
  row.required(tx.execute_one<Account>("""
    update {access.accounts_for(manager)} set is_disabled = true, token_hash = null where id = {id}
    returning *
    """))
}

// The account's last token stops working.
fn replace_token(manager: Manager, edit tx: Tx, id: Int) -> http.Response {
  claim before auth.new_token() {
    last find(_, _, asked) returned account
      and asked == id
      and rights.refusal_of_token(manager.id, account) is none
  }

  refuse_if(rights.refusal_of_token(manager.id, find(manager, edit tx, id)))
  access.pause_account(manager, edit tx, id)
  token = auth.new_token()
  tx.must_change(
    "update {access.accounts_for(manager)} set token_hash = {token.hash} where id = {id}"
  )
  http.json_with_token(201, "token", token)
}
