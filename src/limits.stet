// The budget and the floor space that a manager allows for buying ahead.
import json { Json }
import sql { Row }
import server/db { Tx }
import server/http
import server/row
import server/verbs { Verbs }
import ./access { Clerk, Manager }
import ./amounts { BudgetCents, Spaces }
import ./room { Room }

pub fn add_routes(edit router: http.Router<Text>) {
  router.query("GET /limits", show_limits)
  router.change("PUT /limits", set_limits)
}

data Limits is Json, Row { budget_cents: BudgetCents, pallet_spaces: Spaces }

fn load(edit tx: Tx) -> Limits {
  row.required(tx.one<Limits>("select * from {access.limits()}"))
}

pub fn free_room(edit tx: Tx) -> Room {
  limits = load(edit tx)
  Room { cents: limits.budget_cents, spaces: limits.pallet_spaces }
}

fn show_limits(_: Clerk, edit tx: Tx) -> Limits { load(edit tx) }

fn set_limits(manager: Manager, edit tx: Tx, new: Limits) -> Limits {
  tx.must_change("""
    update {access.limits_for(manager)}
    set budget_cents = {new.budget_cents}, pallet_spaces = {new.pallet_spaces}
    """)

  new
}
