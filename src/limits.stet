// The budget and the floor space that a manager allows for buying ahead.
import error
import format
import json { Json }
import sql { Row }
import server/db { Tx }
import server/row
import server/verbs { Verbs }
import ./access { Manager, Reader }
import ./amounts { BudgetCents, Spaces, UnitsPerPallet }
import ./lots { Lot }
import ./room { Room }

pub fn add_routes(edit router: access.Router) {
  router.query("GET /limits", show_limits)
  router.change("PUT /limits", set_limits)
}

data Limits is Json { budget_cents: BudgetCents, pallet_spaces: Spaces }

// What a purchase holds of the limits. It keeps its money unless it's canceled, and each space
// until that pallet is empty.
data Held is Row { cents: Int, spaces: Int, is_open: Bool }

fn held_by_purchases() -> sql.Rows<Held> {
  """
    select (units - canceled) * unit_price_cents as cents,
      (awaited + on_hand + units_per_pallet - 1) / units_per_pallet as spaces,
      awaited + on_hand > 0 as is_open
    from {access.purchases()} join {access.lots()} on lot.id = purchase.lot_id
    """
}

// The same count of spaces, for a lot that isn't saved yet and so is out of a statement's reach.
pub fn spaces_held_by(lot: Lot, per_pallet: UnitsPerPallet) -> Int {
  if lot.is_purchase() { (Int(lot.awaited) + lot.on_hand).ceil_div(per_pallet) } else { 0 }
}

data Usage is Row { budget_cents: Int, spent_cents: Int, pallet_spaces: Int, spaces_in_use: Int }

fn load_usage(edit tx: Tx) -> Usage {
  row.required(tx.one<Usage>("""
    select budget_cents, pallet_spaces, used.spent_cents, used.spaces_in_use
    from {access.limits()}, (
      select coalesce(sum(cents), 0)::bigint as spent_cents,
        coalesce(sum(spaces), 0)::bigint as spaces_in_use
      from {held_by_purchases()}) used
    """))
}

fn Usage.free(self) -> Room {
  Room { cents: @budget_cents - @spent_cents, spaces: @pallet_spaces - @spaces_in_use }
}

pub fn free_room(edit tx: Tx) -> Room { load_usage(edit tx).free() }

// Unlike `free_room`, this skips finished purchases, which pile up.
pub fn free_spaces(edit tx: Tx) -> Spaces {
  row.required(tx.one<Spaces>("""
    select pallet_spaces - used.spaces from {access.limits()}, (
      select coalesce(sum(spaces), 0)::bigint as spaces from {held_by_purchases()} where is_open) used
    """))
}

data LimitsView is Json { usage: format.Flat<Usage>, free: Room }

fn Usage.view(self) -> LimitsView { LimitsView { usage: format.Flat(self), free: @free() } }

fn show_limits(_: Reader, edit tx: Tx) -> LimitsView { load_usage(edit tx).view() }

fn set_limits(manager: Manager, edit tx: Tx, new: Limits) -> LimitsView {
  usage = load_usage(edit tx)
  if new.budget_cents < usage.spent_cents or new.pallet_spaces < usage.spaces_in_use {
    fail error.conflict(
      "purchases already take {usage.spent_cents} cents and {usage.spaces_in_use} spaces",
      code: "already_committed",
    )
  }

  tx.must_change("""
    update {access.limits_for(manager)}
    set budget_cents = {new.budget_cents}, pallet_spaces = {new.pallet_spaces}
    """)

  Usage { ..usage, budget_cents: new.budget_cents, pallet_spaces: new.pallet_spaces }.view()
}
