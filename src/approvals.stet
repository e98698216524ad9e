// A manager's approval turns a plan into purchases. This is the only way that one is made.
import error
import json { Json }
import sql { Row }
import time { Date }
import server/db { Tx }
import server/http
import server/row_ids
import server/verbs { Verbs }
import ./access { Manager }
import ./amounts { Price, StorageRate, UnitsPerPallet }
import ./appraisals
import ./calendar
import ./appraiser { Offer }
import ./limits
import ./lots { Lot }
import ./notices { Notice }
import ./planner { Choice, Line, Refusal }
import ./plans { Plan }
import ./stored_lots { NewLot }

pub fn add_routes(edit router: access.Router) {
  router.with(http.Options { cpu: 20s }, group => group.change("POST /plans/:id/approve", approve))
}

// The terms and the projection on the day of approval. The lot says what became of the units.
pub data Purchase {
  lot_id: Int,
  plan_id: Int,
  notice_id: Int,
  pallets: Int,
  units_per_pallet: UnitsPerPallet,
  unit_price_cents: Price,
  other_price_cents: Price?,
  storage_rate: StorageRate,
  projected_saving_cents: Int,
  projected_holding_cents: Int,
  projected_sold_out_on: Date,
}

pub Purchase is Row
pub Purchase is row_ids.Searchable { skip other_price_cents }

pub Purchase is Json {
  storage_rate as "storage_cents_per_pallet_day"
  skip other_price_cents
}

data Approved is Json { purchases: List<Purchase> }

// Whether the lot is an order for just what was chosen, with the dates that it was judged by.
spec fn is_order_for(product_id: Int, lot: Lot, choice: Choice) -> Bool {
  offer = choice.prospect.offer
  product_id == choice.prospect.product_id
    and lot.units == choice.pallets * offer.units_per_pallet
    and lot.awaited == lot.units
    and lot.pallet_days == 0
    and lot.due_on == offer.arrives_on
    and lot.rises_on == some(offer.rises_on)
    and lot.expires_on == offer.expires_on
}

// Whether the purchase has the terms that were checked, and the projection that they gave.
spec fn Purchase.is_as_confirmed(self, choice: Choice, line: Line) -> Bool {
  offer = choice.prospect.offer
  @notice_id == choice.prospect.notice_id
    and @pallets == choice.pallets
    and @units_per_pallet == offer.units_per_pallet
    and @unit_price_cents == offer.old_price
    and @other_price_cents == offer.other_price
    and @storage_rate == offer.storage_rate
    and @projected_saving_cents == line.saving_cents
    and @projected_holding_cents == line.holding_cents
    and some(@projected_sold_out_on) == line.sold_out_on
}

// Buys all of the plan or none of it. Stock, sales and limits may have changed since it was made,
// so it's judged again as things stand now.
fn approve(manager: Manager, edit tx: Tx, id: Int) -> Approved {
  // It's this plan that's judged, against the room that's free now.
  claim before planner.confirm(choices, room) {
    (last load_choices(_, plan_id, _) returned loaded
        and plan_id == id
        and identical(loaded, choices))
      and (last limits.free_room(_) returned free and free == room)
  }

  // The lots and the purchases that are saved are the ones that passed.
  claim before stored_lots.add_lots(_, _, new) {
    any planner.confirm(choices, _) returned _ {
      new.size == choices.size
        and every at, each in new { is_order_for(each.product_id, each.lot, choices[at]) }
    }
  }

  claim before db.Tx.insert_all<access.Purchases, sql.Everyone, Purchase>(_, _, saved, _) {
    any planner.confirm(choices, _) returned lines {
      any stored_lots.add_lots(_, _, _) returned stored {
        saved.size == choices.size
          and stored.size == choices.size
          and lines.size == choices.size
          and every at, purchase in saved {
            purchase.plan_id == id
              and purchase.lot_id == stored[at].id
              and purchase.is_as_confirmed(choices[at], lines[at])
              and is_order_for(stored[at].product_id, stored[at].lot, choices[at])
          }
      }
    }
  }

  // What's saved can't take more than was free.
  claim before db.Tx.insert_all<access.Purchases, sql.Everyone, Purchase>(_, _, saved, _) {
    any limits.free_room(_) returned free {
      saved.sum(each => each.pallets * (each.unit_price_cents * each.units_per_pallet))
          <= free.cents
        and saved.sum(each => each.pallets) <= free.spaces
    }
  }

  // They're saved once, and the reply shows them.
  claim stored_lots.add_lots.calls.size <= 1
  claim db.Tx.insert_all<access.Purchases, sql.Everyone, Purchase>.calls.size <= 1
  claim if succeeds {
    any db.Tx.insert_all<access.Purchases, sql.Everyone, Purchase>(_, _, saved, _) returned _ {
      saved == result.purchases
    }
  }

  today = calendar.today()
  plan = error.found(tx.find<Plan>(access.plans(), id))
  if plan.approved_on is not none {
    fail error.conflict("that plan has been approved already", code: "already_approved")
  }

  choices = load_choices(edit tx, id, today)
  lines = planner.confirm(choices, limits.free_room(edit tx)) catch Refusal(why) {
    fail refused(why)
  }

  new_lots = choices.map(choice => lot_for(choice, today))
  stored = stored_lots.add_orders(edit tx, access.lots_to_buy(manager), new_lots)
  purchases = List.filled_by(
    lines.size,
    at => purchase_of(id, stored[at].id, choices[at].prospect.offer, lines[at]),
  )
  _ = tx.insert_all(access.purchases_for(manager), purchases)

  approved = Plan { ..plan, approved_on: today, approved_by: manager.id }
  tx.save(access.plans_to_approve(manager), plan, approved)
  Approved { purchases }
}

fn load_choices(edit tx: Tx, plan_id: Int, today: Date) -> List<Choice> {
  lines = plans.lines_of(edit tx, plan_id).filter(line => line.pallets > 0)
  pallets = Map.of(lines, line => (line.notice_id, line.pallets))
  open = tx.all<Notice>(
    "select * from {notices.open_notices(today)} where id = any({pallets.keys()}) order by id"
  )

  if open.size < lines.size {
    fail error.conflict("one of the plan's notices is no longer open", code: "notice_closed")
  }

  appraisals.load(edit tx, open, today)
    .map(prospect => Choice { prospect, pallets: pallets[prospect.notice_id] })
}

fn refused(why: Refusal) -> error.Error {
  match why {
    :not_worthwhile(notice_id) => error.conflict(
      "that much is no longer worth buying under notice {notice_id}",
      code: "not_worthwhile",
    )
    :short_of(:money) => error.conflict("too little of the budget is left", code: "over_budget")
    :short_of(:space) => error.conflict("too few pallet spaces are free", code: "no_space")
  }
}

fn lot_for(choice: Choice, today: Date) -> NewLot {
  offer = choice.prospect.offer
  units = choice.pallets * offer.units_per_pallet
  lot = Lot.ordered(units, today, offer.arrives_on, offer.rises_on, offer.expires_on)
  NewLot { product_id: choice.prospect.product_id, lot }
}

fn purchase_of(plan_id: Int, lot_id: Int, offer: Offer, line: Line) -> Purchase {
  Purchase {
    lot_id,
    plan_id,
    notice_id: line.notice_id,
    pallets: line.pallets,
    units_per_pallet: offer.units_per_pallet,
    unit_price_cents: offer.old_price,
    other_price_cents: offer.other_price,
    storage_rate: offer.storage_rate,
    projected_saving_cents: line.saving_cents,
    projected_holding_cents: line.holding_cents,
    projected_sold_out_on: line.sold_out_on else panic("a line that's bought has a pallet"),
  }
}
