// Gathers what src/appraiser.stet needs to know about a notice, from its product's demand, lots and
// other notices.
import error
import json { Json }
import sql { Row }
import time { Date }
import server/db { Tx }
import server/verbs { Verbs }
import ./access { Reader }
import ./calendar
import ./demand { Demand, Pace }
import ./appraiser { Appraisal, Batch, Limit, Offer, Pallet }
import ./notices { Notice }
import ./product_histories
import ./suppliers

pub fn add_routes(edit router: access.Router) {
  router.query("GET /notices/:id/appraisal", show_appraisal)
}

// An open notice, as things stand on `today`.
pub data Prospect {
  notice_id: Int,
  product_id: Int,
  offer: Offer,
  ahead: Frozen<List<Batch>>,
  demand: Frozen<Demand>,
  today: Date,
}

pub fn Prospect.appraise(self) -> Appraisal { appraiser.appraise(@offer, @ahead, @demand, @today) }

// How many pallets would be worth buying on the pace alone, so that a manager can see what rests on
// a buyer's word.
pub fn Prospect.worthwhile_without_forecast(self) -> Size {
  appraiser.appraise(@offer, @ahead, Demand.steady(@demand.pace), @today).pallets.size
}

data ProductBatch is Row { product_id: Int, batch: Batch }

// Returns all that's held or ordered of each product. `greatest` skips a null, so only a lot that
// was bought ahead waits for a rise.
fn load_stock(edit tx: Tx, product_ids: [Int], today: Date) -> Map<Int, Frozen<List<Batch>>> {
  rows = tx.all<ProductBatch>("""
    select product_id, greatest(part.ready_on, rises_on, {today}) as sells_from,
      sum(part.units)::bigint as units
    from {access.lots()},
      lateral (values (lot.placed_on, lot.on_hand), (lot.due_on, lot.awaited)) part (ready_on, units)
    where product_id = any({product_ids}) and awaited + on_hand > 0 and part.units > 0
    group by product_id, sells_from
    """)

  var stock = Map.of(product_ids, id => (id, List<Batch>()))
  for found in rows { stock[found.product_id].push(found.batch) }
  Map.of_pairs(stock.map((id, batches) => (id, Frozen.of(batches))))
}

data Bought is Row { notice_id: Int, pallets: Int }

// Returns the pallets that have been bought under each notice, and not canceled.
fn load_bought(edit tx: Tx, notice_ids: [Int]) -> Map<Int, Int> {
  rows = tx.all<Bought>("""
    select notice_id, coalesce(sum(pallets - canceled / units_per_pallet), 0)::bigint as pallets
    from {access.purchases()} join {access.lots()} on lot.id = purchase.lot_id
    where notice_id = any({notice_ids}) group by notice_id
    """)

  Map.of(rows, bought => (bought.notice_id, bought.pallets))
}

// Returns a prospect for each of `open`, in the same order.
pub fn load(edit tx: Tx, open: [Notice], today: Date) -> List<Prospect> {
  claim if succeeds {
    result.size == open.size and every at, prospect in result {
      (notice, offer) = (open[at], prospect.offer)
      prospect.notice_id == notice.id.value
        and prospect.product_id == notice.product_id
        and prospect.today == today
        and offer.old_price == notice.old_price_cents
        and offer.new_price == notice.new_price_cents
        and offer.rises_on == notice.rises_on
        and offer.expires_on == notice.expires_on
        // Nothing is stored before it's bought.
        and offer.arrives_on == if notice.arrives_on < today { today } else { notice.arrives_on }
    }
  }

  product_ids = Set.of(open.map(notice => notice.product_id)).keys()
  histories = product_histories.load(edit tx, product_ids, today)
  demands = Map.of(product_ids, id => (id, Frozen.of(histories[id].demand(today))))
  stock = load_stock(edit tx, product_ids, today)
  going_prices = suppliers.load_going_prices(edit tx, product_ids, today)
  bought = load_bought(edit tx, open.map(notice => notice.id.value))

  var prospects = List<Prospect>()
  for notice in open {
    history = histories[notice.product_id]
    offer = Offer {
      old_price: notice.old_price_cents,
      new_price: notice.new_price_cents,
      other_price: suppliers.lowest_of_others(going_prices[notice.product_id], notice.supplier),
      units_per_pallet: history.units_per_pallet,
      storage_rate: history.storage_rate,
      arrives_on: max(notice.arrives_on, today),
      rises_on: notice.rises_on,
      expires_on: notice.expires_on,
      pallets: notice.max_pallets - (bought.get(notice.id.value) else 0),
    }

    prospects.push(Prospect {
      notice_id: notice.id.value,
      product_id: notice.product_id,
      offer,
      ahead: stock[notice.product_id],
      demand: demands[notice.product_id],
      today,
    })
  }

  prospects
}

data AppraisalView is Json {
  pace: Pace,
  units_ahead: Int,
  later_price_cents: Int,
  pallet_cost_cents: Int,
  pallets: List<Pallet>,
  limited_by: Limit,
  worthwhile_without_forecast: Int,
}

// Shows what would be worth buying if money and space were no object.
fn show_appraisal(_: Reader, edit tx: Tx, id: Int) -> AppraisalView {
  today = calendar.today()
  _ = error.found(tx.find<Notice>(access.notices(), id))
  notice = tx.find<Notice>(notices.open_notices(today), id)
    else fail error.conflict("that notice is no longer open", code: "notice_closed")

  prospect = load(edit tx, [notice], today)[0]
  Appraisal { pallets, limited_by } = prospect.appraise()
  AppraisalView {
    pace: prospect.demand.pace,
    units_ahead: prospect.ahead.sum(batch => batch.units),
    later_price_cents: prospect.offer.later_price(),
    pallet_cost_cents: prospect.offer.pallet_cost(),
    pallets,
    limited_by,
    worthwhile_without_forecast: prospect.worthwhile_without_forecast(),
  }
}
