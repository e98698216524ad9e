// The stored lots, and the ordinary orders that add to them.
import error
import format
import json { Json }
import sql { Row }
import time { Date }
import server/db { Page, Tx }
import server/http { Created }
import server/owned
import server/verbs { Verbs }
import ./access { Buyer, Lots, Reader }
import ./amounts { PositiveUnits }
import ./calendar
import ./lots { Lot }
import ./products

pub fn add_routes(edit router: access.Router) {
  router.change("POST /products/:id/orders", add_order)
  router.query("GET /products/:id/lots", list_lots)
  router.change("POST /lots/:id/cancel", cancel)
}

pub data StoredLot { id: Int, product_id: Int, lot: Lot, is_undone: Bool = false }
pub StoredLot is Row

data LotView is Json { id: Int, product_id: Int, lot: format.Flat<Lot> }

fn StoredLot.view(self) -> LotView {
  LotView { id: @id, product_id: @product_id, lot: format.Flat(@lot) }
}

// Recording a movement loads all of a product's open lots, so there has to be a limit to them.
const max_open_lots = 5_000

// Returns the lots that have units on hand or on order, in the order that they were added.
pub fn open_lots(edit tx: Tx, product_id: Int) -> List<StoredLot> {
  tx.all<StoredLot>("""
    select * from {access.lots()} where product_id = {product_id} and awaited + on_hand > 0
    order by id
    """)
}

// Returns the lots that undone movements of these days had created, and that may still come back.
pub fn undone_lots(edit tx: Tx, product_id: Int, days: [Date]) -> List<StoredLot> {
  if days.is_empty() { return [] }
  tx.all<StoredLot>("""
    select * from {access.lots()}
    where product_id = {product_id} and is_undone and not is_overtaken
      and placed_on = any({days})
    """)
}

pub data NewLot { product_id: Int, lot: Lot }

// One day's lots sell in the order of their ids. So an undone lot mustn't come back once an order
// or a purchase has been placed on its day, or it would go ahead of that.
fn overtake_undone_lots(edit tx: Tx, rows: sql.Writable<Lots, sql.Everyone>, new: [NewLot]) {
  ordered = new.filter(each => each.lot.awaited > 0)
  if ordered.is_empty() { return }

  (product_ids, days) =
    (ordered.map(each => each.product_id), ordered.map(each => each.lot.placed_on))
  tx.execute("""
    update {rows} set is_overtaken = true
    where is_undone and not is_overtaken
      and (product_id, placed_on) in (select * from unnest({product_ids}::bigint[], {days}::date[]))
    """)
}

// Returns the stored lots, in the same order.
pub fn add_lots(
  edit tx: Tx,
  rows: sql.Writable<Lots, sql.Everyone>,
  new: [NewLot],
) -> List<StoredLot> {
  claim if succeeds {
    result.size == new.size and every at, each in result {
      each.product_id == new[at].product_id and each.lot == new[at].lot
    }
  }

  claim if succeeds and not new.is_empty() {
    any db.Tx.insert_all<Lots, sql.Everyone, StoredLot>(_, _, saved, _) returned _ {
      saved == result
    }
  }

  if new.is_empty() { return [] }

  ids = tx.execute_all<Int>("select nextval('lot_id_seq') from generate_series(1, {new.size})")
  stored = List.filled_by(new.size, i => StoredLot {
    id: ids[i],
    product_id: new[i].product_id,
    lot: new[i].lot,
  })

  _ = tx.insert_all(rows, stored)
  overtake_undone_lots(edit tx, rows, new)

  crowded = tx.one<Int>("""
    select product_id from {access.lots()}
    where product_id = any({new.map(each => each.product_id)}) and awaited + on_hand > 0
    group by product_id having count(*) > {max_open_lots} limit 1
    """)

  if crowded is some(id) {
    fail error.conflict(
      "product {id} would have over {max_open_lots} open lots",
      code: "too_many_lots",
    )
  }

  stored
}

data NewOrder is Json { units: PositiveUnits, due_on: Date }

fn add_order(buyer: Buyer, edit tx: Tx, id: Int, new: NewOrder) -> Created<LotView> {
  _ = products.find(edit tx, id)
  lot = Lot.ordered(new.units, calendar.today(), new.due_on)
  stored = add_lots(edit tx, access.lots_for(buyer.clerk), [NewLot { product_id: id, lot }])
  Created(stored[0].view())
}

// A lot that an undone movement created is empty, so only what reads closed lots has to skip it.
fn listed_lots() -> sql.Rows<Lots> { access.lots().where("not is_undone") }

fn list_lots(_: Reader, edit tx: Tx, id: Int, paging: owned.Wanted<100>) -> Page<LotView> {
  _ = products.find(edit tx, id)
  page = tx.page<StoredLot>(listed_lots().where("product_id = {id}"), "id", paging.page())
  Page { items: page.items.map(stored => stored.view()), next: page.next }
}

// Gives up on the units that haven't been delivered.
fn cancel(buyer: Buyer, edit tx: Tx, id: Int) -> LotView {
  before = error.found(tx.find<StoredLot>(listed_lots(), id))
  var after = copy before
  after.lot.cancel_awaited()
  tx.save(access.lots_for(buyer.clerk), before, after)
  after.view()
}
