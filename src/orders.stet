// Ordinary orders, which are outside the budget, and the routes that list and cancel lots.
import error
import format
import json { Json }
import time { Date }
import server/db { Page, Tx }
import server/http { Created }
import server/owned
import server/verbs { Verbs }
import ./access { Buyer, Reader }
import ./amounts { PositiveUnits }
import ./calendar
import ./lots { Lot }
import ./products
import ./stored_lots { NewLot, StoredLot, listed_lots }

pub fn add_routes(edit router: access.Router) {
  router.change("POST /products/:id/orders", add_order)
  router.query("GET /products/:id/lots", list_lots)
  router.change("POST /lots/:id/cancel", cancel)
}

data LotView is Json { id: Int, product_id: Int, lot: format.Flat<Lot> }

fn LotView.of(stored: StoredLot) -> LotView {
  LotView { id: stored.id, product_id: stored.product_id, lot: format.Flat(stored.lot) }
}

data NewOrder is Json { units: PositiveUnits, due_on: Date }

fn add_order(buyer: Buyer, edit tx: Tx, id: Int, new: NewOrder) -> Created<LotView> {
  _ = products.find(edit tx, id)
  order = NewLot { product_id: id, lot: Lot.ordered(new.units, calendar.today(), new.due_on) }
  stored = stored_lots.add_orders(edit tx, access.lots_for(buyer.clerk), [order])
  Created(LotView.of(stored[0]))
}

fn list_lots(_: Reader, edit tx: Tx, id: Int, paging: owned.Wanted<100>) -> Page<LotView> {
  _ = products.find(edit tx, id)
  page = tx.page<StoredLot>(listed_lots().where("product_id = {id}"), "id", paging.page())
  Page { items: page.items.map(LotView.of), next: page.next }
}

// Gives up on the units that haven't been delivered.
fn cancel(buyer: Buyer, edit tx: Tx, id: Int) -> LotView {
  before = error.found(tx.find<StoredLot>(listed_lots(), id))
  var after = copy before
  after.lot.cancel_awaited()
  tx.save(access.lots_for(buyer.clerk), before, after)
  LotView.of(after)
}
