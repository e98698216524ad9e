// Loads and adds lots, and has the whole rule for one whose arrival is undone.
import error
import sql { Row }
import time { Date }
import server/db { Tx }
import ./access { Lots }
import ./amounts { Units }
import ./lots { Counts, Lot }

pub data StoredLot {
  id: Int,
  product_id: Int,
  lot: Lot,
  is_undone: Bool = false,

  // The last movement of this lot's to be undone. The database only lets a lot grow in a write that
  // changes this.
  last_undone_id: Int? = none,
}

pub StoredLot is Row

type WritableLots = sql.Writable<Lots, sql.Everyone>

// Recording a movement loads all of a product's open lots, so there has to be a limit to them.
const max_open_lots = 5_000

// Returns the lots that have units on hand or on order, in the order that they were added.
pub fn open_lots(edit tx: Tx, product_id: Int) -> List<StoredLot> {
  tx.all<StoredLot>("""
    select * from {access.lots()} where product_id = {product_id} and awaited + on_hand > 0
    order by id
    """)
}

pub data NewLot { product_id: Int, lot: Lot }

// Returns the stored lots, in the same order. Orders and purchases go through `add_orders`.
pub fn add_lots(edit tx: Tx, rows: WritableLots, new: [NewLot]) -> List<StoredLot> {
  claim if succeeds {
    result.size == new.size and every at, each in result {
      each.product_id == new[at].product_id and each.lot == new[at].lot
    }
  }

  claim if succeeds and not new.is_empty() {
    any db.Tx.insert_all<Lots, sql.Everyone, StoredLot>(_, _, saved, _) returned _ {
      saved == result
    }
  }

  if new.is_empty() { return [] }

  ids = tx.execute_all<Int>("select nextval('lot_id_seq') from generate_series(1, {new.size})")
  stored = List.filled_by(new.size, i => StoredLot {
    id: ids[i],
    product_id: new[i].product_id,
    lot: new[i].lot,
  })

  _ = tx.insert_all(rows, stored)

  crowded = tx.one<Int>("""
    select product_id from {access.lots()}
    where product_id = any({new.map(each => each.product_id)}) and awaited + on_hand > 0
    group by product_id having count(*) > {max_open_lots} limit 1
    """)

  if crowded is some(id) {
    fail error.conflict(
      "product {id} would have over {max_open_lots} open lots",
      code: "too_many_lots",
    )
  }

  stored
}

// Adds the lots of orders or purchases. It's inline so that a caller's claims can see `add_lots`.
pub inline fn add_orders(edit tx: Tx, rows: WritableLots, orders: [NewLot]) -> List<StoredLot> {
  overtake_undone_lots(edit tx, rows, orders)
  add_lots(edit tx, rows, orders)
}

// ## Undone lots
//
// When the movement that created a lot is undone, the lot is *undone*. It's emptied and hidden, but
// its row stays, since undone sales may name it.
//
// If as many units come in again for the same day, it *comes back*. One day's lots sell in the
// order of their ids, so the goods get their old place in the queue. At the back, they'd hold up or
// give way to different lots, and so change those lots' reports.
//
// But once an order or a purchase is placed on its day, an undone lot is *overtaken*, and never
// comes back. Otherwise a slip would put later goods ahead of that order.

// Returns the lot as it would be without this movement, which is its latest. `earlier` has the
// counts that it had until then, and is none if the movement created it or brought it back.
pub fn StoredLot.without(self, movement_id: Int, earlier: Counts?) -> StoredLot {
  claim result.is_undone == (earlier is none)
  claim if result.is_undone { result.lot.canceled == result.lot.units }

  var lot = copy @lot
  match earlier {
    some(counts) => lot.go_back(counts)
    none => {
      // A lot's units have to add up, so they're put down as canceled.
      lot = Lot.ordered(lot.units, lot.placed_on, lot.due_on)
      lot.cancel_awaited()
    }
  }

  StoredLot { ..self, lot, is_undone: earlier is none, last_undone_id: movement_id }
}

// An undone lot is empty, so only what reads closed lots has to skip it.
pub fn listed_lots() -> sql.Rows<Lots> { access.lots().where("not is_undone") }

// Returns the undone lots of these days that aren't overtaken, in the order that they come back.
pub fn undone_lots(edit tx: Tx, product_id: Int, days: [Date]) -> List<StoredLot> {
  if days.is_empty() { return [] }
  undone = tx.all<StoredLot>("""
    select * from {access.lots()}
    where product_id = {product_id} and is_undone and not is_overtaken
      and placed_on = any({days})
    """)

  undone.sorted_by(each => each.id)
}

// Whether one of `undone_lots` comes back for new stock of this many units on this day.
pub fn StoredLot.comes_back_for(self, units: Units, day: Date) -> Bool {
  @lot.units == units and @lot.placed_on == day
}

// Returns the row for an open lot that movements have changed, or an undone one that has come back.
pub fn StoredLot.moved_to(self, lot: Lot) -> StoredLot {
  StoredLot { ..self, lot, is_undone: false }
}

fn overtake_undone_lots(edit tx: Tx, rows: WritableLots, orders: [NewLot]) {
  if orders.is_empty() { return }

  product_ids = orders.map(order => order.product_id)
  days = orders.map(order => order.lot.placed_on)
  tx.execute("""
    update {rows} set is_overtaken = true
    where is_undone and not is_overtaken
      and (product_id, placed_on) in (select * from unnest({product_ids}::bigint[], {days}::date[]))
    """)
}
