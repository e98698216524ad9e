// Stock that comes in and goes out. Each movement is kept, and applied to its product's lots.
import error
import format
import json { Json }
import sql { Row }
import time { Date }
import server/db { Page, Tx }
import server/http { Created }
import server/owned
import server/verbs { Verbs }
import ./access { Clerk, Reader }
import ./amounts { PositiveUnits, UnitsPerPallet }
import ./calendar
import ./lots { Counts, Exit, Lot }
import ./products
import ./stored_lots { NewLot, StoredLot }

pub fn add_routes(edit router: access.Router) {
  // A full batch against the most lots that are allowed comes near the usual limit on CPU time,
  // and one that's indented is over the usual limit on a body.
  router.with(http.Options { cpu: 5s, max_body: 256 << 10 }, group => {
    group.change("POST /products/:id/movements", record_movements)
  })

  router.query("GET /products/:id/movements", list_movements)
}

type Kind = receipt | customer_return | sale | write_off
Kind is Json
Kind is Row

// A receipt names the order that it fills, if any. Goods that go out may name their lot, and
// otherwise come from the front of the queue.
data Movement is Json, Row { kind: Kind, units: PositiveUnits, day: Date, lot_id: Int? = none }

// `named` is the position in `queue` of the lot that the movement names.
fn apply(edit queue: List<Lot>, movement: Movement, named: Size?, per_pallet: UnitsPerPallet) {
  match (movement.kind, named) {
    (:receipt | :customer_return, none) => arrive(edit queue, movement)
    (:receipt, some(at)) => deliver(edit queue[at], movement, per_pallet)
    (:customer_return, some(_)) => fail error.bad_request("a return is a new lot, so it names none")
    (:sale, _) => remove(edit queue, :sale, movement, named, per_pallet)
    (:write_off, _) => remove(edit queue, :write_off, movement, named, per_pallet)
  }
}

fn Movement.is_new_stock(self) -> Bool { @kind is :receipt | :customer_return and @lot_id is none }

// Goods that are entered again after an undo get their old place, if their lot is in the queue. At
// the back, they'd hold up or give way to different lots, and so change those lots' reports.
fn arrive(edit queue: List<Lot>, movement: Movement) {
  lot = Lot.arrived(movement.units, movement.day)
  match queue.find(lot.discarded()) {
    some(at) => queue[at] = lot
    none => queue.push(lot)
  }
}

fn deliver(edit lot: Lot, receipt: Movement, per_pallet: UnitsPerPallet) {
  if receipt.units > lot.awaited {
    fail error.conflict("only {lot.awaited} units of that lot are awaited", code: "not_awaited")
  }

  if receipt.day < lot.placed_on {
    fail error.conflict("that lot was ordered after the receipt's day", code: "not_awaited")
  }

  lot.receive(receipt.units, receipt.day, per_pallet)
}

fn remove(
  edit queue: List<Lot>,
  exit: Exit,
  movement: Movement,
  named: Size?,
  per_pallet: UnitsPerPallet,
) {
  on_hand: Int = if named is some(at) {
    queue[at].on_hand
  } else {
    queue.sum(lot => Int(lot.on_hand))
  }

  if movement.units > on_hand {
    fail error.conflict(
      "{movement.units} units can't go when {on_hand} are on hand",
      code: "not_enough_stock",
    )
  }

  match named {
    some(at) => queue[at].remove(exit, movement.units, movement.day, per_pallet)
    none => lots.remove_in_turn(edit queue, exit, movement.units, movement.day, per_pallet)
  }
}

// Brings `seen` up to date with `queue`. Returns the position of each lot that's new or has
// changed, with the counts that it had, if any.
fn catch_up(edit seen: List<Lot>, queue: [Lot]) -> List<(Size, Counts?)> {
  var changed = List<(Size, Counts?)>()
  for at, lot in queue {
    if at == seen.size {
      changed.push((at, none))
      seen.push(lot)
    } else if lot != seen[at] {
      changed.push((at, if seen[at].is_all_canceled() { none } else { seen[at].counts() }))
      seen[at] = lot
    }
  }

  changed
}

// Storage is counted from one movement to the next, so they have to come in the order of their
// days.
fn check_days(movements: [Movement], recorded_until: Date?, today: Date) {
  var latest = recorded_until
  for movement in movements {
    if movement.day > today { fail error.bad_request("a movement can't be in the future") }
    if latest is some(day) and movement.day < day {
      fail error.conflict(
        "a movement can't be dated before the one before it",
        code: "out_of_order",
      )
    }

    latest = movement.day
  }
}

type Batch = List<Movement> where 1 <= it.size <= 500
data NewMovements is Json { movements: Batch }

// A lot that a movement changed, and its counts until then. It had none if the movement created it.
pub data LotBefore is Json { id: Int, counts: Counts? }

data NewRow is Row {
  product_id: Int,
  movement: Movement,
  lots_before: json.AsText<List<LotBefore>>,
}

pub data Stock { on_hand: Int, awaited: Int, latest_movement_id: Int? }
pub Stock is Json { writes_null = true }

pub data Latest is Row { id: Int, day: Date }

// Returns the last movement in the product's list that isn't undone.
pub fn latest_of(edit tx: Tx, product_id: Int) -> Latest? {
  tx.one<Latest>("""
    select id, day from {access.movements()} where product_id = {product_id} and undone_on is null
    order by day desc, id desc limit 1
    """)
}

pub fn stock_of(edit tx: Tx, product_id: Int, queue: [Lot]) -> Stock {
  Stock {
    on_hand: queue.sum(lot => Int(lot.on_hand)),
    awaited: queue.sum(lot => Int(lot.awaited)),
    latest_movement_id: latest_of(edit tx, product_id)?.id,
  }
}

// Records all of the movements, or none of them.
fn record_movements(clerk: Clerk, edit tx: Tx, id: Int, new: NewMovements) -> Created<Stock> {
  product = products.find(edit tx, id)
  check_days(new.movements, latest_of(edit tx, id)?.day, calendar.today())

  // Only the undone lots of this queue are all canceled, since the others are open.
  days = new.movements.filter(movement => movement.is_new_stock()).map(movement => movement.day)
  undone = stored_lots.undone_lots(edit tx, id, days)
  stored = (stored_lots.open_lots(edit tx, id) + undone).sorted_by(each => each.id)

  var queue = stored.map(each => each.lot)
  var seen = copy queue, changed = List<List<(Size, Counts?)>>()
  for movement in new.movements {
    apply(edit queue, movement, named_lot(stored, movement), product.units_per_pallet)
    changed.push(catch_up(edit seen, queue))
  }

  rows = access.lots_for(clerk)
  for at, before in stored {
    lot = queue[at]
    tx.save(rows, before, StoredLot { ..before, lot, is_undone: lot.is_all_canceled() })
  }

  arrived = queue[stored.size..].map(lot => NewLot { product_id: id, lot })
  added = stored_lots.add_lots(edit tx, rows, arrived)

  lot_ids = stored.map(each => each.id) + added.map(each => each.id)
  recorded = List.filled_by(new.movements.size, i => {
    lots_before = changed[i].map(((at, counts)) => LotBefore { id: lot_ids[at], counts })
    NewRow { product_id: id, movement: new.movements[i], lots_before: json.AsText(lots_before) }
  })

  _ = tx.insert_all(access.movements_for(clerk), recorded)

  Created(stock_of(edit tx, id, queue))
}

fn named_lot(stored: [StoredLot], movement: Movement) -> Size? {
  lot_id = try movement.lot_id
  at = stored.find_where(each => each.id == lot_id and not each.is_undone)
    else fail error.conflict("{lot_id} isn't an open lot of this product", code: "no_such_lot")

  at
}

data Undone { undone_by: Int?, undone_on: Date? }
Undone is Json { writes_null = true }

data Recorded is Json, Row {
  id: Int,
  kind: Kind,
  units: Int,
  day: Date,
  lot_id: Int?,
  undone: format.Flat<Undone>,
}

fn list_movements(_: Reader, edit tx: Tx, id: Int, paging: owned.Wanted<100>) -> Page<Recorded> {
  _ = products.find(edit tx, id)

  // This leaves out `lots_before`, which may be long.
  rows: sql.Rows<Recorded> = """
    select id, kind, units, day, lot_id, undone_by, undone_on from {access.movements()}
    where product_id = {id}
    """

  tx.page<Recorded>(rows, "day, id", paging.page())
}
