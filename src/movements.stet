// Stock that comes in and goes out. Each movement is kept, and applied to its product's lots.
import error
import format
import json { Json }
import sql { Row }
import time { Date }
import server/db { Page, Tx }
import server/http { Created }
import server/owned
import server/verbs { Verbs }
import ./access { Clerk, Reader }
import ./calendar
import ./lots { Counts, Lot }
import ./posting { Change, Kind, Movement, PostedLot }
import ./products
import ./stored_lots { NewLot }

pub fn add_routes(edit router: access.Router) {
  // A full batch against the most lots that are allowed comes near the usual limit on CPU time,
  // and one that's indented is over the usual limit on a body.
  router.with(http.Options { cpu: 5s, max_body: 256 << 10 }, group => {
    group.change("POST /products/:id/movements", record_movements)
  })

  router.query("GET /products/:id/movements", list_movements)
}

// Storage is counted from one movement to the next, so they have to come in the order of their
// days.
fn check_days(movements: [Movement], recorded_until: Date?, today: Date) {
  var latest = recorded_until
  for movement in movements {
    if movement.day > today { fail error.bad_request("a movement can't be in the future") }
    if latest is some(day) and movement.day < day {
      fail error.conflict(
        "a movement can't be dated before the one before it",
        code: "out_of_order",
      )
    }

    latest = movement.day
  }
}

type Batch = List<Movement> where 1 <= it.size <= 500
data NewMovements is Json { movements: Batch }

// A lot that a movement changed, and its counts until then. It had none if the movement created it.
pub data LotBefore is Json { id: Int, counts: Counts? }

data NewRow is Row {
  product_id: Int,
  movement: Movement,
  lots_before: json.AsText<List<LotBefore>>,
}

pub data Stock { on_hand: Int, awaited: Int, latest_movement_id: Int? }
pub Stock is Json { writes_null = true }

pub data Latest is Row { id: Int, day: Date }

// Returns the last movement in the product's list that isn't undone.
pub fn latest_of(edit tx: Tx, product_id: Int) -> Latest? {
  tx.one<Latest>("""
    select id, day from {access.movements()} where product_id = {product_id} and undone_on is null
    order by day desc, id desc limit 1
    """)
}

pub fn stock_of(edit tx: Tx, product_id: Int, queue: [Lot]) -> Stock {
  Stock {
    on_hand: queue.sum(lot => Int(lot.on_hand)),
    awaited: queue.sum(lot => Int(lot.awaited)),
    latest_movement_id: latest_of(edit tx, product_id)?.id,
  }
}

// Records all of the movements, or none of them.
fn record_movements(clerk: Clerk, edit tx: Tx, id: Int, new: NewMovements) -> Created<Stock> {
  product = products.find(edit tx, id)
  check_days(new.movements, latest_of(edit tx, id)?.day, calendar.today())

  days = new.movements.filter(movement => movement.is_new_stock()).map(movement => movement.day)
  undone = stored_lots.undone_lots(edit tx, id, days)
  open = stored_lots.open_lots(edit tx, id)
  posted = posting.post(new.movements, open, undone, product.units_per_pallet)

  changes = save_lots(clerk, edit tx, id, posted)
  _ = tx.insert_all(access.movements_for(clerk), rows_for(id, new.movements, changes))
  Created(stock_of(edit tx, id, posted.map(each => each.lot)))
}

// Returns each lot's changes, by its id. A new lot only gets one here.
fn save_lots(
  clerk: Clerk,
  edit tx: Tx,
  product_id: Int,
  posted: [PostedLot],
) -> Map<Int, List<Change>> {
  rows = access.lots_for(clerk)
  var changes = Map<Int, List<Change>>()
  for each in posted {
    if each.stored is some(before) and not each.changes.is_empty() {
      tx.save(rows, before.value, before.moved_to(each.lot))
      changes[before.id] = each.changes
    }
  }

  created = posted.filter(each => each.stored is none)
  new_lots = created.map(each => NewLot { product_id, lot: each.lot })
  for at, added in stored_lots.add_lots(edit tx, rows, new_lots) {
    changes[added.id] = created[at].changes
  }

  changes
}

fn rows_for(
  product_id: Int,
  movements: [Movement],
  changes: Map<Int, List<Change>>,
) -> List<NewRow> {
  var rows =
    movements.map(movement => NewRow { product_id, movement, lots_before: json.AsText([]) })
  for id, lot_changes in changes {
    for change in lot_changes {
      rows[change.movement].lots_before.value.push(LotBefore { id, counts: change.earlier })
    }
  }

  rows
}

data Undone { undone_by: Int?, undone_on: Date? }
Undone is Json { writes_null = true }

data Recorded is Json, Row {
  id: Int,
  kind: Kind,
  units: Int,
  day: Date,
  lot_id: Int?,
  undone: format.Flat<Undone>,
}

fn list_movements(_: Reader, edit tx: Tx, id: Int, paging: owned.Wanted<100>) -> Page<Recorded> {
  _ = products.find(edit tx, id)

  // This leaves out `lots_before`, which may be long.
  rows: sql.Rows<Recorded> = """
    select id, kind, units, day, lot_id, undone_by, undone_on from {access.movements()}
    where product_id = {id}
    """

  tx.page<Recorded>(rows, "day, id", paging.page())
}
