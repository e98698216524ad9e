// Takes back a movement that was entered by mistake. Only a product's latest can be undone, so
// nothing has moved in its lots since, and they can go back to the counts that it kept.
import error
import json
import sql { Row }
import time { Date }
import server/db { Tx }
import server/http
import server/verbs { Verbs }
import ./access { Clerk }
import ./calendar
import ./limits
import ./movements { LotBefore, Stock }
import ./products
import ./stored_lots { StoredLot }

pub fn add_routes(edit router: access.Router) {
  // One sale may have emptied the most lots that are allowed.
  router.with(
    http.Options { cpu: 5s },
    group => group.change("POST /movements/:id/undo", undo_movement),
  )
}

data Entry is Row {
  id: Int,
  product_id: Int,
  lots_before: json.AsText<List<LotBefore>>?,
  undone_by: Int?,
  undone_on: Date?,
}

// Returns the lots that the movement changed, or fails if it can't be undone.
fn lots_to_restore(edit tx: Tx, entry: Entry) -> List<LotBefore> {
  claim if succeeds {
    entry.undone_on is none
      and (last movements.latest_of(_, product_id) returned some(latest)
        and product_id == entry.product_id
        and latest.id == entry.id)
  }

  if entry.undone_on is not none {
    fail error.conflict("that movement has been undone already", code: "already_undone")
  }

  kept = entry.lots_before
    else fail error.conflict("that was recorded before movements could be undone", code: "too_old")

  if movements.latest_of(edit tx, entry.product_id)?.id != entry.id {
    fail error.conflict("only a product's latest movement can be undone", code: "not_latest")
  }

  kept.value
}

// The spaces that a movement freed may have been given away since.
fn check_spaces(edit tx: Tx, needed: Int) {
  if needed <= 0 { return }
  free = limits.free_spaces(edit tx)
  if needed > free {
    fail error.conflict(
      "purchases would take {needed} more pallet spaces, and {free} are free",
      code: "no_space",
    )
  }
}

// This is one statement, since one for each of thousands of lots would take over a second.
fn save_all(clerk: Clerk, edit tx: Tx, rows: [StoredLot]) {
  _ = tx.insert_all(access.lots_for(clerk), rows, on_conflict: """
    (id) do update set awaited = excluded.awaited, canceled = excluded.canceled,
      on_hand = excluded.on_hand, sold = excluded.sold, written_off = excluded.written_off,
      sold_early = excluded.sold_early, sold_expired = excluded.sold_expired,
      pallet_days = excluded.pallet_days, counted_on = excluded.counted_on,
      is_undone = excluded.is_undone, last_undone_id = excluded.last_undone_id
    """)
}

fn undo_movement(clerk: Clerk, edit tx: Tx, id: Int) -> Stock {
  claim before save_all(_, _, _) { lots_to_restore returned _ and check_spaces returned _ }

  entry = error.found(tx.find<Entry>(access.movements(), id))
  earlier = Map.of(lots_to_restore(edit tx, entry), lot => (lot.id, lot.counts))
  stored =
    tx.all<StoredLot>("select * from {access.lots()} where id = any({earlier.keys()}) order by id")

  restored = stored.map(row => row.without(id, earlier[row.id]))
  per_pallet = products.find(edit tx, entry.product_id).units_per_pallet
  held_now = stored.sum(row => limits.spaces_held_by(row.lot, per_pallet))
  held_after = restored.sum(row => limits.spaces_held_by(row.lot, per_pallet))
  check_spaces(edit tx, held_after - held_now)

  save_all(clerk, edit tx, restored)
  undone = Entry { ..entry, undone_by: clerk.id(), undone_on: calendar.today() }
  tx.save(access.movements_for(clerk), entry, undone)

  open = stored_lots.open_lots(edit tx, entry.product_id).map(each => each.lot)
  movements.stock_of(edit tx, entry.product_id, open)
}
