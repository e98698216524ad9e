// Gathers the lots and the demand that outlooks are worked out from.
import tasks
import time { Date }
import server/db { Tx }
import ./access
import ./lots { Lot }
import ./outlook
import ./product_histories
import ./stored_lots { StoredLot }

// A product may have 5,000 open lots, and a request's memory has room for this many such products.
const products_at_once = 25

// How purchases' lots would end, by their ids.
pub type Endings = Map<Int, Lot>

// Adds an ending for each open purchase of these products.
pub fn play_products(edit tx: Tx, edit endings: Endings, product_ids: [Int], today: Date) {
  for ids in Set.of(product_ids).keys().chunks(products_at_once) {
    histories = product_histories.load(edit tx, ids, today)
    open = tx.all<StoredLot>("""
      select * from {access.lots()} where product_id = any({ids}) and awaited + on_hand > 0
      order by product_id, placed_on, id
      """)

    for queue in open.chunks_by(stored => stored.product_id) {
      history = histories[queue[0].product_id]
      played = outlook.play(
        queue.map(stored => stored.lot),
        history.demand(today),
        history.units_per_pallet,
        today,
      )

      for at, stored in queue {
        if stored.lot.is_purchase() { endings[stored.id] = played[at].lot }
      }

      _ = tasks.yield_now()
    }
  }
}
