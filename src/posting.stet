// Applies a batch of movements to a product's lots, and notes what each one changed, so that it can
// be undone.
import error
import json { Json }
import sql { Row }
import time { Date }
import ./amounts { PositiveUnits, UnitsPerPallet }
import ./lots { Counts, Exit, Lot }
import ./stored_lots { StoredLot }

pub type Kind = receipt | customer_return | sale | write_off
pub Kind is Json
pub Kind is Row

// A receipt names the order that it fills, if any. Goods that go out may name their lot, and
// otherwise come from the front of the queue.
pub data Movement { kind: Kind, units: PositiveUnits, day: Date, lot_id: Int? = none }
pub Movement is Json, Row

pub fn Movement.is_new_stock(self) -> Bool {
  @kind is :receipt | :customer_return and @lot_id is none
}

// A movement that changed a lot, by its position in the batch, and the lot's counts until then. It
// had none if the movement created it or brought it back.
pub data Change { movement: Size, earlier: Counts? }

// A lot as the batch leaves it. `stored` is its row from before, unless the batch created it.
// That's boxed because each sale walks the whole queue, which is quicker if its items are small.
pub data PostedLot { stored: Box<StoredLot>?, lot: Lot, changes: List<Change> = [] }

// `queue` is in the order of the lots' ids, with the new ones last. An undone lot only joins it
// when it comes back. `current` is the position of the movement that's being posted.
type Posting {
  queue: List<PostedLot>,
  undone: List<StoredLot>,
  per_pallet: UnitsPerPallet,
  current: Size = 0,
}

// Returns the `open` lots, those of `undone` that came back, and the new ones. It fails if any of
// the movements is refused.
pub fn post(
  movements: [Movement],
  open: [StoredLot],
  take undone: List<StoredLot>,
  per_pallet: UnitsPerPallet,
) -> List<PostedLot> {
  queue = open.map(stored => PostedLot { stored: Box.of(stored), lot: stored.lot })
  var posting = Posting { queue, undone, per_pallet }
  for movement in movements {
    posting.apply(movement)
    posting.current += 1
  }

  posting.queue
}

fn Posting.apply(edit self, movement: Movement) {
  named = @named_lot(movement)
  match (movement.kind, named) {
    (:receipt | :customer_return, none) => @arrive(movement)
    (:receipt, some(at)) => @deliver(at, movement)
    (:customer_return, some(_)) => fail error.bad_request("a return is a new lot, so it names none")
    (:sale, _) => @remove(:sale, movement, named)
    (:write_off, _) => @remove(:write_off, movement, named)
  }
}

// Returns the lot's position in the queue. It has to have been open when the batch began.
fn Posting.named_lot(self, movement: Movement) -> Size? {
  lot_id = try movement.lot_id
  at = @queue.find_where(
    each => each.stored is some(row) and row.id == lot_id and not row.is_undone
  ) else fail error.conflict("{lot_id} isn't an open lot of this product", code: "no_such_lot")

  at
}

fn Posting.change(edit self, at: Size, lot: Lot) {
  edit posted = @queue[at]
  posted.changes.push(Change { movement: @current, earlier: posted.lot.counts() })
  posted.lot = lot
}

fn Posting.arrive(edit self, movement: Movement) {
  lot = Lot.arrived(movement.units, movement.day)
  changes: List<Change> = [Change { movement: @current, earlier: none }]
  match @undone.find_where(each => each.comes_back_for(movement.units, movement.day)) {
    none => @queue.push(PostedLot { stored: none, lot, changes })
    some(at) => {
      stored = @undone.remove(at)
      old_place = @queue.partition_point(each => each.stored is some(row) and row.id < stored.id)
      @queue.insert(old_place, PostedLot { stored: Box.of(stored), lot, changes })
    }
  }
}

fn Posting.deliver(edit self, at: Size, receipt: Movement) {
  var lot = copy @queue[at].lot
  if receipt.units > lot.awaited {
    fail error.conflict("only {lot.awaited} units of that lot are awaited", code: "not_awaited")
  }

  if receipt.day < lot.placed_on {
    fail error.conflict("that lot was ordered after the receipt's day", code: "not_awaited")
  }

  lot.receive(receipt.units, receipt.day, @per_pallet)
  @change(at, lot)
}

// Takes the units from the lot that's named, or else from the whole queue.
fn Posting.remove(edit self, exit: Exit, movement: Movement, named: Size?) {
  (first, end) = if named is some(at) { (at, at + 1) } else { (0, @queue.size) }
  var sources = @queue[first..end].map(each => each.lot)
  on_hand = sources.sum(lot => Int(lot.on_hand))
  if movement.units > on_hand {
    fail error.conflict(
      "{movement.units} units can't go when {on_hand} are on hand",
      code: "not_enough_stock",
    )
  }

  lots.remove_in_turn(edit sources, exit, movement.units, movement.day, @per_pallet)

  // The units usually come from near the front, so this stops once it has found them all.
  var left: Int = movement.units
  for at, lot in sources {
    taken = Int(@queue[first + at].lot.on_hand) - lot.on_hand
    if taken > 0 { @change(first + at, lot) }
    left -= taken
    if left == 0 { break }
  }
}
