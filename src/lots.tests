fn march(day: Int) -> Date { Date.of(2027, 3, day) else panic("March has that day") }

// Placed and delivered on the 1st. The price rises on the 10th, and it expires on the 20th.
fn bought_ahead(units: Units) -> Lot {
  var lot = Lot.ordered(units, march(1), march(1), march(10), march(20))
  lot.receive(units, march(1), 10)
  lot
}

fn left_after(take lots: List<Lot>, exit: Exit, units: Units, day: Int) -> List<Int> {
  remove_in_turn(edit lots, exit, units, march(day), 10)
  lots.map(lot => Int(lot.on_hand))
}

test "the lot that was placed first goes first, unless it hasn't come" {
  lots: List<Lot> = [
    Lot.ordered(50, march(1), march(9)),
    Lot.arrived(30, march(3)),
    Lot.arrived(20, march(2)),
    Lot.arrived(40, march(3)),
  ]

  expect left_after(lots, each(Exit.all), 25, 4) == [0, 25, 0, 40]
  expect left_after(lots, :sale, 90, 4) == [0, 0, 0, 0]
}

test "a lot that was bought ahead waits for the rise, and for older stock" {
  lots: List<Lot> = [Lot.arrived(5, march(1)), bought_ahead(30), Lot.arrived(20, march(2))]
  expect left_after(lots, :sale, 10, 9) == [0, 30, 15]
  expect left_after(lots, :sale, 10, 10) == [0, 25, 20]
}

test "an expired lot is sold last and written off first" {
  lots: List<Lot> = [Lot.arrived(5, march(1)), bought_ahead(30), Lot.arrived(20, march(2))]
  expect left_after(lots, :sale, 10, 19) == [0, 25, 20]
  expect left_after(lots, :sale, 10, 20) == [0, 30, 15]
  expect left_after(lots, :write_off, 10, 19) == [0, 25, 20]
  expect left_after(lots, :write_off, 10, 20) == [5, 20, 20]
}

test "a pallet is paid for until its last unit goes" {
  var lot = bought_ahead(20)
  lot.remove(:sale, 9, march(9), 10)
  lot.remove(:sale, 1, march(10), 10)
  expect lot.pallet_days == 18 and lot.pallet_days_by(march(13), 10) == 21
  expect lot.sold == 10 and lot.sold_early == 9

  lot.remove(:write_off, 10, march(15), 10)
  expect lot.pallet_days_by(march(31), 10) == 23 and lot.written_off == 10
}

test "a sale counts as expired from the day of the expiry, even if that's before the rise" {
  var lot = Lot.ordered(30, march(1), march(1), march(each(10, 25)), march(20))
  lot.receive(30, march(1), 10)
  lot.remove(:sale, 1, march(9), 10)
  lot.remove(:sale, 2, march(20), 10)
  lot.remove(:write_off, 4, march(20), 10)
  expect (lot.sold, lot.sold_early, lot.sold_expired) == (3, 1, 2)
}

test "canceling an order leaves what has been delivered" {
  var lot = Lot.ordered(50, march(1), march(5))
  lot.receive(20, march(5), 10)
  lot.cancel_awaited()
  expect (lot.awaited, lot.canceled, lot.on_hand, lot.pallet_days) == (0, 30, 20, 0)
}

test "a lot goes back to before a sale or a write-off, whether it was early, in time or expired" {
  var lot = bought_ahead(20)
  lot.remove(:sale, 3, march(4), 10)
  before = copy lot
  lot.remove(each(Exit.all), each(1, 17), march(each(9, 10, 20)), 10)
  lot.go_back(before.counts())
  expect lot == before
}

test "a lot that goes back to before a delivery awaits it again, though the rest was canceled" {
  var lot = Lot.ordered(50, march(1), march(5))
  before = lot.counts()
  lot.receive(20, march(5), 10)
  lot.cancel_awaited()
  lot.go_back(before)
  expect (lot.awaited, lot.canceled, lot.on_hand) == (20, 30, 0)
  expect lot.pallet_days_by(march(31), 10) == 0
}
