// A lot is a batch of one product, followed from its order until its last unit has gone. A
// product's lots form a queue, which decides whose units a sale takes.
import json { Json }
import sql { Row }
import time { Date }
import ./amounts { Units, UnitsPerPallet }

pub type Lot {
  pub readonly placed_on: Date,
  pub readonly due_on: Date,

  // Only a lot that was bought ahead of a price rise has these.
  pub readonly rises_on: Date? = none,
  pub readonly expires_on: Date? = none,

  pub readonly units: Units,
  pub readonly awaited: Units,
  pub readonly canceled: Units = 0,
  pub readonly on_hand: Units = 0,
  pub readonly sold: Units = 0,
  pub readonly written_off: Units = 0,

  // Those of `sold` that went before the price rose.
  pub readonly sold_early: Units = 0,

  // The storage that the lot had used by the day of its latest movement.
  pub readonly pallet_days: Size = 0,
  pub readonly counted_on: Date,
}
  // Every unit is accounted for once.
  claim @awaited + @canceled + @on_hand + @sold + @written_off == @units
  claim @sold_early <= @sold

pub Lot is Row
pub Lot is Json { writes_null = true }

pub type Exit = sale | write_off

pub fn Lot.ordered(
  units: Units,
  placed_on: Date,
  due_on: Date,
  rises_on: Date? = none,
  expires_on: Date? = none,
) -> Lot {
  Lot { placed_on, due_on, rises_on, expires_on, units, awaited: units, counted_on: placed_on }
}

// Stock that came with no order, such as the opening stock or a customer's return.
pub fn Lot.arrived(units: Units, day: Date) -> Lot {
  Lot { placed_on: day, due_on: day, units, awaited: 0, on_hand: units, counted_on: day }
}

pub fn Lot.has_expired(self, day: Date) -> Bool { @expires_on is some(expiry) and day >= expiry }
fn Lot.is_before_rise(self, day: Date) -> Bool { @rises_on is some(rise) and day < rise }

// A pallet is paid for each night until it's empty, and a lot's pallets are emptied one at a time.
pub fn Lot.pallet_days_by(self, day: Date, per_pallet: UnitsPerPallet) -> Size {
  require day >= @counted_on

  @pallet_days + @on_hand.ceil_div(per_pallet) * time.days_between(@counted_on, day)
}

pub fn Lot.receive(edit self, units: Units, day: Date, per_pallet: UnitsPerPallet) {
  require units <= @awaited, day >= @counted_on
  claim @on_hand == old @on_hand + units and @awaited == old @awaited - units
  claim @sold == old @sold and @written_off == old @written_off

  @pallet_days = @pallet_days_by(day, per_pallet)
  @counted_on = day
  @awaited -= units
  @on_hand += units
}

pub fn Lot.cancel_awaited(edit self) {
  @canceled += @awaited
  @awaited = 0
}

pub fn Lot.remove(edit self, exit: Exit, units: Units, day: Date, per_pallet: UnitsPerPallet) {
  require units <= @on_hand, day >= @counted_on
  claim @on_hand == old @on_hand - units and @awaited == old @awaited
  claim @sold == old @sold + if exit is :sale { units } else { 0 }

  @pallet_days = @pallet_days_by(day, per_pallet)
  @counted_on = day
  @on_hand -= units
  match exit {
    :sale => {
      @sold += units
      if @is_before_rise(day) { @sold_early += units }
    }
    :write_off => @written_off += units
  }
}

// Lots go in the order that they were placed, with two exceptions. One that was bought ahead is
// held back until the price rises, and one that has expired is sold last and written off first.
table turn(exit: Exit, has_expired: Bool, is_before_rise: Bool) -> Int {
  :write_off | true  | _     => 0
  _          | false | false => 1
  _          | false | true  => 2
  :sale      | true  | _     => 3
}

fn Lot.place_in_queue(self, exit: Exit, day: Date) -> (Int, Int) {
  (turn(exit, @has_expired(day), @is_before_rise(day)), @placed_on.day_number())
}

// Takes units from the front of the queue. Lots that were placed on one day go in the list's order.
pub fn remove_in_turn(
  edit lots: List<Lot>,
  exit: Exit,
  units: Units,
  day: Date,
  per_pallet: UnitsPerPallet,
) {
  require units <= lots.sum(lot => Int(lot.on_hand))
  claim lots.sum(lot => Int(lot.on_hand)) == (old lots).sum(lot => Int(lot.on_hand)) - units
  claim lots.sum(lot => Int(lot.sold))
    == (old lots).sum(lot => Int(lot.sold)) + if exit is :sale { units } else { 0 }

  var left = units
  while left > 0 {
    invariant lots.sum(lot => Int(lot.on_hand))
      == (old lots).sum(lot => Int(lot.on_hand)) - (units - left)
    invariant lots.sum(lot => Int(lot.sold))
      == (old lots).sum(lot => Int(lot.sold)) + if exit is :sale { units - left } else { 0 }

    at = lots.find_min_by(lot => (lot.on_hand == 0, lot.place_in_queue(exit, day)))
      else panic("some lot has the units that are left")

    taken = min(left, lots[at].on_hand)
    lots[at].remove(exit, taken, day, per_pallet)
    left -= taken
  }
}
