// A lot is a batch of one product, followed from its order until its last unit has gone. A
// product's lots form a queue, which decides whose units a sale takes.
import json { Json }
import sql { Row }
import time { Date }
import ./amounts { Units, UnitsPerPallet }

pub type Lot {
  pub readonly placed_on: Date,
  pub readonly due_on: Date,

  // Only a purchase has these.
  pub readonly rises_on: Date? = none,
  pub readonly expires_on: Date? = none,

  pub readonly units: Units,
  pub readonly awaited: Units,
  pub readonly canceled: Units = 0,
  pub readonly on_hand: Units = 0,
  pub readonly sold: Units = 0,
  pub readonly written_off: Units = 0,

  // Those of `sold` that went fresh before the price rose, and those that went once they'd expired.
  pub readonly sold_early: Units = 0,
  pub readonly sold_expired: Units = 0,

  // The storage that the lot had used by the day of its latest movement.
  pub readonly pallet_days: Size = 0,
  pub readonly counted_on: Date,
}
  // Every unit is accounted for once.
  claim @awaited + @canceled + @on_hand + @sold + @written_off == @units
  claim @sold_early + @sold_expired <= @sold

pub Lot is Row
pub Lot is Json { writes_null = true }

pub type Exit = sale | write_off

pub fn Lot.ordered(
  units: Units,
  placed_on: Date,
  due_on: Date,
  rises_on: Date? = none,
  expires_on: Date? = none,
) -> Lot {
  Lot { placed_on, due_on, rises_on, expires_on, units, awaited: units, counted_on: placed_on }
}

// Stock that came with no order, such as the opening stock or a customer's return.
pub fn Lot.arrived(units: Units, day: Date) -> Lot {
  Lot { placed_on: day, due_on: day, units, awaited: 0, on_hand: units, counted_on: day }
}

// Whether it was bought ahead of a price rise, by an approval, and so counts against the limits.
pub fn Lot.is_purchase(self) -> Bool { @rises_on is not none }

pub fn Lot.is_open(self) -> Bool { @awaited + @on_hand > 0 }
pub fn Lot.has_expired(self, day: Date) -> Bool { @expires_on is some(expiry) and day >= expiry }
pub fn Lot.is_before_rise(self, day: Date) -> Bool { @rises_on is some(rise) and day < rise }

// The nights that the lot's pallets will have been stored by `day`, if nothing moves before then.
pub spec fn Lot.nights_by(self, day: Date, per_pallet: UnitsPerPallet) -> Int {
  pallets = @on_hand / per_pallet + if @on_hand % per_pallet > 0 { 1 } else { 0 }
  @pallet_days + pallets * time.days_between(@counted_on, day)
}

// Whether it's the same order as `before`, with the same dates and the same cancellation.
spec fn Lot.has_terms_of(self, before: Lot) -> Bool {
  (@units, @canceled, @placed_on, @due_on, @rises_on, @expires_on)
    == (
      before.units,
      before.canceled,
      before.placed_on,
      before.due_on,
      before.rises_on,
      before.expires_on,
    )
}

// Whether all that has happened since `before` is that some units, or none, left by `exit` on
// `day`.
spec fn Lot.follows(self, before: Lot, exit: Exit, day: Date, per_pallet: UnitsPerPallet) -> Bool {
  gone = before.on_hand - @on_hand
  sold = if exit is :sale { gone } else { 0 }
  is_expired = @expires_on is some(expiry) and expiry <= day
  is_early = @rises_on is some(rise) and day < rise and not is_expired
  gone >= 0
    and @has_terms_of(before)
    and @awaited == before.awaited
    and @sold == before.sold + sold
    and @sold_early == before.sold_early + (if is_early { sold } else { 0 })
    and @sold_expired == before.sold_expired + (if is_expired { sold } else { 0 })
    and @nights_by(day, per_pallet) == before.nights_by(day, per_pallet)
    and (gone == 0 or @counted_on == day)
}

// A pallet is paid for each night until it's empty, and a lot's pallets are emptied one at a time.
pub fn Lot.pallet_days_by(self, day: Date, per_pallet: UnitsPerPallet) -> Size {
  require day >= @counted_on
  claim result == @nights_by(day, per_pallet)

  @pallet_days + @on_hand.ceil_div(per_pallet) * time.days_between(@counted_on, day)
}

pub fn Lot.receive(edit self, units: Units, day: Date, per_pallet: UnitsPerPallet) {
  require units <= @awaited, day >= @counted_on
  claim @on_hand == old @on_hand + units and @awaited == old @awaited - units
  claim @sold == old @sold and @written_off == old @written_off
  claim @sold_early == old @sold_early and @sold_expired == old @sold_expired
  claim @has_terms_of(old self)

  // The new units are stored from `day`, and no earlier.
  claim @counted_on == day and @pallet_days == (old self).nights_by(day, per_pallet)

  @pallet_days = @pallet_days_by(day, per_pallet)
  @counted_on = day
  @awaited -= units
  @on_hand += units
}

pub fn Lot.cancel_awaited(edit self) {
  claim self == Lot { ..old self, awaited: 0, canceled: old @canceled + old @awaited }

  @canceled += @awaited
  @awaited = 0
}

pub fn Lot.remove(edit self, exit: Exit, units: Units, day: Date, per_pallet: UnitsPerPallet) {
  require units <= @on_hand, day >= @counted_on
  claim @on_hand == old @on_hand - units and @awaited == old @awaited
  claim @sold == old @sold + if exit is :sale { units } else { 0 }
  claim @follows(old self, exit, day, per_pallet)

  @pallet_days = @pallet_days_by(day, per_pallet)
  @counted_on = day
  @on_hand -= units
  match exit {
    :sale => {
      @sold += units
      if @has_expired(day) {
        @sold_expired += units
      } else if @is_before_rise(day) {
        @sold_early += units
      }
    }
    :write_off => @written_off += units
  }
}

// What a movement can change in a lot, apart from the units that are awaited. Those follow from
// these, and from what has been canceled.
pub data Counts {
  on_hand: Units,
  sold: Units,
  written_off: Units,
  sold_early: Units,
  sold_expired: Units,
  pallet_days: Size,
  counted_on: Date,
} where sold_early + sold_expired <= sold

pub Counts is Json

pub fn Lot.counts(self) -> Counts {
  Counts {
    on_hand: @on_hand,
    sold: @sold,
    written_off: @written_off,
    sold_early: @sold_early,
    sold_expired: @sold_expired,
    pallet_days: @pallet_days,
    counted_on: @counted_on,
  }
}

pub fn Counts.delivered(self) -> Int { @on_hand + @sold + @written_off }

// Undoes the movements since the lot had these counts. A cancellation stands, and what has been
// delivered since is awaited again.
pub fn Lot.go_back(edit self, earlier: Counts) {
  require earlier.delivered() <= @counts().delivered()
  claim @counts() == earlier and @has_terms_of(old self)

  self = Lot {
    ..self,
    awaited: @units - @canceled - earlier.delivered(),
    on_hand: earlier.on_hand,
    sold: earlier.sold,
    written_off: earlier.written_off,
    sold_early: earlier.sold_early,
    sold_expired: earlier.sold_expired,
    pallet_days: earlier.pallet_days,
    counted_on: earlier.counted_on,
  }
}

// The lot is as if the units had never left, whether or not its order was canceled meanwhile.
pub fn an_undone_exit_leaves_no_trace(
  lot: Lot,
  exit: Exit,
  units: Units,
  day: Date,
  per_pallet: UnitsPerPallet,
  is_canceled_since: Bool,
) -> Bool {
  require units <= lot.on_hand, day >= lot.counted_on
  claim result

  var undone = copy lot, never_moved = copy lot
  undone.remove(exit, units, day, per_pallet)
  if is_canceled_since {
    undone.cancel_awaited()
    never_moved.cancel_awaited()
  }

  undone.go_back(lot.counts())
  undone == never_moved
}

// A delivery can always be entered again once it's undone, even if the rest was canceled meanwhile,
// and the lot is then as it was.
pub fn an_undone_delivery_can_come_again(
  lot: Lot,
  units: Units,
  day: Date,
  per_pallet: UnitsPerPallet,
  is_canceled_since: Bool,
) -> Bool {
  require units <= lot.awaited, day >= lot.counted_on
  claim result

  var delivered = copy lot
  delivered.receive(units, day, per_pallet)
  if is_canceled_since { delivered.cancel_awaited() }

  var again = copy delivered
  again.go_back(lot.counts())
  if again.awaited != delivered.awaited + units or day < again.counted_on { return false }
  again.receive(units, day, per_pallet)
  again == delivered
}

// Lots go in the order that they were placed, with two exceptions. One that was bought ahead is
// held back until the price rises, and one that has expired is sold last and written off first.
table turn(exit: Exit, has_expired: Bool, is_before_rise: Bool) -> Int {
  :write_off | true  | _     => 0
  _          | false | false => 1
  _          | false | true  => 2
  :sale      | true  | _     => 3
}

fn Lot.place_in_queue(self, exit: Exit, day: Date) -> (Int, Int) {
  (turn(exit, @has_expired(day), @is_before_rise(day)), @placed_on.day_number())
}

// Whether `first` has to be empty before any unit is taken from `second`.
spec fn goes_before(first: Lot, second: Lot, is_listed_first: Bool, exit: Exit, day: Date) -> Bool {
  first_expired = first.expires_on is some(expiry) and expiry <= day
  second_expired = second.expires_on is some(expiry) and expiry <= day
  if first_expired != second_expired { return first_expired == (exit is :write_off) }

  first_waits = first.rises_on is some(rise) and rise > day
  second_waits = second.rises_on is some(rise) and rise > day
  if not first_expired and first_waits != second_waits { return second_waits }

  if first.placed_on == second.placed_on {
    is_listed_first
  } else {
    first.placed_on < second.placed_on
  }
}

spec fn none_jumped_the_queue(before: [Lot], after: [Lot], exit: Exit, day: Date) -> Bool {
  after.size == before.size and every a, first in before {
    every b, second in before {
      if goes_before(first, second, a < b, exit, day) and after[b].on_hand < second.on_hand {
        after[a].on_hand == 0
      }
    }
  }
}

// Takes units from the front of the queue. Lots that were placed on one day go in the list's order.
pub fn remove_in_turn(
  edit lots: List<Lot>,
  exit: Exit,
  units: Units,
  day: Date,
  per_pallet: UnitsPerPallet,
) {
  require units <= lots.sum(lot => Int(lot.on_hand))
  claim lots.sum(lot => Int(lot.on_hand)) == (old lots).sum(lot => Int(lot.on_hand)) - units
  claim lots.sum(lot => Int(lot.sold))
    == (old lots).sum(lot => Int(lot.sold)) + if exit is :sale { units } else { 0 }
  claim lots.size == (old lots).size
    and every at, lot in lots { lot.follows((old lots)[at], exit, day, per_pallet) }

  claim none_jumped_the_queue(old lots, lots, exit, day)

  var left = units
  while left > 0 {
    invariant lots.sum(lot => Int(lot.on_hand))
      == (old lots).sum(lot => Int(lot.on_hand)) - (units - left)
    invariant lots.sum(lot => Int(lot.sold))
      == (old lots).sum(lot => Int(lot.sold)) + if exit is :sale { units - left } else { 0 }
    invariant lots.size == (old lots).size
      and every i, lot in lots { lot.follows((old lots)[i], exit, day, per_pallet) }
    invariant none_jumped_the_queue(old lots, lots, exit, day)

    at = lots.find_min_by(lot => (lot.on_hand == 0, lot.place_in_queue(exit, day)))
      else panic("some lot has the units that are left")

    taken = min(left, lots[at].on_hand)
    lots[at].remove(exit, taken, day, per_pallet)
    left -= taken
  }
}
