// Works out what a purchase has really saved so far.
import json { Json }
import time { Date }
import ./amounts { Price, StorageRate, Units, UnitsPerPallet }
import ./lots { Exit, Lot }

// What was agreed at approval, and what the notice says now. `other_price` is the lowest going
// price that the other suppliers had then.
pub data Terms {
  price_paid: Price,
  announced_price: Price,
  actual_price: Price? = none,
  other_price: Price? = none,
  is_withdrawn: Bool = false,
  units_per_pallet: UnitsPerPallet,
  storage_rate: StorageRate,
}

fn Terms.is_called_off(self) -> Bool { @is_withdrawn and @actual_price is none }

// What a unit would have cost after the rise. It may be below `price_paid`.
pub fn Terms.later_price(self) -> Price {
  // A rise that was called off is taken not to have happened. Otherwise it's the best price that
  // the buyer could have had by waiting.
  spec known = @actual_price else @announced_price
  claim if @is_withdrawn and @actual_price is none {
    result == @price_paid
  } else {
    (result == known or @other_price == some(result))
      and result <= known
      and (@other_price is not some(other) or result <= other)
  }

  if @is_called_off() { return @price_paid }
  own = @actual_price else @announced_price
  if @other_price is some(other) { min(own, other) } else { own }
}

pub type Verdict = still_open | unconfirmed | paid | did_not_pay | canceled
pub Verdict is Json

pub data Achieved {
  saving_cents: Int = 0,
  holding_cents: Int = 0,
  loss_cents: Int = 0,
  net_cents: Int = 0,
}

pub Achieved is Json

pub fn Achieved.add(edit self, other: Achieved) {
  @saving_cents += other.saving_cents
  @holding_cents += other.holding_cents
  @loss_cents += other.loss_cents
  @net_cents += other.net_cents
}

// A unit that sold before the rise saved nothing, since it could still have been bought at the old
// price. One that has expired is a loss, whether it's on hand, written off or sold.
pub fn achieved(lot: Lot, terms: Terms, today: Date) -> Achieved {
  spec sold_in_time = lot.sold - lot.sold_early - lot.sold_expired
  claim result.saving_cents == sold_in_time * (terms.later_price() - terms.price_paid)
  claim result.net_cents == result.saving_cents - result.holding_cents - result.loss_cents

  // Open or not, it has paid for each night so far, and lost what's written off or has expired.
  spec as_of = if today < lot.counted_on { lot.counted_on } else { today }
  spec expired = if lot.expires_on is some(expiry) and expiry <= as_of { lot.on_hand } else { 0 }
  claim result.holding_cents == lot.nights_by(as_of, terms.units_per_pallet) * terms.storage_rate
  claim result.loss_cents == (lot.written_off + lot.sold_expired + expired) * terms.price_paid

  // Stock that hasn't sold fresh never shows a profit.
  claim if lot.sold == lot.sold_expired { result.net_cents <= 0 }

  // Once a lot is gone, the report agrees with the cash: what the units that sold fresh would have
  // cost when they were needed, less what was paid to the supplier and for storage.
  claim if lot.awaited == 0 and lot.on_hand == 0 {
    result.net_cents
      == lot.sold_early * terms.price_paid
        + sold_in_time * terms.later_price()
        - (lot.units - lot.canceled) * terms.price_paid
        - lot.pallet_days * terms.storage_rate
  }

  // Another server's clock may have reached the next day first.
  day = max(today, lot.counted_on)
  expired_on_hand = if lot.has_expired(day) { lot.on_hand } else { 0 }
  lost_units: Int = lot.written_off + lot.sold_expired + expired_on_hand
  saving_units = lot.sold - lot.sold_early - lot.sold_expired

  saving_cents = saving_units * (terms.later_price() - terms.price_paid)
  holding_cents = lot.pallet_days_by(day, terms.units_per_pallet) * terms.storage_rate
  loss_cents = lost_units * terms.price_paid
  Achieved {
    saving_cents,
    holding_cents,
    loss_cents,
    net_cents: saving_cents - holding_cents - loss_cents,
  }
}

// Until something moves, a cost that has been reported never shrinks.
pub proof fn costs_never_shrink(lot: Lot, terms: Terms, day: Date, later: Date) {
  require day <= later
  claim if achieved(lot, terms, day) returns before and achieved(lot, terms, later) returns after {
    after.holding_cents >= before.holding_cents and after.loss_cents >= before.loss_cents
  }
}

// Once goods have expired, no way of getting rid of them changes what they saved or lost.
pub fn expiry_is_final(lot: Lot, terms: Terms, exit: Exit, units: Units, day: Date) -> Bool {
  require lot.expires_on is some(expiry) and expiry <= day
  require units <= lot.on_hand, day >= lot.counted_on
  claim result

  var after = copy lot
  after.remove(exit, units, day, terms.units_per_pallet)
  achieved(after, terms, day) == achieved(lot, terms, day)
}

pub fn verdict(lot: Lot, terms: Terms, achieved: Achieved) -> Verdict {
  spec delivered = lot.on_hand + lot.sold + lot.written_off
  spec is_finished = lot.awaited == 0 and lot.on_hand == 0
  spec is_confirmed = not terms.is_withdrawn or terms.actual_price is not none
  claim (result is :still_open) == not is_finished
  claim (result is :canceled) == (is_finished and delivered == 0)
  claim (result is :unconfirmed) == (is_finished and delivered > 0 and not is_confirmed)
  claim (result is :paid)
    == (is_finished and delivered > 0 and is_confirmed and achieved.net_cents > 0)

  if lot.awaited + lot.on_hand > 0 { return :still_open }
  if lot.canceled == lot.units { return :canceled }
  if terms.is_called_off() { return :unconfirmed }
  if achieved.net_cents > 0 { :paid } else { :did_not_pay }
}

// A gamble is only said to have paid if the price really rose, and fresh units sold after it did.
pub proof fn only_a_real_rise_pays(lot: Lot, terms: Terms, today: Date) {
  claim if achieved(lot, terms, today) returns report and verdict(lot, terms, report) is :paid {
    terms.later_price() > terms.price_paid and lot.sold > lot.sold_early + lot.sold_expired
  }
}

// Nothing is saved on a rise that was called off, unless someone has seen what the price became.
pub proof fn a_called_off_rise_saves_nothing(lot: Lot, terms: Terms, today: Date) {
  require terms.is_withdrawn, terms.actual_price is none
  claim if achieved(lot, terms, today) returns report {
    report.saving_cents == 0 and verdict(lot, terms, report) is not :paid | :did_not_pay
  }
}

// Once a purchase has its verdict, time doesn't change its report.
pub proof fn a_finished_report_is_final(lot: Lot, terms: Terms, day: Date, other: Date) {
  claim if achieved(lot, terms, day) returns report and achieved(lot, terms, other) returns again {
    verdict(lot, terms, report) is :still_open or again == report
  }
}
