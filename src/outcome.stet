// Works out what a purchase has really saved so far.
import json { Json }
import time { Date }
import ./amounts { Price, StorageRate, UnitsPerPallet }
import ./lots { Lot }

// `later_price` is what a unit would have cost after the rise. It may be below `price_paid`.
pub data Terms {
  price_paid: Price,
  later_price: Price,
  units_per_pallet: UnitsPerPallet,
  storage_rate: StorageRate,
}

pub type Verdict = still_open | paid | did_not_pay | canceled
pub Verdict is Json

pub data Achieved {
  saving_cents: Int = 0,
  holding_cents: Int = 0,
  loss_cents: Int = 0,
  net_cents: Int = 0,
}

pub Achieved is Json

pub fn Achieved.add(edit self, other: Achieved) {
  @saving_cents += other.saving_cents
  @holding_cents += other.holding_cents
  @loss_cents += other.loss_cents
  @net_cents += other.net_cents
}

// A unit that sold before the rise saved nothing, since it could still have been bought at the old
// price. One that has expired is a loss even before it's written off.
pub fn achieved(lot: Lot, terms: Terms, today: Date) -> Achieved {
  claim result.saving_cents == (lot.sold - lot.sold_early) * (terms.later_price - terms.price_paid)
  claim result.net_cents == result.saving_cents - result.holding_cents - result.loss_cents

  // Stock that hasn't sold never shows a profit.
  claim if lot.sold == 0 { result.net_cents <= 0 }

  // Once a lot is gone, the report agrees with the cash: what its sold units would have cost when
  // they were needed, less what was paid to the supplier and for storage.
  claim if lot.awaited == 0 and lot.on_hand == 0 {
    result.net_cents
      == lot.sold_early * terms.price_paid
        + (lot.sold - lot.sold_early) * terms.later_price
        - (lot.units - lot.canceled) * terms.price_paid
        - lot.pallet_days * terms.storage_rate
  }

  // Another server's clock may have reached the next day first.
  day = max(today, lot.counted_on)
  lost_units: Int = lot.written_off + if lot.has_expired(day) { lot.on_hand } else { 0 }

  saving_cents = (lot.sold - lot.sold_early) * (terms.later_price - terms.price_paid)
  holding_cents = lot.pallet_days_by(day, terms.units_per_pallet) * terms.storage_rate
  loss_cents = lost_units * terms.price_paid
  Achieved {
    saving_cents,
    holding_cents,
    loss_cents,
    net_cents: saving_cents - holding_cents - loss_cents,
  }
}

pub fn verdict(lot: Lot, achieved: Achieved) -> Verdict {
  if lot.awaited + lot.on_hand > 0 { return :still_open }
  if lot.canceled == lot.units { return :canceled }
  if achieved.net_cents > 0 { :paid } else { :did_not_pay }
}
