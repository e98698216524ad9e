// Works out how long each extra pallet would sit, and which of them are worth buying.
import json { Json }
import sql { Row }
import time { Date, days_between }
import ./amounts { Pallets, Price, StorageRate, UnitsPerPallet }
import ./demand { Demand, Pace }

// Units that are already held or ordered, and the first day on which they could sell.
pub data Batch is Row { sells_from: Date, units: Size }

// `other_price` is the lowest going price of the product's other suppliers, if any has one.
pub data Offer {
  old_price: Price,
  new_price: Price,
  other_price: Price?,
  units_per_pallet: UnitsPerPallet,
  storage_rate: StorageRate,
  arrives_on: Date,
  rises_on: Date,
  expires_on: Date?,
  pallets: Pallets,
}

pub fn Offer.pallet_cost(self) -> Int { @old_price * @units_per_pallet }
pub fn Offer.pallet_saving(self) -> Int { (@later_price() - @old_price) * @units_per_pallet }

// What a unit would cost after the rise, from whichever supplier is cheapest.
pub fn Offer.later_price(self) -> Price {
  claim result - @old_price == @unit_saving()

  if @other_price is some(other) { min(@new_price, other) } else { @new_price }
}

// What a unit saves over the best that could be done by waiting.
pub spec fn Offer.unit_saving(self) -> Int {
  if @other_price is some(other) and other < @new_price { return other - @old_price }
  @new_price - @old_price
}

pub data Pallet is Json { sold_out_on: Date, days_held: Int, saving_cents: Int, holding_cents: Int }

pub fn Pallet.gain(self) -> Int { @saving_cents - @holding_cents }

// Why one more pallet isn't worth buying.
pub type Limit = no_more_offered | would_not_sell | would_expire | holding_cost | cheaper_supplier
pub Limit is Json
pub Limit is Row

// The pallets that are worth buying, in the order that they'd sell.
pub data Appraisal { pallets: List<Pallet>, limited_by: Limit }

// The units of `ahead` that can't sell until this many days from today, or later.
spec fn units_waiting(ahead: [Batch], today: Date, days: Int) -> Int {
  ahead.sum(batch => if days_between(today, batch.sells_from) >= days { batch.units } else { 0 })
}

// Whether the demand from day `first` through day `last` comes to `units`. Today is day 0.
spec fn demand_covers(demand: Demand, units: Int, first: Int, last: Int) -> Bool {
  units * demand.ticks_per_unit() <= demand.through(last) - demand.through(first - 1)
}

// Whether this many extra pallets will all have sold by the end of `day`. Their demand has to come
// after their delivery, and after the rise. They sell last, so from any day on, there also has to
// be demand for all the stock that's yet to come in.
pub spec fn have_sold_by(
  day: Date,
  pallets: Int,
  offer: Offer,
  ahead: [Batch],
  demand: Demand,
  today: Date,
) -> Bool {
  opaque
  (extra, last) = (pallets * offer.units_per_pallet, days_between(today, day))
  demand_covers(demand, ahead.sum(batch => batch.units) + extra, 1, last)
    and demand_covers(demand, extra, days_between(today, offer.arrives_on), last)
    and demand_covers(demand, extra, days_between(today, offer.rises_on), last)
    and every first: Int {
      waiting = units_waiting(ahead, today, first)
      if waiting > 0 { demand_covers(demand, waiting + extra, first, last) }
    }
}

// Whether a pallet that's emptied on `day` is still fresh, and has saved more than it cost to hold.
pub spec fn pays_if_sold_on(day: Date, offer: Offer) -> Bool {
  (offer.expires_on is not some(expiry) or days_between(day, expiry) > 0)
    and offer.unit_saving() * offer.units_per_pallet
      > offer.storage_rate * days_between(offer.arrives_on, day)
}

// Time is counted in ticks of demand, so it stands still on a day when nothing would sell.
fn ticks_to_sell(units: Size, demand: Demand) -> i128 { i128(units) * demand.ticks_per_unit() }

// Returns the tick at which the last of `ahead` has sold. Today's sales may have been recorded
// already, so selling starts tomorrow. Demand on a day with no stock isn't made up later.
fn cleared_at(ahead: [Batch], demand: Demand, today: Date) -> i128 {
  spec per_unit = demand.ticks_per_unit()
  claim result >= ahead.sum(batch => batch.units) * per_unit
  claim every first: Int {
    waiting = units_waiting(ahead, today, first)
    if waiting > 0 { result >= demand.through(first - 1) + waiting * per_unit }
  }

  // It's no later than one of those bounds makes it.
  claim result == ahead.sum(batch => batch.units) * per_unit or any first: Int {
    waiting = units_waiting(ahead, today, first)
    waiting > 0 and result == demand.through(first - 1) + waiting * per_unit
  }

  var tick: i128 = 0
  spec var restarted_on: Int? = none  // The latest day on which sales had to wait for stock.
  in_order = ahead.sorted_by(batch => batch.sells_from.day_number())
  for at, batch in in_order {
    invariant tick >= in_order[..at].sum(each => each.units) * per_unit
    invariant every first: Int {
      waiting = units_waiting(in_order[..at], today, first)
      waiting >= 0 and if waiting > 0 { tick >= demand.through(first - 1) + waiting * per_unit }
    }

    invariant if restarted_on is some(first) {
      waiting = units_waiting(in_order[..at], today, first)
      waiting > 0
        and tick <= demand.through(first - 1) + waiting * per_unit
        and every later in in_order[at..] { days_between(today, later.sells_from) >= first }
    } else {
      tick == in_order[..at].sum(each => each.units) * per_unit
    }

    if batch.units == 0 { continue }
    ready_in = days_between(today, batch.sells_from)
    ready_at = demand.ticks_through(ready_in - 1)
    spec restarted_on = if tick < ready_at { some(ready_in) } else { restarted_on }
    tick = max(tick, ready_at) + ticks_to_sell(batch.units, demand)
  }

  tick
}

// Returns the tick at which the extra pallets start to sell. That's after all of `ahead`, and not
// before the rise, since ordinary buying gets the old price until then.
fn extra_sales_start(offer: Offer, ahead: [Batch], demand: Demand, today: Date) -> i128 {
  claim result >= ahead.sum(batch => batch.units) * demand.ticks_per_unit()
  claim result >= demand.through(days_between(today, offer.arrives_on) - 1)
  claim result >= demand.through(days_between(today, offer.rises_on) - 1)
  claim every day: Date {
    every pallets: Int {
      have_sold_by(day, pallets, offer, ahead, demand, today)
        == (result + pallets * offer.units_per_pallet * demand.ticks_per_unit()
          <= demand.through(days_between(today, day)))
    }
  }

  first_day = max(days_between(today, offer.arrives_on), days_between(today, offer.rises_on))
  max(cleared_at(ahead, demand, today), demand.ticks_through(first_day - 1))
}

// Returns the day of the sale that ends at `tick`, or none if that day never comes.
fn day_of(tick: i128, demand: Demand, today: Date) -> Date? {
  require tick >= 1
  claim if result is some(found) {
    every day: Date {
      (tick <= demand.through(days_between(today, day))) == (days_between(found, day) >= 0)
    }
  }

  claim if result is some(day) {
    demand.through(days_between(today, day) - 1) < tick <= demand.through(days_between(today, day))
  }

  claim if result is none {
    every day: Date { demand.through(days_between(today, day)) < tick }
  }

  today.plus_days(try demand.day_reaching(tick))
}

pub fn appraise(offer: Offer, ahead: [Batch], demand: Demand, today: Date) -> Appraisal {
  claim result.pallets.size <= offer.pallets

  // Nobody is told to buy ahead what another supplier will sell them for as little, or promised
  // more than they'd save over buying it there.
  claim every pallet in result.pallets {
    if offer.other_price is some(other) {
      offer.old_price < other
        and pallet.saving_cents <= (other - offer.old_price) * offer.units_per_pallet
    }
  }

  claim (result.limited_by is :cheaper_supplier) == (offer.unit_saving() <= 0)

  // Each saves more than it costs to hold from its delivery until its last unit goes.
  claim every pallet in result.pallets {
    pallet.saving_cents == offer.unit_saving() * offer.units_per_pallet
      and pallet.holding_cents
        == offer.storage_rate * days_between(offer.arrives_on, pallet.sold_out_on)
      and pallet.saving_cents > pallet.holding_cents
  }

  claim every pallet in result.pallets {
    if offer.expires_on is some(expiry) { days_between(pallet.sold_out_on, expiry) > 0 }
  }

  // Nobody is left with stock: a pallet's date is the first by which there's been demand for all
  // that's held or ordered, for the pallets before it, and for the pallet itself.
  claim every at, pallet in result.pallets {
    have_sold_by(pallet.sold_out_on, at + 1, offer, ahead, demand, today)
  }

  claim every at, pallet in result.pallets {
    every day: Date {
      if have_sold_by(day, at + 1, offer, ahead, demand, today) {
        days_between(pallet.sold_out_on, day) >= 0
      }
    }
  }

  // No saving is passed up: if there's one more on offer, it can't be sold while it still pays.
  claim if result.pallets.size < offer.pallets {
    every day: Date {
      not (have_sold_by(day, result.pallets.size + 1, offer, ahead, demand, today)
        and pays_if_sold_on(day, offer))
    }
  }

  claim every pallet in result.pallets {
    pallet.days_held == days_between(offer.arrives_on, pallet.sold_out_on)
  }

  // Each sits at least as long as the one before, which the search for the best plan relies on.
  claim every at in 1..result.pallets.size {
    result.pallets[at].days_held >= result.pallets[at - 1].days_held
  }

  if offer.later_price() <= offer.old_price {
    return Appraisal { pallets: [], limited_by: :cheaper_supplier }
  }

  start = extra_sales_start(offer, ahead, demand, today)
  var pallets = List<Pallet>()
  for count in 1..offer.pallets + 1 {
    invariant pallets.size == count - 1
    invariant every at, pallet in pallets {
      demand.through(days_between(today, pallet.sold_out_on) - 1)
        < start + (at + 1) * offer.units_per_pallet * demand.ticks_per_unit()
        <= demand.through(days_between(today, pallet.sold_out_on))
    }

    tick = start + ticks_to_sell(count * offer.units_per_pallet, demand)
    sold_out_on = day_of(tick, demand, today)
      else return Appraisal { pallets, limited_by: :would_not_sell }

    if offer.expires_on is some(expiry) and days_between(sold_out_on, expiry) <= 0 {
      return Appraisal { pallets, limited_by: :would_expire }
    }

    days_held = days_between(offer.arrives_on, sold_out_on)
    holding_cents = offer.storage_rate * days_held
    pallet = Pallet { sold_out_on, days_held, saving_cents: offer.pallet_saving(), holding_cents }
    if pallet.gain() <= 0 { return Appraisal { pallets, limited_by: :holding_cost } }
    pallets.push(pallet)
  }

  Appraisal { pallets, limited_by: :no_more_offered }
}

// The rule from before there were forecasts, when demand always kept to the pace.
spec fn have_sold_at_pace_by(
  day: Date,
  pallets: Int,
  offer: Offer,
  ahead: [Batch],
  pace: Pace,
  today: Date,
) -> Bool {
  (extra, last) = (pallets * offer.units_per_pallet, days_between(today, day))
  pace_covers(pace, ahead.sum(batch => batch.units) + extra, 1, last)
    and pace_covers(pace, extra, days_between(today, offer.arrives_on), last)
    and pace_covers(pace, extra, days_between(today, offer.rises_on), last)
    and every first: Int {
      waiting = units_waiting(ahead, today, first)
      if waiting > 0 { pace_covers(pace, waiting + extra, first, last) }
    }
}

spec fn pace_covers(pace: Pace, units: Int, first: Int, last: Int) -> Bool {
  units * pace.days <= (last - first + 1) * pace.units
}

// With no forecast, each pallet sells by the day that the pace alone gives. Those days settle which
// pallets are worth buying.
pub proof fn no_forecast_changes_nothing(
  day: Date,
  pallets: Int,
  offer: Offer,
  ahead: [Batch],
  demand: Demand,
  today: Date,
) {
  require pallets >= 1, demand.is_steady()
  claim have_sold_by(day, pallets, offer, ahead, demand, today)
    == have_sold_at_pace_by(day, pallets, offer, ahead, demand.pace, today)
}
