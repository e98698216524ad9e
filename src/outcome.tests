import ./demand { Demand, Pace }
import ./appraiser { Offer }
import ./lots

fn in_days(days: Int) -> Date {
  Date.of(2027, 3, 1)?.plus_days(days) else panic("that's a date")
}

const terms = Terms {
  price_paid: 200,
  announced_price: 220,
  units_per_pallet: 100,
  storage_rate: 50,
}

// Two pallets that come on day 5. The price rises on day 10, and they expire on day 30.
fn delivered() -> Lot {
  var lot = Lot.ordered(200, in_days(0), in_days(5), in_days(10), in_days(30))
  lot.receive(200, in_days(5), 100)
  lot
}

test "a unit that sells before the rise saves nothing" {
  var lot = delivered()
  lot.remove(:sale, 100, in_days(9), 100)
  lot.remove(:sale, 100, in_days(10), 100)
  final = achieved(lot, terms, in_days(99))
  expect final == Achieved { saving_cents: 2_000, holding_cents: 450, net_cents: 1_550 }
  expect verdict(lot, terms, final) == :paid
}

test "stock is a loss from the day it expires, and isn't lost again when it's written off" {
  var lot = delivered()
  lot.remove(:sale, 150, in_days(10), 100)
  expect achieved(lot, terms, in_days(29)).loss_cents == 0

  expired = achieved(lot, terms, in_days(30))
  expect expired
    == Achieved { saving_cents: 3_000, holding_cents: 1_500, loss_cents: 10_000, net_cents: -8_500 }
  expect verdict(lot, terms, expired) == :still_open

  lot.remove(:write_off, 50, in_days(30), 100)
  expect achieved(lot, terms, in_days(99)) == expired
    and verdict(lot, terms, expired) == :did_not_pay
}

test "a purchase that never came is neither a gain nor a loss" {
  var lot = Lot.ordered(200, in_days(0), in_days(5), in_days(10), in_days(30))
  lot.cancel_awaited()
  expect achieved(lot, terms, in_days(99)) == Achieved {}
    and verdict(lot, terms, Achieved {}) == :canceled
}

test "a rise that was called off only holds up a verdict of paid or not" {
  called_off = Terms { ..terms, is_withdrawn: true }
  var (sold, undelivered) = (delivered(), Lot.ordered(200, in_days(0), in_days(5), in_days(10)))
  expect verdict(sold, called_off, Achieved {}) == :still_open

  sold.remove(each(lots.Exit.all), 200, in_days(10), 100)
  undelivered.cancel_awaited()
  expect verdict(sold, called_off, achieved(sold, called_off, in_days(10))) == :unconfirmed
  expect verdict(undelivered, called_off, Achieved {}) == :canceled
}

type Small = Int where 1 <= it <= 30

test "if sales keep their pace, a purchase achieves what was projected" (
  on_hand: Small,
  daily: Small,
  per_pallet: Small,
  arrival: Small,
) {
  offer = Offer {
    old_price: 100,
    new_price: 110,
    other_price: none,
    units_per_pallet: per_pallet,
    storage_rate: 1,
    arrives_on: in_days(arrival),
    rises_on: in_days(1),
    expires_on: none,
    pallets: 5,
  }

  ahead = [appraiser.Batch { sells_from: in_days(0), units: on_hand }]
  steady = Demand.steady(Pace { units: daily, days: 1 })
  pallets = appraiser.appraise(offer, ahead, steady, in_days(0)).pallets
  units = pallets.size * per_pallet
  var queue: List<Lot> = [
    Lot.arrived(on_hand, in_days(0)),
    Lot.ordered(units, in_days(0), offer.arrives_on, offer.rises_on),
  ]

  for day in 1..=200 {
    if day == arrival { queue[1].receive(units, in_days(day), per_pallet) }
    sold = min(daily, queue.sum(lot => Int(lot.on_hand)))
    lots.remove_in_turn(edit queue, :sale, sold, in_days(day), per_pallet)
  }

  bought = Terms {
    price_paid: 100,
    announced_price: 110,
    units_per_pallet: per_pallet,
    storage_rate: 1,
  }

  expect achieved(queue[1], bought, in_days(200)).net_cents == pallets.sum(pallet => pallet.gain())
}
