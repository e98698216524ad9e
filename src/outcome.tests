import ./appraiser { Offer }
import ./days { date_of }
import ./demand { Demand, Pace }
import ./lots

const terms = Terms {
  price_paid: 200,
  announced_price: 220,
  units_per_pallet: 100,
  storage_rate: 50,
}

// Two pallets that come on day 5. The price rises on day 10, and they expire on day 30.
fn delivered() -> Lot {
  var lot = Lot.ordered(200, date_of(0), date_of(5), date_of(10), date_of(30))
  lot.receive(200, date_of(5), 100)
  lot
}

test "a unit that sells before the rise saves nothing" {
  var lot = delivered()
  lot.remove(:sale, 100, date_of(9), 100)
  lot.remove(:sale, 100, date_of(10), 100)
  final = achieved(lot, terms, date_of(99))
  expect final == Achieved { saving_cents: 2_000, holding_cents: 450, net_cents: 1_550 }
  expect verdict(lot, terms, final) == :paid
}

test "stock is a loss from the day it expires, and isn't lost again when it's written off" {
  var lot = delivered()
  lot.remove(:sale, 150, date_of(10), 100)
  expect achieved(lot, terms, date_of(29)).loss_cents == 0

  expired = achieved(lot, terms, date_of(30))
  expect expired
    == Achieved { saving_cents: 3_000, holding_cents: 1_500, loss_cents: 10_000, net_cents: -8_500 }
  expect verdict(lot, terms, expired) == :still_open

  lot.remove(:write_off, 50, date_of(30), 100)
  expect achieved(lot, terms, date_of(99)) == expired
    and verdict(lot, terms, expired) == :did_not_pay
}

test "a purchase that never came is neither a gain nor a loss" {
  var lot = Lot.ordered(200, date_of(0), date_of(5), date_of(10), date_of(30))
  lot.cancel_awaited()
  expect achieved(lot, terms, date_of(99)) == Achieved {}
    and verdict(lot, terms, Achieved {}) == :canceled
}

test "a rise that was called off only holds up a verdict of paid or not" {
  called_off = Terms { ..terms, is_withdrawn: true }
  var (sold, undelivered) = (delivered(), Lot.ordered(200, date_of(0), date_of(5), date_of(10)))
  expect verdict(sold, called_off, Achieved {}) == :still_open

  sold.remove(each(lots.Exit.all), 200, date_of(10), 100)
  undelivered.cancel_awaited()
  expect verdict(sold, called_off, achieved(sold, called_off, date_of(10))) == :unconfirmed
  expect verdict(undelivered, called_off, Achieved {}) == :canceled
}

type Small = Int where 1 <= it <= 30

test "if sales keep their pace, a purchase achieves what was projected" (
  on_hand: Small,
  daily: Small,
  per_pallet: Small,
  arrival: Small,
) {
  offer = Offer {
    old_price: 100,
    new_price: 110,
    other_price: none,
    units_per_pallet: per_pallet,
    storage_rate: 1,
    arrives_on: date_of(arrival),
    rises_on: date_of(1),
    expires_on: none,
    pallets: 5,
  }

  ahead = [appraiser.Batch { sells_from: date_of(0), units: on_hand }]
  steady = Demand.steady(Pace { units: daily, days: 1 })
  pallets = appraiser.appraise(offer, ahead, steady, date_of(0)).pallets
  units = pallets.size * per_pallet
  var queue: List<Lot> = [
    Lot.arrived(on_hand, date_of(0)),
    Lot.ordered(units, date_of(0), offer.arrives_on, offer.rises_on),
  ]

  for day in 1..=200 {
    if day == arrival { queue[1].receive(units, date_of(day), per_pallet) }
    sold = min(daily, queue.sum(lot => Int(lot.on_hand)))
    lots.remove_in_turn(edit queue, :sale, sold, date_of(day), per_pallet)
  }

  bought = Terms {
    price_paid: 100,
    announced_price: 110,
    units_per_pallet: per_pallet,
    storage_rate: 1,
  }

  expect achieved(queue[1], bought, date_of(200)).net_cents == pallets.sum(pallet => pallet.gain())
}
