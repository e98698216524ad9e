import ./days { date_of }
import ./demand { Pace }

const terms = Terms { price_paid: 200, announced_price: 220, units_per_pallet: 10, storage_rate: 1 }

fn bought(units: Int, due_on: Int, rises_on: Int = 1, expires_on: Int? = none) -> Lot {
  Lot.ordered(units, date_of(0), date_of(due_on), date_of(rises_on), expires_on.map(date_of))
}

// Each lot's unsold units, the day that it sells out, and its net saving.
fn outlooks(queue: [Lot], units: Size, days: Int = 1) -> List<(Int, Int?, Int)> {
  endings = play(queue, Demand.steady(Pace { units, days }), 10, date_of(0))
  List.filled_by(queue.size, at => {
    outlook = Outlook.of(queue[at], endings[at].lot, terms, date_of(0))
    sold_out_on = outlook.sold_out_on.map(day => days_between(date_of(0), day))
    (outlook.units_unsold, sold_out_on, outlook.net_cents)
  })
}

test "an overdue lot comes tomorrow, and demand before a lot can sell is lost" {
  expect outlooks([bought(10, -5)], 5) == [(0, 2, 199)]
  expect outlooks([bought(10, 20)], 5) == [(0, 21, 199)]
  expect outlooks([bought(10, 1, rises_on: 20)], 5) == [(0, 21, 180)]
}

test "a later lot sells while an earlier one is awaited, and gives way when it comes" {
  expect outlooks([bought(10, 3), bought(20, 1)], 5) == [(0, 4, 199), (0, 6, 394)]
}

test "nothing sells on the day it expires, or if it comes expired" {
  expect outlooks([bought(10, 1, expires_on: 3)], 5) == [(0, 2, 199)]
  expect outlooks([bought(10, 1, expires_on: 2)], 5) == [(5, none, -901)]
  expect outlooks([bought(10, 9, expires_on: 2)], 5) == [(10, none, -2_000)]
}

test "a unit that's partly sold when it expires is unsold, and keeps the demand that it took" {
  expect outlooks([bought(1, 1, expires_on: 3), bought(1, 1)], 1, days: 3)
    == [(1, none, -202), (0, 5, 16)]
}

test "day 730 is the last, and what's fresh or awaited then isn't lost" {
  expect outlooks([bought(10, 730)], 10) == [(0, 730, 200)]
  expect outlooks([bought(10, 731, expires_on: 5)], 10) == [(10, none, 0)]
  expect outlooks([bought(10, 1, expires_on: 731)], 0) == [(10, none, -729)]
  expect outlooks([bought(10, 1, expires_on: 730)], 0) == [(10, none, -2_729)]
}

test "a purchase is at risk if it only breaks even, or leaves a unit" {
  for (lot, is_at_risk) in [
    (bought(10, 1, rises_on: 200), false),
    (bought(10, 1, rises_on: 201), true),
    (bought(11, 730), true),
  ] {
    ending = play([lot], Demand.steady(Pace { units: 10, days: 1 }), 10, date_of(0))[0].lot
    expect Outlook.of(lot, ending, terms, date_of(0)).is_at_risk == is_at_risk
  }
}

test "a lot that was moved by a server whose clock is ahead is played from that day" {
  expect outlooks([Lot.arrived(10, date_of(3))], 5) == [(0, 4, 199)]
}
