import ./days { date_of }
import ./demand { Period }

const ten_a_day = Pace { units: 840, days: 84 }

// A pallet saves 2,000 cents, which pays for 40 days, and takes 10 days to sell.
fn peas() -> Offer {
  Offer {
    old_price: 200,
    new_price: 220,
    other_price: none,
    units_per_pallet: 100,
    storage_rate: 50,
    arrives_on: date_of(10),
    rises_on: date_of(10),
    expires_on: none,
    pallets: 1_000,
  }
}

fn held(units: Size, from_day: Int = 0) -> Batch { Batch { sells_from: date_of(from_day), units } }

fn days_held(offer: Offer, ahead: [Batch], pace: Pace = ten_a_day) -> (List<Int>, Limit) {
  appraisal = appraise(offer, ahead, Demand.steady(pace), date_of(0))
  (appraisal.pallets.map(pallet => pallet.days_held), appraisal.limited_by)
}

test "a pallet that only breaks even isn't bought" {
  expect days_held(peas(), [held(90)]) == ([9, 19, 29, 39], :holding_cost)
  expect days_held(peas(), [held(91)]) == ([10, 20, 30], :holding_cost)
}

test "a pallet that would sell out on the day it expires isn't bought" {
  expect days_held(Offer { ..peas(), expires_on: date_of(30) }, []) == ([9, 19], :would_expire)
  expect days_held(Offer { ..peas(), expires_on: date_of(29) }, []) == ([9], :would_expire)
}

test "an order that's still to come sells first, from the day it's due" {
  expect days_held(peas(), [held(100, 21), held(50)]) == ([30], :holding_cost)
  expect days_held(peas(), [held(150, -30)]) == ([15, 25, 35], :holding_cost)
}

test "an order with nothing left to come holds nothing up" {
  expect days_held(peas(), [held(0, 100)]) == days_held(peas(), [])
}

test "an early delivery is stored until the rise" {
  expect days_held(Offer { ..peas(), arrives_on: date_of(0), pallets: 2 }, [])
    == ([19, 29], :no_more_offered)
}

test "nothing is bought that doesn't sell, or not by the end of the calendar" {
  expect days_held(peas(), [], Pace { units: 0, days: 84 }) == ([], :would_not_sell)
  expect days_held(peas(), [held(1 << 56)], Pace { units: 1, days: 84 }) == ([], :would_not_sell)
}

type Small = Int where 1 <= it <= 12

// Sells stock a day at a time, in equal parts of a unit, and returns the day on which each of the
// offer's pallets is emptied.
fn sell_day_by_day(offer: Offer, ahead: [Batch], pace: Pace, periods: [Period]) -> List<Date> {
  parts = 7 * pace.days
  var left = ahead.map(batch => Batch { ..batch, units: batch.units * parts })
  var emptied = List<Date>(), extra_sold = 0, day = 0
  while emptied.size < offer.pallets {
    day += 1
    period = periods.first_where(each => each.first_day <= date_of(day) <= each.last_day)
    wanted = if period is some(found) { found.units_per_week * pace.days } else { 7 * pace.units }
    for _ in 0..wanted {
      if left.find_where(batch => batch.units > 0 and batch.sells_from <= date_of(day)) is some(i) {
        left[i].units -= 1
      } else if left.all(batch => batch.units == 0)
          and date_of(day) >= max(offer.arrives_on, offer.rises_on) {
        extra_sold += 1
        if extra_sold % (offer.units_per_pallet * parts) == 0 { emptied.push(date_of(day)) }
      }
    }
  }

  emptied.first_items(offer.pallets)
}

test "it picks exactly the pallets that pay when stock is sold a day at a time" (
  stock: [(Small, Small); 3],
  pace: (Small, Small),
  per_pallet: Small,
  rise: Small,
  days: (Small, Small, Small?),
  weeks: [(Small, Small, Small); 3],
) {
  offer = Offer {
    old_price: 100,
    new_price: 100 + 3 * rise,
    other_price: none,
    units_per_pallet: per_pallet,
    storage_rate: 2,
    arrives_on: date_of(2 * days.0),
    rises_on: date_of(2 * days.1),
    expires_on: days.2.map(day => date_of(20 + 4 * day)),
    pallets: 6,
  }

  ahead = stock.map(((units, day)) => held(units - 1, 3 * day - 6))
  selling = Pace { units: pace.0, days: (pace.1).ceil_div(3) }
  var periods = List<Period>(), free_from = -8
  for (gap, length, weekly) in weeks[..each(0, 3)] {
    (first, last) = (free_from + gap / 2, free_from + gap / 2 + length - 1)
    units_per_week = 5 * (weekly - 1)
    periods.push(Period { first_day: date_of(first), last_day: date_of(last), units_per_week })
    free_from = last + 1
  }

  paying = sell_day_by_day(offer, ahead, selling, periods).filter(day => {
    is_fresh = offer.expires_on is not some(expiry) or day < expiry
    is_fresh and 3 * rise * per_pallet > 2 * days_between(offer.arrives_on, day)
  })

  appraisal = appraise(offer, ahead, Demand.of(selling, periods, date_of(0)), date_of(0))
  expect appraisal.pallets.map(each => each.sold_out_on) == paying
}
