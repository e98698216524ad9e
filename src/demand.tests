import ./days { date_of }

test "the pace is spread over four to twelve weeks" {
  expect Pace.of_history(70, date_of(-7), date_of(0)) == Pace { units: 70, days: 28 }
  expect Pace.of_history(70, date_of(-40), date_of(0)) == Pace { units: 70, days: 40 }
  expect Pace.of_history(-5, date_of(-400), date_of(0)) == Pace { units: 0, days: 84 }
}

fn period(first: Int, last: Int, units_per_week: Units) -> Period {
  Period { first_day: date_of(first), last_day: date_of(last), units_per_week }
}

test "a period counts from tomorrow, and the pace fills the gaps" {
  periods: Periods = [period(-9, -5, 999), period(-4, 2, 10), period(4, 5, 0)]
  demand = Demand.of(Pace { units: 3, days: 1 }, periods, date_of(0))
  expect demand.ticks_per_unit() == 7
  expect List.filled_by(9, at => demand.ticks_through(at - 1)) == [0, 0, 10, 20, 41, 41, 41, 62, 83]
  for (ticks, day) in [(1, 1), (10, 1), (11, 2), (41, 3), (42, 6), (62, 6), (63, 7)] {
    expect demand.day_reaching(ticks) == day
  }
}

test "with no sales behind it, demand ends with the forecast" {
  demand = Demand.of(Pace { units: 0, days: 1 }, [period(3, 4, 7), period(5, 9, 0)], date_of(0))
  expect demand.day_reaching(14) == 4 and demand.day_reaching(15) is none
}
