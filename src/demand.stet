// How much of a product is expected to sell on each day to come.
import json { Json }
import time { Date, days_between }
import ./amounts { Units }

// Both are whole weeks, so that no weekday counts more than another.
pub const history_days = 84
const least_history_days = 28

// A product sells this many units in this many days. It's kept as a fraction, so nothing is
// rounded.
pub data Pace is Json { units: Size, days: Int } where 1 <= days <= history_days

// `net_sales` is for the `history_days` before today. A new product's sales are spread over at
// least `least_history_days`, so that one good week can't fill the warehouse.
pub fn Pace.of_history(net_sales: Int, first_moved_on: Date, today: Date) -> Pace {
  days = days_between(first_moved_on, today).clamp(least_history_days, history_days)
  Pace { units: max(net_sales, 0), days }
}

// What a buyer expects to sell from `first_day` through `last_day`.
pub data Period { first_day: Date, last_day: Date, units_per_week: Units }
  where first_day <= last_day, "can't end before it starts"

pub Period is Json

pub type Periods = List<Period>
  where it.size <= 104, "can't be more than 104",
    every at in 1..it.size { it[at - 1].last_day < it[at].first_day },
    "must be in date order, and not overlap"

// The demand from tomorrow on. Days are counted from today, which is day 0. Demand is counted in
// ticks, which are parts of a unit so small that every day has a whole number of them.
pub type Demand {
  pub readonly pace: Pace,

  // The ticks so far at the end of each day, from today until the forecast's last. After that,
  // demand keeps to the pace.
  totals: List<i128>,
}
  claim @totals.size >= 1 and @totals[0] == 0
  claim every last in 0..@totals.size {
    every first in 0..last { @totals[first] <= @totals[last] }
  }

pub fn Demand.ticks_per_unit(self) -> Int { 7 * @pace.days }
fn Pace.ticks_per_day(self) -> Int { 7 * @units }

// The demand from tomorrow through `day`.
pub spec fn Demand.through(self, day: Int) -> Int {
  opaque
  known = @totals.size - 1
  if day <= 0 { return 0 }
  if day <= known { @totals[day] } else { @totals[known] + (day - known) * (7 * @pace.units) }
}

pub spec fn Demand.on(self, day: Int) -> Int { @through(day) - @through(day - 1) }

spec fn Period.includes(self, day: Int, today: Date) -> Bool {
  days_between(today, @first_day) <= day <= days_between(today, @last_day)
}

spec fn are_ticks_on(day: Int, ticks: Int, pace: Pace, periods: [Period], today: Date) -> Bool {
  (periods.any(period => period.includes(day, today)) or ticks == 7 * pace.units)
    and every period in periods {
      if period.includes(day, today) { ticks == period.units_per_week * pace.days }
    }
}

proof fn periods_are_apart(periods: Periods) {
  claim every later in 0..periods.size {
    every earlier in 0..later { periods[earlier].last_day < periods[later].first_day }
  }
}

pub fn Demand.of(pace: Pace, periods: Periods, today: Date) -> Demand {
  claim result.pace == pace
  claim if periods.is_empty() { result.is_steady() }

  // A day's demand is exactly a seventh of its period's week, or the pace if it's in no period.
  claim every day: Int {
    every period in periods {
      if day >= 1 and period.includes(day, today) {
        7 * result.on(day) == period.units_per_week * result.ticks_per_unit()
      }
    }
  }

  claim every day: Int {
    if day >= 1 and not periods.any(period => period.includes(day, today)) {
      pace.days * result.on(day) == pace.units * result.ticks_per_unit()
    }
  }

  proof periods_are_apart(periods)
  var totals: List<i128> = [0]
  for at, period in periods {
    invariant every done in periods[..at] { days_between(today, done.last_day) < totals.size }
    invariant totals.size == 1
      or (at > 0 and totals.size == days_between(today, periods[at - 1].last_day) + 1)
    invariant every day in 1..totals.size {
      are_ticks_on(day, totals[day] - totals[day - 1], pace, periods, today)
    }

    (first, last) = (days_between(today, period.first_day), days_between(today, period.last_day))
    for day in totals.size..last + 1 {
      invariant totals.size == day
      invariant every done in 1..totals.size {
        are_ticks_on(done, totals[done] - totals[done - 1], pace, periods, today)
      }

      ticks = if day < first { pace.ticks_per_day() } else { period.units_per_week * pace.days }
      totals.push(totals[day - 1] + ticks)
    }
  }

  Demand { pace, totals }
}

pub fn Demand.steady(pace: Pace) -> Demand { Demand { pace, totals: [0] } }

// Whether it's the pace alone, with no forecast for any day to come.
pub fn Demand.is_steady(self) -> Bool {
  claim result == (self == Demand.steady(@pace))

  @totals.size == 1
}

pub fn Demand.ticks_through(self, day: Int) -> i128 {
  claim result == @through(day)

  known = @totals.size - 1
  if day <= known { return @totals[max(day, 0)] }
  @totals[known] + i128(day - known) * @pace.ticks_per_day()
}

pub fn Demand.ticks_on(self, day: Int) -> Int {
  claim result == @on(day) and result >= 0

  Int(@ticks_through(day) - @ticks_through(day - 1))
}

// Returns the first day by the end of which there has been this much demand, if it ever comes.
pub fn Demand.day_reaching(self, ticks: i128) -> Int? {
  require ticks >= 1
  claim if result is some(day) { @through(day - 1) < ticks <= @through(day) }
  claim if result is none {
    every day: Int { @through(day) < ticks }
  }

  known = @totals.size - 1
  if ticks <= @totals[known] { return @totals.partition_point(total => total < ticks) }
  if @pace.units == 0 { return none }
  Int.of((ticks - @totals[known] - 1) / @pace.ticks_per_day() + 1 + known)
}

pub proof fn demand_only_adds_up(demand: Demand, first: Int, last: Int) {
  about demand.through(first), demand.through(last)
  claim if first <= last { 0 <= demand.through(first) <= demand.through(last) }
}
