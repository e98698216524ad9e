// Tests count days from 2027-03-01, which is day 0 and the day on which a scene starts.
import time { Date }

pub fn date_of(day: Int) -> Date {
  Date.of(2027, 3, 1)?.plus_days(day) else panic("that's a date")
}

// For a date that's too far off to count to.
pub fn day_of(year: Int, month: Int, day: Int) -> Int {
  time.days_between(date_of(0), Date.of(year, month, day) else panic("that's a date"))
}
