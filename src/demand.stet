// How much of a product is expected to sell on each day to come.
import json { Json }
import time { Date }
import ./amounts { Units }

// What a buyer expects to sell from `first_day` through `last_day`.
pub data Period { first_day: Date, last_day: Date, units_per_week: Units }
  where first_day <= last_day, "can't end before it starts"

pub Period is Json

pub type Periods = List<Period>
  where it.size <= 104, "can't be more than 104",
    every at in 1..it.size { it[at - 1].last_day < it[at].first_day },
    "must be in date order, and not overlap"
