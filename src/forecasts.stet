// What buyers expect a product to sell, where they know better than its history does.
import error
import json { Json }
import sql { Row }
import time { Date }
import server/db { Tx }
import server/verbs { Verbs }
import ./access { Buyer, Reader }
import ./calendar
import ./demand { Periods }
import ./products

pub fn add_routes(edit router: access.Router) {
  router.change("PUT /products/:id/forecast", replace_forecast)
  router.query("GET /products/:id/forecast", show_forecast)
}

const max_days_ahead = 730

data Forecast { periods: Periods, set_by: Int?, set_on: Date? }
Forecast is Json { writes_null = true }

data NewForecast is Json { periods: Periods }

// Replaces the product's whole forecast.
fn replace_forecast(buyer: Buyer, edit tx: Tx, id: Int, new: NewForecast) -> Forecast {
  today = calendar.today()
  _ = products.find(edit tx, id)
  error.check(
    new.periods.all(period => time.days_between(today, period.last_day) <= max_days_ahead),
    "a period can't end more than {max_days_ahead} days from today",
  )

  tx.execute("""
    insert into {access.forecasts_for(buyer)} (product_id, periods, set_by, set_on)
    values ({id}, {json.AsText(new.periods)}, {buyer.id}, {today})
    on conflict (product_id) do update
      set periods = excluded.periods, set_by = excluded.set_by, set_on = excluded.set_on
    """)

  Forecast { periods: new.periods, set_by: buyer.id, set_on: today }
}

data Stored is Row { periods: json.AsText<Periods>, set_by: Int, set_on: Date }

fn show_forecast(_: Reader, edit tx: Tx, id: Int) -> Forecast {
  _ = products.find(edit tx, id)
  stored = tx.one<Stored>("select * from {access.forecasts()} where product_id = {id}")
    else return Forecast { periods: [], set_by: none, set_on: none }

  Forecast { periods: stored.periods.value, set_by: stored.set_by, set_on: stored.set_on }
}
