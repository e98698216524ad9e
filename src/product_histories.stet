// Loads each product's sales and forecast, for its appraisals and its purchases' outlooks.
import json
import sql { Row }
import time { Date }
import server/db { Tx }
import ./access
import ./amounts { StorageRate, UnitsPerPallet }
import ./demand { Demand, Pace, Periods, history_days }

// What a product's demand and storage are worked out from.
pub data History {
  product_id: Int,
  units_per_pallet: UnitsPerPallet,
  storage_rate: StorageRate,
  net_sales: Int,
  first_moved_on: Date?,
  periods: json.AsText<Periods>,
}

pub History is Row

pub fn History.demand(self, today: Date) -> Demand {
  Demand.of(Pace.of_history(@net_sales, @first_moved_on else today, today), @periods.value, today)
}

pub fn load(edit tx: Tx, product_ids: [Int], today: Date) -> Map<Int, History> {
  rows = tx.all<History>("""
    select product.id as product_id, units_per_pallet, storage_cents_per_pallet_day as storage_rate,
      coalesce((
        select sum(trading_day.net_sales) from {access.trading_days()}
        where trading_day.product_id = product.id
          and day >= {today}::date - {history_days}::int and day < {today}), 0)::bigint as net_sales,
      (select min(day) from {access.trading_days()} where trading_day.product_id = product.id)
        as first_moved_on,
      coalesce(forecast.periods, '[]') as periods
    from {access.products()} left join {access.forecasts()} on forecast.product_id = product.id
    where product.id = any({product_ids})
    """)

  Map.of(rows, history => (history.product_id, history))
}
