// Finds what each supplier is going to charge for a product, which is its *going price*.
import sql { Row }
import time { Date }
import server/db { Tx }
import ./access
import ./amounts { Price }

// A rise that was longer ago than this is out of date, and one that's further ahead is far off.
const going_price_days = 84

// What a notice says that its supplier charges after the rise. The cutoff is the last day that
// isn't far off, and `days_from_cutoff` is never negative.
data KnownPrice is Row {
  notice_id: Int,
  product_id: Int,
  supplier: Text,
  cents: Price,
  is_far_off: Bool,
  days_from_cutoff: Int,
}

// A notice says nothing if it's out of date, or if it's withdrawn and has no actual price.
fn known_prices(product_ids: [Int], today: Date) -> sql.Rows<KnownPrice> {
  cutoff = today.plus_days(going_price_days) else panic("today isn't near the end of the calendar")
  """
    select id as notice_id, product_id, supplier,
      coalesce(actual_price_cents, new_price_cents) as cents,
      rises_on > {cutoff} as is_far_off,
      abs(rises_on - {cutoff}::date) as days_from_cutoff
    from {access.notices()}
    where product_id = any({product_ids})
      and rises_on >= {today}::date - {going_price_days}::int
      and (not is_withdrawn or actual_price_cents is not null)
    """
}

pub data GoingPrice { product_id: Int, supplier: Text, cents: Price }
GoingPrice is Row

// Picks one of each supplier's known prices. A far-off rise only counts if there's no other. Then
// the nearest to the cutoff wins, which is the last rise up to it or else the first after it. Of
// those for one day, the newest notice wins.
fn going_prices(known: sql.Rows<KnownPrice>) -> sql.Rows<GoingPrice> {
  """
    select distinct on (product_id, supplier) product_id, supplier, cents from {known}
    order by product_id, supplier, is_far_off, days_from_cutoff, notice_id desc
    """
}

// Returns each product's two lowest going prices. They're from different suppliers, so whichever
// supplier is left out, the lowest of the rest is among them.
pub fn load_going_prices(
  edit tx: Tx,
  product_ids: [Int],
  today: Date,
) -> Map<Int, List<GoingPrice>> {
  rows = tx.all<GoingPrice>("""
    select product_id, supplier, cents from (
      select *, row_number() over (partition by product_id order by cents) as place
      from {going_prices(known_prices(product_ids, today))}) ranked
    where place <= 2
    """)

  rows.group_by(price => price.product_id)
}

pub fn lowest_of_others(prices: [GoingPrice], supplier: Str) -> Price? {
  claim every price in prices {
    price.supplier == supplier or (result is some(lowest) and lowest <= price.cents)
  }

  claim if result is some(lowest) {
    any price in prices { price.supplier != supplier and price.cents == lowest }
  }

  prices.filter(price => price.supplier != supplier).map(price => price.cents).min()
}
