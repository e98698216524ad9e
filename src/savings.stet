// Reports what the purchases achieved, beside what was projected for them and how they would end.
import error
import format
import json { Json }
import sql { Row }
import time { Date }
import server/db { Page, PageRequest, Tx }
import server/http
import server/owned
import server/verbs { Verbs }
import ./access { Reader }
import ./amounts { Price }
import ./approvals { Purchase }
import ./calendar
import ./lots { Lot }
import ./outcome { Achieved, Terms, Verdict }
import ./outlook { Outlook }
import ./purchase_endings { Endings }

pub fn add_routes(edit router: access.Router) {
  // Finding the purchases at risk may take the outlooks of them all.
  router.with(http.Options { cpu: 20s }, group => group.query("GET /purchases", list_purchases))

  router.query("GET /purchases/:lot_id", show_purchase)
  router.read("GET /savings", show_savings)
}

data Followed is Row {
  purchase: Purchase,
  product_id: Int,
  lot: Lot,
  new_price_cents: Price,
  actual_price_cents: Price?,
  is_withdrawn: Bool,
}

fn followed() -> sql.Rows<Followed> {
  """
    select purchase.*, lot.*, notice.new_price_cents, notice.actual_price_cents, notice.is_withdrawn
    from {access.purchases()}
      join {access.lots()} on lot.id = purchase.lot_id
      join {access.notices()} on notice.id = purchase.notice_id
    """
}

fn Followed.terms(self) -> Terms {
  Terms {
    price_paid: @purchase.unit_price_cents,
    announced_price: @new_price_cents,
    actual_price: @actual_price_cents,
    other_price: @purchase.other_price_cents,
    is_withdrawn: @is_withdrawn,
    units_per_pallet: @purchase.units_per_pallet,
    storage_rate: @purchase.storage_rate,
  }
}

data Report {
  purchase: format.Flat<Purchase>,
  product_id: Int,
  later_price_cents: Int,
  lot: Lot,
  achieved: Achieved,
  verdict: Verdict,
  outlook: Outlook?,
}

Report is Json { writes_null = true }

fn Followed.outlook(self, endings: Endings, today: Date) -> Outlook? {
  if not @lot.is_open() { return none }
  Outlook.of(@lot, endings[@purchase.lot_id], @terms(), today)
}

fn Followed.report(self, endings: Endings, today: Date) -> Report {
  terms = @terms()
  achieved = outcome.achieved(@lot, terms, today)
  Report {
    purchase: format.Flat(@purchase),
    product_id: @product_id,
    later_price_cents: terms.later_price(),
    lot: @lot,
    achieved,
    verdict: outcome.verdict(@lot, terms, achieved),
    outlook: @outlook(endings, today),
  }
}

// Adds the endings that these purchases need. One product's are all added together.
fn add_endings(edit tx: Tx, edit endings: Endings, purchases: [Followed], today: Date) {
  missing = purchases.filter(each => each.lot.is_open() and not endings.has(each.purchase.lot_id))
  purchase_endings.play_products(edit tx, edit endings, missing.map(each => each.product_id), today)
}

data Filter is http.Query { plan_id: Int? = none, product_id: Int? = none }

fn Filter.rows(self) -> sql.Rows<Followed> {
  var rows = followed()
  if @plan_id is some(id) { rows = rows.where("plan_id = {id}") }
  if @product_id is some(id) { rows = rows.where("product_id = {id}") }
  rows
}

// Returns the lots of the next purchases that are at risk. If there are enough, that's more than
// are wanted, so that the page can tell whether another follows it.
fn find_at_risk(
  edit tx: Tx,
  edit endings: Endings,
  rows: sql.Rows<Followed>,
  wanted: PageRequest,
  today: Date,
) -> List<Int> {
  open = rows.where("awaited + on_hand > 0")
  var at_risk = List<Int>(), after = copy wanted.after
  loop {
    batch = tx.page<Followed>(open, "lot_id", PageRequest { after, limit: 250 })
    add_endings(edit tx, edit endings, batch.items, today)
    for each in batch.items {
      if each.outlook(endings, today) is some(outlook) and outlook.is_at_risk {
        at_risk.push(each.purchase.lot_id)
      }
    }

    if at_risk.size > wanted.limit or batch.next is none { return at_risk }
    after = batch.next
  }
}

data RiskFilter is http.Query { only_at_risk: Bool = false }

fn list_purchases(
  _: Reader,
  edit tx: Tx,
  filter: Filter,
  risk: RiskFilter,
  paging: owned.Wanted<100>,
) -> Page<Report> {
  today = calendar.today()
  var rows = filter.rows(), endings = Endings()
  if risk.only_at_risk {
    at_risk = find_at_risk(edit tx, edit endings, rows, paging.page(), today)
    rows = rows.where("lot_id = any({at_risk})")
  }

  page = tx.page<Followed>(rows, "lot_id", paging.page())
  add_endings(edit tx, edit endings, page.items, today)
  Page { items: page.items.map(each => each.report(endings, today)), next: page.next }
}

fn show_purchase(_: Reader, edit tx: Tx, lot_id: Int) -> Report {
  today = calendar.today()
  var endings = Endings()
  found = error.found(tx.one<Followed>("select * from {followed()} where lot_id = {lot_id}"))
  add_endings(edit tx, edit endings, [found], today)
  found.report(endings, today)
}

data Totals is Json {
  purchases: Int = 0,
  projected_net_cents: Int = 0,
  achieved: Achieved = Achieved {},
}

fn Totals.add(edit self, purchase: Purchase, achieved: Achieved) {
  @purchases += 1
  @projected_net_cents += purchase.projected_saving_cents - purchase.projected_holding_cents
  @achieved.add(achieved)
}

// Open purchases are kept apart, since they've paid for storage that they have yet to earn back.
data Savings is Json { finished: Totals, still_open: Totals }

fn show_savings(_: Reader, filter: Filter) -> Savings {
  claim never uses access.forecasts

  today = calendar.today()
  var savings = Savings { finished: Totals {}, still_open: Totals {} }
  db.each_batch<Followed>("select * from {filter.rows()}", batch => {
    for each in batch {
      terms = each.terms()
      achieved = outcome.achieved(each.lot, terms, today)
      match outcome.verdict(each.lot, terms, achieved) {
        :paid | :did_not_pay => savings.finished.add(each.purchase, achieved)
        :still_open | :unconfirmed => savings.still_open.add(each.purchase, achieved)
        :canceled => {}
      }
    }
  })

  savings
}
