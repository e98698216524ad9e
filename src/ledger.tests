// A slow, plain account of a wholesaler's stock and purchases, written from the rules in NOTES.md
// and README.md. Units leave one at a time, and storage is added up night by night. Day 0 is the
// first day of a scene.
import ./appraiser { Batch, Offer, Pallet }
import ./days { date_of }
import ./demand { Demand, Pace, Period }

pub type Kind = receipt | customer_return | sale | write_off

// Each of the forecast's periods is its first day, its last day and its units a week.
pub data Product {
  id: Int,
  per_pallet: Int,
  storage_rate: Int,
  forecast: List<(Int, Int, Int)> = [],
}

// `product` and `lot` are positions in the ledger's lists, here and below.
pub data Movement { product: Size, kind: Kind, units: Int, day: Int, lot: Size? = none }

// A movement on the record. `new_lot` is the lot that it created, if any, and `lots_at_undo` is how
// many lots there were when it was undone.
pub data Entry {
  movement: Movement,
  new_lot: Size?,
  undone_on: Int? = none,
  lots_at_undo: Size = 0,
}

pub data Notice {
  id: Int,
  product: Size,
  supplier: Text,
  old_price: Int,
  new_price: Int,
  arrives_on: Int,
  rises_on: Int,
  expires_on: Int?,
  max_pallets: Int,
  is_withdrawn: Bool = false,
  actual_price: Int? = none,
}

// What's known of a lot that was bought ahead.
pub data Deal { notice: Notice, other_prices: List<Int>, storage_rate: Int }

// Each list has the day on which each unit came or went.
pub data Lot {
  product: Size,
  placed_on: Int,
  due_on: Int,
  units: Int,
  deal: Deal? = none,
  canceled: Int = 0,
  received: List<Int> = [],
  sold: List<Int> = [],
  written_off: List<Int> = [],
  is_listed: Bool = true,
}

pub fn Lot.awaited(self) -> Int {
  if @is_listed { @units - @canceled - @received.size } else { 0 }
}

pub fn Lot.on_hand(self) -> Int { @received.size - @sold.size - @written_off.size }
pub fn Lot.is_open(self) -> Bool { @awaited() + @on_hand() > 0 }

fn Lot.has_expired(self, day: Int) -> Bool {
  @deal is some(deal) and deal.notice.expires_on is some(expiry) and expiry <= day
}

fn Lot.waits_for_rise(self, day: Int) -> Bool { @deal is some(deal) and day < deal.notice.rises_on }
pub fn Lot.sold_early(self) -> Int { @sold.count(day => @waits_for_rise(day)) }
pub fn Lot.sold_expired(self) -> Int { @sold.count(day => @has_expired(day)) }

fn Lot.pallet_nights(self, per_pallet: Int, today: Int) -> Int {
  var nights = 0
  for night in @placed_on..today {
    gone = @sold.count(day => day <= night) + @written_off.count(day => day <= night)
    nights += (@received.count(day => day <= night) - gone).ceil_div(per_pallet)
  }

  nights
}

pub data Line { notice: Size, pallets: Int }
pub data Plan { id: Int, lines: List<Line>, is_approved: Bool = false }

pub data Ledger {
  today: Int = 0,
  products: List<Product> = [],
  entries: List<Entry> = [],
  notices: List<Notice> = [],
  lots: List<Lot> = [],
  plans: List<Plan> = [],
  budget: Int = 0,
  spaces: Int = 0,
}

// ## Stock

// The product's movements that aren't undone.
fn Ledger.movements(self, product: Size) -> List<Movement> {
  @entries
    .filter(entry => entry.movement.product == product and entry.undone_on is none)
    .map(entry => entry.movement)
}

// The lot that the next unit leaves from, if any of the product is on hand.
fn Ledger.front_of_queue(self, movement: Movement) -> Size? {
  day = movement.day
  var stocked = List<Size>()
  for at, lot in @lots {
    if lot.product == movement.product and lot.on_hand() > 0 { stocked.push(at) }
  }

  stocked.sort_by(at => @lots[at].placed_on)
  expired = stocked.filter(at => @lots[at].has_expired(day))
  fresh = stocked.filter(at => not @lots[at].has_expired(day))
  waiting = fresh.filter(at => @lots[at].waits_for_rise(day))
  ready = fresh.filter(at => not @lots[at].waits_for_rise(day))
  queue = if movement.kind is :sale { ready + waiting + expired } else { expired + ready + waiting }
  queue.first()
}

// Returns the code that the movement is refused with, if it is.
pub fn Ledger.refusal_of(self, movement: Movement) -> Text? {
  if @movements(movement.product).any(each => each.day > movement.day) { return "out_of_order" }

  is_leaving = movement.kind is :sale | :write_off
  at = movement.lot else {
    on_hand = @lots.filter(lot => lot.product == movement.product).sum(lot => lot.on_hand())
    return if is_leaving and movement.units > on_hand { "not_enough_stock" } else { none }
  }

  lot = @lots[at]
  if not lot.is_open() { return "no_such_lot" }
  if is_leaving {
    return if movement.units > lot.on_hand() { "not_enough_stock" } else { none }
  }

  if movement.units > lot.awaited() or movement.day < lot.placed_on { "not_awaited" } else { none }
}

// Whether an order or a purchase of the undone lot's product was made after the undo, on the lot's
// own day.
fn Ledger.is_ordered_since_undo(self, undone: Size) -> Bool {
  entry = @entries.last_where(each => each.new_lot == undone) else panic("a movement created it")
  for at in entry.lots_at_undo..@lots.size {
    is_order = not @entries.any(each => each.new_lot == at)
    is_alike =
      @lots[at].product == entry.movement.product and @lots[at].placed_on == entry.movement.day
    if is_order and is_alike { return true }
  }

  false
}

// Goods that come in again after an undo get their lot back, if nothing was ordered meanwhile.
fn Ledger.lot_for_new_stock(edit self, movement: Movement) -> Size {
  Movement { product, units, day, .. } = movement
  new = Lot { product, placed_on: day, due_on: day, units }
  for at, lot in @lots {
    if lot == Lot { ..new, is_listed: false } and not @is_ordered_since_undo(at) { return at }
  }

  @lots.push(new)
  @lots.size - 1
}

pub fn Ledger.record(edit self, movement: Movement) {
  is_new_stock = movement.kind is :receipt | :customer_return and movement.lot is none
  new_lot = if is_new_stock { some(@lot_for_new_stock(movement)) } else { none }
  entry = Entry { movement, new_lot }
  @entries.push(entry)
  @post(entry)
}

fn Ledger.post(edit self, entry: Entry) {
  movement = entry.movement
  Movement { kind, units, day, lot, .. } = movement
  if kind is :receipt | :customer_return {
    edit filled = @lots[lot else entry.new_lot else panic("goods come into a lot")]
    filled.is_listed = true
    filled.received.grow_by(units, day)
    return
  }

  for _ in 0..units {
    at = lot else @front_of_queue(movement) else panic("the movement wasn't refused")
    if kind is :sale { @lots[at].sold.push(day) } else { @lots[at].written_off.push(day) }
  }
}

// ## Undoing

pub fn Ledger.latest_entry(self, product: Size) -> Size? {
  @entries.find_last_where(entry => entry.movement.product == product and entry.undone_on is none)
}

// Returns the code that undoing the entry is refused with, if it is.
pub fn Ledger.refusal_of_undo(self, at: Size) -> Text? {
  entry = @entries[at]
  if entry.undone_on is not none { return "already_undone" }
  if @latest_entry(entry.movement.product) != at { return "not_latest" }

  var after = copy self
  after.undo(at)
  if after.spaces_in_use() > @spaces { "no_space" } else { none }
}

// Writes the books again from the start, as if the entry had never been made. Orders, purchases and
// cancellations stand.
pub fn Ledger.undo(edit self, at: Size) {
  @entries[at].undone_on = @today
  @entries[at].lots_at_undo = @lots.size
  if @entries[at].new_lot is some(lot) { @lots[lot].is_listed = false }
  for edit lot in @lots { lot = Lot { ..lot, received: [], sold: [], written_off: [] } }
  for entry in @entries.filter(each => each.undone_on is none) { @post(entry) }
}

// ## Buying

pub fn Ledger.is_open(self, notice: Notice) -> Bool {
  not notice.is_withdrawn and @today < notice.rises_on
}

pub fn Ledger.pace(self, product: Size) -> Pace {
  own = @movements(product)
  recent = own.filter(movement => @today - 84 <= movement.day < @today)
  sold = recent.filter(movement => movement.kind is :sale).sum(movement => movement.units)
  returned = recent.filter(movement => movement.kind is :customer_return).sum(each => each.units)
  Pace {
    units: max(sold - returned, 0),
    days: (@today - (own.first()?.day else @today)).clamp(28, 84),
  }
}

fn Ledger.stock(self, product: Size) -> List<Batch> {
  var batches = List<Batch>()
  for lot in @lots.filter(each => each.product == product) {
    ready_on = if lot.deal is some(deal) { deal.notice.rises_on } else { @today }
    batches.push(Batch { sells_from: date_of(ready_on), units: lot.on_hand() })
    batches.push(Batch { sells_from: date_of(max(ready_on, lot.due_on)), units: lot.awaited() })
  }

  batches
}

fn Ledger.going_price(self, product: Size, supplier: Str) -> Int? {
  known = @notices.filter(notice => {
    notice.product == product
      and notice.supplier == supplier
      and (not notice.is_withdrawn or notice.actual_price is not none)
      and @today - notice.rises_on <= 84
  })

  near = known.filter(notice => notice.rises_on - @today <= 84)
  going = near.max_by(notice => (notice.rises_on, notice.id))
    else try known.min_by(notice => (notice.rises_on, -notice.id))

  going.actual_price else going.new_price
}

// The going price of each of the product's other suppliers.
fn Ledger.other_prices(self, own: Notice) -> List<Int> {
  others =
    Set.of(@notices.map(notice => notice.supplier)).keys().filter(each => each != own.supplier)
  others.filter_map(supplier => @going_price(own.product, supplier))
}

fn lowest(own: Int, others: [Int]) -> Int { min(own, others.min() else own) }

pub fn Ledger.later_price(self, notice: Notice) -> Int {
  lowest(notice.new_price, @other_prices(notice))
}

// The appraisal is proved, so this only has to find what it should be given.
pub fn Ledger.worthwhile(self, notice: Notice) -> List<Pallet> {
  product = @products[notice.product]
  bought = @lots
    .filter(lot => lot.deal is some(deal) and deal.notice.id == notice.id)
    .sum(lot => (lot.units - lot.canceled).ceil_div(product.per_pallet))

  offer = Offer {
    old_price: notice.old_price,
    new_price: @later_price(notice),
    other_price: none,
    units_per_pallet: product.per_pallet,
    storage_rate: product.storage_rate,
    arrives_on: date_of(max(notice.arrives_on, @today)),
    rises_on: date_of(notice.rises_on),
    expires_on: notice.expires_on.map(day => date_of(day)),
    pallets: notice.max_pallets - bought,
  }

  periods = product.forecast.map(((first, last, units_per_week)) => {
    Period { first_day: date_of(first), last_day: date_of(last), units_per_week }
  })

  expected = Demand.of(@pace(notice.product), periods, date_of(@today))
  appraiser.appraise(offer, @stock(notice.product), expected, date_of(@today)).pallets
}

pub fn Ledger.worthwhile_without_forecast(self, notice: Notice) -> Int {
  var cleared = copy self
  cleared.products[notice.product].forecast = []
  cleared.worthwhile(notice).size
}

pub fn Ledger.spent(self) -> Int {
  @lots.sum(lot => (lot.units - lot.canceled) * (lot.deal?.notice.old_price else 0))
}

pub fn Ledger.spaces_in_use(self) -> Int {
  @lots
    .filter(lot => lot.deal is not none)
    .sum(lot => (lot.awaited() + lot.on_hand()).ceil_div(@products[lot.product].per_pallet))
}

// Returns the code that the plan's approval is refused with, if it is.
pub fn Ledger.refusal_of_plan(self, plan: Plan) -> Text? {
  if plan.is_approved { return "already_approved" }
  if plan.lines.any(line => not @is_open(@notices[line.notice])) { return "notice_closed" }
  if plan.lines.any(line => line.pallets > @worthwhile(@notices[line.notice]).size) {
    return "not_worthwhile"
  }

  var after = copy self
  after.buy(plan)
  if after.spent() > @budget { return "over_budget" }
  if after.spaces_in_use() > @spaces { "no_space" } else { none }
}

pub fn Ledger.buy(edit self, plan: Plan) {
  for line in plan.lines {
    notice = copy @notices[line.notice]
    product = @products[notice.product]
    @lots.push(Lot {
      product: notice.product,
      placed_on: @today,
      due_on: max(notice.arrives_on, @today),
      units: line.pallets * product.per_pallet,
      deal: Deal {
        notice,
        other_prices: @other_prices(notice),
        storage_rate: product.storage_rate,
      },
    })
  }
}

// ## Reports

pub data Report { later_price: Int, saving: Int, holding: Int, loss: Int, verdict: Text }

pub fn Ledger.report(self, lot: Lot, deal: Deal) -> Report {
  notice = @notices.first_where(each => each.id == deal.notice.id) else panic("notices are kept")
  is_called_off = notice.is_withdrawn and notice.actual_price is none
  var later_price = lowest(notice.actual_price else notice.new_price, deal.other_prices)
  if is_called_off { later_price = notice.old_price }

  saving_units = lot.sold.count(day => day >= notice.rises_on and not lot.has_expired(day))
  saving = (later_price - notice.old_price) * saving_units
  holding = deal.storage_rate * lot.pallet_nights(@products[lot.product].per_pallet, @today)

  var loss = notice.old_price * (lot.written_off.size + lot.sold_expired())
  if lot.has_expired(@today) { loss += notice.old_price * lot.on_hand() }

  verdict = if lot.is_open() {
    "still_open"
  } else if lot.received.is_empty() {
    "canceled"
  } else if is_called_off {
    "unconfirmed"
  } else if saving > holding + loss {
    "paid"
  } else {
    "did_not_pay"
  }

  Report { later_price, saving, holding, loss, verdict }
}

// ## Outlooks

pub data Outlook { unsold: Int, sold_out_on: Int?, net: Int }

// The day's demand, in parts of which a unit has `7 * pace.days`.
fn Product.parts_wanted(self, pace: Pace, day: Int) -> Int {
  for (first, last, units_per_week) in @forecast {
    if first <= day <= last { return units_per_week * pace.days }
  }

  7 * pace.units
}

// Returns the books as they'd be on day 730, if demand came true and nothing more were ordered.
pub fn Ledger.played_forward(self) -> Ledger {
  var books = copy self
  var parts_sold = List.filled(@lots.size, 0)
  for product in 0..@products.size {
    pace = @pace(product)
    own = List.filled_by(@lots.size, at => at).filter(at => @lots[at].product == product)
    queue = own.sorted_by(at => @lots[at].placed_on)
    for day in @today + 1..=@today + 730 {
      for at in queue {
        edit lot = books.lots[at]
        if lot.due_on <= day { lot.received.grow_by(lot.awaited(), day) }
        if lot.has_expired(day) { lot.written_off.grow_by(lot.on_hand(), day) }
      }

      var wanted = @products[product].parts_wanted(pace, day)
      for at in queue {
        edit lot = books.lots[at]
        while wanted > 0 and lot.on_hand() > 0 and not lot.waits_for_rise(day) {
          parts = min(wanted, 7 * pace.days - parts_sold[at])
          wanted -= parts
          parts_sold[at] += parts
          if parts_sold[at] == 7 * pace.days {
            lot.sold.push(day)
            parts_sold[at] = 0
          }
        }
      }
    }
  }

  books.today += 730
  books
}

pub fn Ledger.outlook(self, played: Ledger, at: Size) -> Outlook? {
  (now, then) = (@lots[at], played.lots[at])
  if not now.is_open() { return none }

  unsold = then.awaited() + then.on_hand() + then.written_off.size - now.written_off.size
  report = played.report(then, try now.deal)
  net = report.saving - report.holding - report.loss
  Outlook { unsold, sold_out_on: if unsold == 0 { then.sold.last() } else { none }, net }
}

pub fn Outlook.is_at_risk(self) -> Bool { @unsold > 0 or @net <= 0 }
