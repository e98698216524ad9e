// Takes the server and a plain ledger through the same drawn history, and compares them.
import json
import keys { KeyChecks }
import random { Rng }
import server/scenarios { Reply, day, move_clock }
import ./days { date_of }
import ./ledger { Kind, Ledger, Line, Lot, Movement, Notice, Plan, Product }
import ./scene { Rise, admin, with_server }

with scenarios
with Keys, KeyChecks = scene.fake_keys()

// The server numbers its lots and its movements from 1, in the order that they're added.
fn id_of(at: Size) -> Int { at + 1 }

fn code_of(reply: Reply) -> Text? {
  if reply.status() < 300 { none } else { reply.text_at("code") }
}

// ## Steps

fn add_product(edit books: Ledger, per_pallet: Int) {
  body = json.object()
    .put("sku", "by {per_pallet}")
    .put("name", "Peas")
    .put("units_per_pallet", per_pallet)
    .put("storage_cents_per_pallet_day", 2)

  id = admin().post("/products", body.finish()).int_at("id")
  books.products.push(Product { id, per_pallet, storage_rate: 2 })
}

fn change_storage_rate(edit books: Ledger, product: Size, rate: Int) {
  body = json.object().put("storage_cents_per_pallet_day", rate).finish()
  expect admin().patch("/products/{books.products[product].id}", body).status() == 200
  books.products[product].storage_rate = rate
}

// Draws up to three periods, which may have begun already, and may have no demand at all.
fn set_forecast(edit books: Ledger, product: Size, edit rng: Rng) {
  var periods = List<(Int, Int, Int)>(), free_from = books.today - 5
  for _ in 0..rng.below(4) {
    first = free_from + rng.below(6)
    last = first + rng.below(15)
    periods.push((first, last, if rng.below(4) == 0 { 0 } else { rng.below(30) }))
    free_from = last + 1
  }

  scene.set_forecast(books.products[product].id, periods)
  books.products[product].forecast = periods
}

fn move(edit books: Ledger, movement: Movement) {
  Movement { product, kind, units, day: when, lot } = movement
  sent = scene.movement(kind.name, units, when, lot.map(at => id_of(at)))
  refusal = books.refusal_of(movement)
  reply = scene.record(books.products[product].id, [sent])
  expect code_of(reply) == refusal
  if refusal is none {
    books.record(movement)
    compare_stock(books, product, reply)
  }
}

// Returns whether the entry was undone.
fn undo(edit books: Ledger, at: Size) -> Bool {
  (reply, refusal) = (scene.undo(id_of(at)), books.refusal_of_undo(at))
  expect code_of(reply) == refusal
  if refusal is not none { return false }

  books.undo(at)
  compare_stock(books, books.entries[at].movement.product, reply)
  true
}

// Undoes up to `count` of the product's movements, and returns them, oldest first.
fn work_backwards(edit books: Ledger, product: Size, count: Int) -> List<Movement> {
  var undone = List<Movement>()
  while undone.size < count and books.latest_entry(product) is some(at) and undo(edit books, at) {
    undone.insert(0, books.entries[at].movement)
  }

  undone
}

// This doesn't ask the ledger, since nothing that the server shows may change.
fn undo_and_enter_again(edit books: Ledger, product: Size, count: Int) {
  paths: List<Text> = ["/products/{books.products[product].id}/lots", "/purchases", "/savings"]
  before = paths.map(path => admin().get(path).body)
  for movement in work_backwards(edit books, product, count) { move(edit books, movement) }
  expect paths.map(path => admin().get(path).body) == before
}

fn order(edit books: Ledger, product: Size, units: Int, due_on: Int) {
  id = scene.add_order(books.products[product].id, units, due_on)
  expect id == id_of(books.lots.size)
  books.lots.push(Lot { product, placed_on: books.today, due_on, units })
}

fn cancel(edit books: Ledger, lot: Size) {
  expect admin().post("/lots/{id_of(lot)}/cancel", "").status()
    == if books.lots[lot].is_listed { 200 } else { 404 }
  books.lots[lot].canceled += books.lots[lot].awaited()
}

// The price rises within ten days after the next `delay`.
fn draw_notice(
  edit books: Ledger,
  product: Size,
  edit rng: Rng,
  delay: Int = 0,
  supplier: Text? = none,
) {
  old_price = 10 + rng.below(20)
  notice = Notice {
    id: books.notices.size + 1,
    product,
    supplier: supplier else ["Acme", "Bolt", "acme"][rng.below(3)],
    old_price,
    new_price: old_price + 1 + rng.below(30),
    arrives_on: books.today + rng.below(6),
    rises_on: books.today + delay + 1 + rng.below(10),
    expires_on: if rng.below(3) == 0 { none } else { books.today + 8 + rng.below(16) },
    max_pallets: 1 + rng.below(4),
  }

  expect scene.add_notice(Rise {
    product: books.products[product].id,
    supplier: notice.supplier,
    old_price: notice.old_price,
    new_price: notice.new_price,
    rises_on: notice.rises_on,
    arrives_on: notice.arrives_on,
    expires_on: notice.expires_on,
    max_pallets: notice.max_pallets,
  }) == notice.id

  books.notices.push(notice)
}

fn later_price_of(notice: Notice) -> Int {
  admin().get("/notices/{notice.id}/appraisal").int_at("later_price_cents")
}

// This doesn't ask the ledger. Word of a rise that's years off, and after all of the others, never
// makes buying ahead look better.
fn announce_a_distant_rise(edit books: Ledger, product: Size, edit rng: Rng) {
  open = books.notices.filter(notice => books.is_open(notice))
  before = open.map(later_price_of)
  draw_notice(edit books, product, edit rng, delay: 1_000 + 10 * books.notices.size)
  for at, notice in open { expect later_price_of(notice) <= before[at] }
}

fn withdraw(edit notice: Notice) {
  scene.withdraw(notice.id)
  notice.is_withdrawn = true
}

// A notice that's still open has to be withdrawn first.
fn set_actual_price(edit books: Ledger, at: Size, cents: Int) {
  if books.is_open(books.notices[at]) { withdraw(edit books.notices[at]) }
  scene.set_actual_price(books.notices[at].id, cents)
  books.notices[at].actual_price = cents
}

// This doesn't ask the ledger. All that's known of a new rival is that it charges `cents`, so no
// saving is measured against more than that.
fn call_off_a_rivals_rise(edit books: Ledger, product: Size, cents: Int, edit rng: Rng) {
  draw_notice(edit books, product, edit rng, supplier: "Rival {books.notices.size}")
  set_actual_price(edit books, books.notices.size - 1, cents)
  for notice in books.notices.filter(each => each.product == product and books.is_open(each)) {
    expect later_price_of(notice) <= cents
  }
}

fn set_limits(edit books: Ledger, budget: Int, spaces: Int) {
  is_enough = budget >= books.spent() and spaces >= books.spaces_in_use()
  refusal: Text? = if is_enough { none } else { "already_committed" }
  expect code_of(scene.set_limits(budget, spaces)) == refusal
  if is_enough {
    books.budget = budget
    books.spaces = spaces
  }
}

// Whatever the server recommends has to be something that could be approved straight away.
fn make_plan(edit books: Ledger) {
  reply = admin().post("/plans", "")
  open = books.notices.filter(notice => books.is_open(notice))
  expect reply.int_at("lines.size") == open.size

  var lines = List<Line>()
  for at, notice in open {
    (pallets, worthwhile) = (reply.int_at("lines.{at}.pallets"), books.worthwhile(notice))
    expect reply.int_at("lines.{at}.worthwhile_pallets") == worthwhile.size
    expect reply.int_at("lines.{at}.worthwhile_without_forecast")
      == books.worthwhile_without_forecast(notice)
    expect reply.int_at("lines.{at}.holding_cents")
      == worthwhile.first_items(pallets).sum(pallet => pallet.holding_cents)
    if pallets > 0 { lines.push(Line { notice: notice.id - 1, pallets }) }
  }

  plan = Plan { id: reply.int_at("id"), lines }
  expect books.refusal_of_plan(plan) is none
  books.plans.push(plan)
}

fn approve(edit books: Ledger, at: Size) {
  plan = copy books.plans[at]
  refusal = books.refusal_of_plan(plan)
  expect code_of(scene.approve(plan.id)) == refusal
  if refusal is none {
    books.buy(plan)
    books.plans[at].is_approved = true
  }
}

fn buy(edit books: Ledger) {
  make_plan(edit books)
  approve(edit books, books.plans.size - 1)
}

// New stock is undone and then entered again. An order, a purchase or a night comes before each.
fn order_around_an_undo(edit books: Ledger, product: Size, edit rng: Rng) {
  movement = Movement { product, kind: :receipt, units: 1 + rng.below(2), day: books.today }
  move(edit books, movement)
  for is_undone in [false, true] {
    match rng.below(5) {
      0..=1 => order(edit books, rng.below(2), 1 + rng.below(6), books.today)
      2..=3 => buy(edit books)
      else => let_days_pass(edit books, 1)
    }

    if is_undone { move(edit books, movement) } else { _ = work_backwards(edit books, product, 1) }
  }
}

fn let_days_pass(edit books: Ledger, days: Int) {
  move_clock(day * days)
  books.today += days
}

// Takes delivery of the rest of a lot, and sells it all a few days later, fresh or not.
fn sell_off(edit books: Ledger, lot: Size, edit rng: Rng) {
  (product, awaited) = (books.lots[lot].product, books.lots[lot].awaited())
  if awaited > 0 {
    move(edit books, Movement { product, kind: :receipt, units: awaited, day: books.today, lot })
  }

  let_days_pass(edit books, rng.below(8))
  units = books.lots[lot].on_hand()
  move(edit books, Movement { product, kind: :sale, units, day: books.today, lot })
}

// Draws a movement, which is sometimes dated a day or two ago, and sometimes too large.
fn draw_movement(books: Ledger, kind: Kind, lot: Size?, edit rng: Rng) -> Movement {
  product = if lot is some(at) { books.lots[at].product } else { rng.below(2) }
  when = books.today - if rng.below(4) == 0 { rng.below(3) } else { 0 }
  var units = 1 + rng.below(if kind is :sale { 9 } else { 4 })
  if kind is :receipt and lot is some(at) and rng.below(2) == 0 {
    units = max(books.lots[at].awaited(), 1)
  }

  Movement { product, kind, units, day: when, lot }
}

// Usually draws a lot that's wanted, and now and then any lot.
fn draw_lot(books: Ledger, edit rng: Rng, is_wanted: fn(Lot) -> Bool) -> Size {
  all: List<Size> = List.filled_by(books.lots.size, at => at)
  wanted = all.filter(at => is_wanted(books.lots[at]))
  if wanted.is_empty() or rng.below(10) == 0 { return rng.below(all.size) }
  wanted[rng.below(wanted.size)]
}

fn take_a_step(edit books: Ledger, edit rng: Rng) {
  product: Size = rng.below(2)
  awaited = draw_lot(books, edit rng, lot => lot.awaited() > 0)
  stocked = draw_lot(books, edit rng, lot => lot.on_hand() > 0)
  leaving = if rng.below(4) == 0 { some(stocked) } else { none }
  match rng.below(56) {
    0..=5 => let_days_pass(edit books, 1 + rng.below(5))
    6..=11 => move(edit books, draw_movement(books, :sale, leaving, edit rng))
    12..=13 => move(edit books, draw_movement(books, :write_off, leaving, edit rng))
    14..=18 => move(edit books, draw_movement(books, :receipt, awaited, edit rng))
    19 => move(edit books, draw_movement(books, :receipt, none, edit rng))
    20 => move(edit books, draw_movement(books, :customer_return, none, edit rng))
    21 => order(edit books, product, 1 + rng.below(6), books.today - 2 + rng.below(10))
    22..=23 => cancel(edit books, awaited)
    24..=27 => draw_notice(edit books, product, edit rng)
    28 => withdraw(edit books.notices[rng.below(books.notices.size)])
    29..=30 => set_actual_price(edit books, rng.below(books.notices.size), 1 + rng.below(50))
    31 => change_storage_rate(edit books, product, 1 + rng.below(4))
    32..=34 => {
      budget = max(books.spent() - 50 + rng.below(600), 0)
      set_limits(edit books, budget, max(books.spaces_in_use() - 1 + rng.below(7), 0))
    }
    35..=37 => make_plan(edit books)
    38..=40 => approve(edit books, max(books.plans.size - 1 - rng.below(2), 0))
    41..=44 => set_forecast(edit books, product, edit rng)
    45..=47 => _ = work_backwards(edit books, product, 1 + rng.below(2))
    48 => _ = undo(edit books, rng.below(books.entries.size))
    49..=51 => undo_and_enter_again(edit books, product, 1 + rng.below(4))
    52..=53 => order_around_an_undo(edit books, product, edit rng)
    else => buy(edit books)
  }
}

// ## Comparisons

fn compare_stock(books: Ledger, product: Size, reply: Reply) {
  own = books.lots.filter(lot => lot.product == product)
  expect reply.int_at("on_hand") == own.sum(lot => lot.on_hand())
  expect reply.int_at("awaited") == own.sum(lot => lot.awaited())
  expect reply.json_at("latest_movement_id") == json.encode(books.latest_entry(product).map(id_of))
}

fn compare_movements(books: Ledger) {
  for at, product in books.products {
    reply = admin().get("/products/{product.id}/movements")
    shown = List.filled_by(reply.int_at("items.size"), i => {
      (reply.int_at("items.{i}.units"), reply.json_at("items.{i}.undone_on"))
    })

    own = books.entries.filter(entry => entry.movement.product == at)
    expect shown == own.sorted_by(entry => entry.movement.day).map(entry => {
      (entry.movement.units, json.encode(entry.undone_on.map(when => date_of(when))))
    })
  }
}

fn compare_lots(books: Ledger) {
  for at, product in books.products {
    reply = admin().get("/products/{product.id}/lots")
    shown = List.filled_by(reply.int_at("items.size"), i => {
      ["awaited", "canceled", "on_hand", "sold", "sold_early", "sold_expired", "written_off"].map(
        field => reply.int_at("items.{i}.{field}")
      )
    })

    expect shown == books.lots.filter(lot => lot.product == at and lot.is_listed).map(lot => {
      counts: List<Int> = [
        lot.awaited(),
        lot.canceled,
        lot.on_hand(),
        lot.sold.size,
        lot.sold_early(),
        lot.sold_expired(),
        lot.written_off.size,
      ]
      counts
    })
  }
}

fn achieved_json(reports: [ledger.Report]) -> Text {
  json.object()
    .put("saving_cents", reports.sum(report => report.saving))
    .put("holding_cents", reports.sum(report => report.holding))
    .put("loss_cents", reports.sum(report => report.loss))
    .put("net_cents", reports.sum(report => report.saving - report.holding - report.loss))
    .finish()
}

fn compare_reports(books: Ledger) {
  reports = books.lots.filter_map(lot => lot.deal.map(deal => books.report(lot, deal)))
  listed = admin().get("/purchases")
  expect listed.int_at("items.size") == reports.size
  for at, report in reports {
    expect listed.json_at("items.{at}.achieved") == achieved_json([report])
    expect listed.int_at("items.{at}.later_price_cents") == report.later_price
    expect listed.text_at("items.{at}.verdict") == report.verdict
  }

  savings = admin().get("/savings")
  open = reports.filter(report => report.verdict is "still_open" | "unconfirmed")
  finished = reports.filter(report => report.verdict is "paid" | "did_not_pay")
  expect savings.json_at("still_open.achieved") == achieved_json(open)
  expect savings.json_at("finished.achieved") == achieved_json(finished)
  expect savings.int_at("finished.purchases") == finished.size
}

fn compare_outlooks(books: Ledger) {
  played = books.played_forward()
  bought = List.filled_by(books.lots.size, at => at).filter(at => books.lots[at].deal is not none)
  listed = admin().get("/purchases")
  for at, lot in bought {
    shown = listed.json_at("items.{at}.outlook")
    outlook = books.outlook(played, lot) else {
      expect shown == "null"
      continue
    }

    expect shown
      == scene.outlook_json(outlook.unsold, outlook.sold_out_on, outlook.net, outlook.is_at_risk())
  }

  warned = admin().get("/purchases?only_at_risk=true")
  expect scene.ints_in(warned, "items", "lot_id")
    == bought
      .filter(lot => books.outlook(played, lot) is some(found) and found.is_at_risk())
      .map(id_of)
}

fn compare_appraisals(books: Ledger) {
  for notice in books.notices.filter(each => books.is_open(each)) {
    reply = admin().get("/notices/{notice.id}/appraisal")
    expect reply.json_at("pace") == json.encode(books.pace(notice.product))
    expect reply.json_at("pallets") == json.encode(books.worthwhile(notice))
    expect reply.int_at("worthwhile_without_forecast") == books.worthwhile_without_forecast(notice)
    expect reply.int_at("later_price_cents") == books.later_price(notice)
    expect (reply.text_at("limited_by") == "cheaper_supplier")
      == (books.later_price(notice) <= notice.old_price)
  }
}

fn compare_limits(books: Ledger) {
  reply = admin().get("/limits")
  expect reply.int_at("spent_cents") == books.spent() and books.spent() <= books.budget
  expect reply.int_at("spaces_in_use") == books.spaces_in_use()
  expect books.spaces_in_use() <= books.spaces
}

// An old product and a new one, which each sell about two units a day, and each have a notice.
fn opening_books(edit rng: Rng) -> Ledger {
  var books = Ledger {}
  for product, (per_pallet, first_day, sold) in [(4, -100, 168), (5, -25, 56)] {
    add_product(edit books, per_pallet)
    move(edit books, Movement { product, kind: :receipt, units: sold + 3, day: first_day })
    move(edit books, Movement { product, kind: :sale, units: sold, day: -2 })
    draw_notice(edit books, product, edit rng)
  }

  set_limits(edit books, 300 + rng.below(900), 3 + rng.below(6))
  books
}

test "the server agrees with a plain ledger through a drawn history" (seed: u32) {
  set_time_limit(5m)
  with_server(() => {
    var rng = random.new(seed)
    var books = opening_books(edit rng)
    buy(edit books)
    for _ in 0..58 {
      take_a_step(edit books, edit rng)
      compare_lots(books)
      compare_reports(books)
      compare_outlooks(books)
      compare_appraisals(books)
      compare_limits(books)
    }

    compare_movements(books)

    // Few purchases finish by chance, so see the rest to their verdicts.
    for lot in 0..books.lots.size {
      if books.lots[lot].deal is none or not books.lots[lot].is_open() { continue }
      sell_off(edit books, lot, edit rng)
      compare_lots(books)
      compare_reports(books)
      compare_outlooks(books)
    }

    // A manager may since have taken back the spaces that those freed.
    set_limits(edit books, books.budget, books.spaces_in_use() + rng.below(8))
    for product in 0..2 {
      undo_and_enter_again(edit books, product, 1 + rng.below(12))
      _ = work_backwards(edit books, product, 1 + rng.below(12))
      compare_lots(books)
      compare_reports(books)
      compare_outlooks(books)
      compare_limits(books)
    }
  })
}

// The histories above are too short for a notice to come within 84 days, or to get that old.
test "going prices agree with the ledger as near and far-off rises come and go" (seed: u32) {
  set_time_limit(5m)
  with_server(() => {
    var rng = random.new(seed)
    var books = opening_books(edit rng)
    for _ in 0..30 {
      notice: Size = rng.below(books.notices.size)
      match rng.below(13) {
        0..=4 => draw_notice(edit books, 0, edit rng, delay: [0, 80, 80, 300][rng.below(4)])
        5 => announce_a_distant_rise(edit books, 0, edit rng)
        6 => withdraw(edit books.notices[notice])
        7..=8 => set_actual_price(edit books, notice, 1 + rng.below(50))
        9 => call_off_a_rivals_rise(edit books, 0, 20 + rng.below(30), edit rng)
        10..=11 => let_days_pass(edit books, 1 + rng.below(3))
        else => let_days_pass(edit books, 80)
      }

      compare_appraisals(books)
    }
  })
}
