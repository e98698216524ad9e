import keys { KeyChecks }
import random
import tasks
import server/scenarios { Reply, anonymous, day, kill, move_clock, set_peer, start, wait }
import ./scene { Rise, admin, buy, on_hand, set_up_peas, undo, with_server }

with scenarios
with Keys, KeyChecks = scene.fake_keys()

// The ids that `set_up_peas` gives.
const peas = 1
const sale_of_280 = 2

fn try_to_enter(kind: Str, units: Int, on: Int, lot: Int? = none, product: Int = peas) -> Reply {
  scene.record(product, [scene.movement(kind, units, on, lot)])
}

// Returns the movement's id.
fn enter(kind: Str, units: Int, on: Int, lot: Int? = none, product: Int = peas) -> Int {
  try_to_enter(kind, units, on, lot, product).int_at("latest_movement_id")
}

// Sends both at once. The test is run again with their steps in other orders.
fn race(first: fn() -> Reply, second: fn() -> Reply) -> List<Reply> {
  simulate(only: [], () => tasks.map_index(2, i => if i == 0 { first() } else { second() }))
}

fn stock_in(reply: Reply) -> (Int, Int) { (reply.int_at("on_hand"), reply.int_at("awaited")) }

fn report(lot: Int) -> Reply { admin().get("/purchases/{lot}") }

fn saving_and_holding(lot: Int) -> (Int, Int) {
  shown = report(lot)
  (shown.int_at("achieved.saving_cents"), shown.int_at("achieved.holding_cents"))
}

fn verdict_and_net(lot: Int) -> (Text, Int) {
  shown = report(lot)
  (shown.text_at("verdict"), shown.int_at("achieved.net_cents"))
}

// The pace's units and days, and the pallets that are worth buying.
fn appraisal(notice: Int = 1) -> (Int, Int, Int) {
  shown = admin().get("/notices/{notice}/appraisal")
  (shown.int_at("pace.units"), shown.int_at("pace.days"), shown.int_at("pallets.size"))
}

test "an undone sale leaves the pace, and stays in the list with who undid it" {
  with_server(() => {
    _ = set_up_peas()
    clerk = scene.add_account("cy", "clerk")
    slip = enter("sale", 90, -1)
    expect appraisal() == (370, 28, 5)

    reply = clerk.post("/movements/{slip}/undo", "")
    expect reply.status() == 200
    expect reply.body == `{"on_hand":90,"awaited":0,"latest_movement_id":2}`

    for _ in 0..2 {
      listed = clerk.get("/products/{peas}/movements")
      expect appraisal() == (280, 28, 4) and listed.int_at("items.size") == 3
      expect [0, 1, 2].map(at => listed.json_at("items.{at}.undone_by")) == ["null", "null", "2"]
      expect [0, 1, 2].map(at => listed.json_at("items.{at}.undone_on"))
        == ["null", "null", `"2027-03-01"`]

      kill()
      start([])
    }
  })
}

test "a purchase that a mistyped sale finished is open again" {
  with_server(() => {
    _ = set_up_peas()
    lot = buy()
    move_clock(day * 21)
    _ = (enter("sale", 90, 9), enter("receipt", 400, 10, lot))
    slip = enter("sale", 400, 19)
    expect verdict_and_net(lot) == ("paid", 6_200)

    expect stock_in(undo(slip)) == (400, 0)
    expect verdict_and_net(lot) == ("still_open", -2_200) and saving_and_holding(lot) == (0, 2_200)
    expect admin().get("/savings").int_at("finished.purchases") == 0
    expect report(lot).json_at("outlook") == scene.outlook_json(0, 74, -900, is_at_risk: true)

    _ = enter("sale", 40, 19)
    expect verdict_and_net(lot) == ("still_open", -1_400)
  })
}

test "units go back to the lots that they left" {
  with_server(() => {
    _ = set_up_peas()
    lot = buy()
    move_clock(day * 12)
    (_, sale) = (enter("receipt", 400, 10, lot), enter("sale", 250, 11))
    before = report(lot).body
    expect saving_and_holding(lot) == (3_200, 350)

    expect undo(sale).status() == 200
    expect on_hand(peas) == [90, 400] and saving_and_holding(lot) == (0, 400)

    _ = enter("sale", 250, 11)
    expect report(lot).body == before
  })
}

test "an undone receipt's new lot is gone, and an undone delivery is awaited again" {
  with_server(() => {
    _ = set_up_peas()
    lot = buy()
    move_clock(day * 12)
    slip = try_to_enter("receipt", 400, 10)
    expect stock_in(slip) == (490, 400)
    expect stock_in(undo(slip.int_at("latest_movement_id"))) == (90, 400)
      and on_hand(peas) == [90, 0]
    expect admin().post("/lots/{lot + 1}/cancel", "").status() == 404
    expect try_to_enter("sale", 1, 10, lot + 1).text_at("code") == "no_such_lot"

    delivery = enter("receipt", 150, 10, lot)
    expect admin().post("/lots/{lot}/cancel", "").status() == 200
    expect stock_in(undo(delivery)) == (90, 150)
    expect ["awaited", "canceled", "on_hand"].map(name => report(lot).int_at("lot.{name}"))
      == [150, 250, 0]
    expect saving_and_holding(lot) == (0, 0)
  })
}

test "once a movement is undone, a new one may be dated before it" {
  with_server(() => {
    _ = set_up_peas()
    sale = enter("sale", 5, 0)
    expect try_to_enter("receipt", 100, -1).text_at("code") == "out_of_order"
    expect undo(sale).status() == 200
    expect try_to_enter("receipt", 100, -2).text_at("code") == "out_of_order"
    expect try_to_enter("receipt", 100, -1).status() == 201
    expect stock_in(try_to_enter("sale", 5, 0)) == (185, 0)
  })
}

test "a batch is undone from its end, and each movement only once" {
  with_server(() => {
    _ = set_up_peas(Rise { expires_on: 50 })
    lot = buy()
    move_clock(day * 52)
    _ = (enter("sale", 90, 9), enter("receipt", 400, 10, lot))
    expiry = 50
    batch = [scene.movement("sale", 30, expiry), scene.movement("write_off", 370, expiry)]
    write_off = scene.record(peas, batch).int_at("latest_movement_id")
    sale = write_off - 1
    expect undo(sale).text_at("code") == "not_latest"
    expect verdict_and_net(lot) == ("did_not_pay", -88_000)

    expect undo(write_off).int_at("latest_movement_id") == sale
    expect stock_in(undo(sale)) == (400, 0)
    for id in [sale, write_off] {
      expect undo(id).status() == 409 and undo(id).text_at("code") == "already_undone"
    }

    expect report(lot).int_at("lot.sold_expired") == 0
    expect verdict_and_net(lot) == ("still_open", -88_400)
  })
}

test "an undone first receipt doesn't make a product look old, and an undone return is a sale" {
  with_server(() => {
    _ = set_up_peas()
    beans = scene.add_product("beans")
    notice = scene.add_notice(Rise { product: beans })
    expect undo(enter("receipt", 370, -84, product: beans)).body
      == `{"on_hand":0,"awaited":0,"latest_movement_id":null}`
    expect on_hand(beans).is_empty()

    _ = (enter("receipt", 370, -28, product: beans), enter("sale", 280, -1, product: beans))
    returned = enter("customer_return", 28, -1, product: beans)
    expect appraisal(notice) is (252, 28, _)
    expect stock_in(undo(returned)) == (90, 0) and appraisal(notice) is (280, 28, _)
  })
}

test "an undo needs a token and a movement, and of two that race only one is done" {
  with_server(() => {
    _ = set_up_peas()
    expect anonymous().post("/movements/{sale_of_280}/undo", "").status() == 401
    expect undo(99).status() == 404

    replies =
      race(() => undo(sale_of_280), () => undo(sale_of_280)).sorted_by(reply => reply.status())
    expect replies.map(reply => reply.status()) == [200, 409]
    expect replies[1].text_at("code") == "already_undone" and on_hand(peas) == [370]
  })
}

test "a movement from before this could be done is too old, and a later one isn't" {
  old_rows: Sql = """
    insert into product (id, sku, name, units_per_pallet, storage_cents_per_pallet_day)
    values (1, 'peas', 'Peas', 100, 50);
    insert into movement (product_id, kind, units, day)
    values (1, 'receipt', 370, '2027-02-01'), (1, 'sale', 280, '2027-02-28');
    insert into lot (id, product_id, placed_on, due_on, counted_on,
      units, awaited, canceled, on_hand, sold, written_off, sold_early, pallet_days)
    values (1, 1, '2027-02-01', '2027-02-01', '2027-02-28',
      370, 0, 0, 90, 280, 0, 0, 108)
    """

  scene.with_upgrade_from(:before_undoing, [old_rows], () => {
    lots_before = admin().get("/products/{peas}/lots").body
    for id in 1..=2 {
      expect undo(id).status() == 409 and undo(id).text_at("code") == "too_old"
    }

    expect undo(enter("sale", 5, 0)).int_at("latest_movement_id") == sale_of_280
    expect admin().get("/products/{peas}/lots").body == lots_before
  })
}

// The purchase's four pallets are delivered, and 250 units go, which empties two. Returns that
// movement's id.
fn free_two_spaces(kind: Str) -> Int {
  lot = buy()
  _ = enter("receipt", 400, 0, lot)
  enter(kind, 250, 0, lot)
}

fn spaces_in_use() -> Int { admin().get("/limits").int_at("spaces_in_use") }

test "an undo waits for a manager if it would take purchases over the pallet spaces" {
  with_server(() => {
    _ = set_up_peas()
    slip = free_two_spaces(each("sale", "write_off"))
    expect scene.set_limits(100_000, 3).status() == 200
    expect undo(slip).status() == 409 and undo(slip).text_at("code") == "no_space"
    expect on_hand(peas) == [90, 150] and spaces_in_use() == 2

    expect scene.set_limits(100_000, 4).status() == 200
    expect stock_in(undo(slip)) == (490, 0) and spaces_in_use() == 4
  })
}

test "with no space free, a movement that emptied none of a purchase's pallets can be undone" {
  with_server(() => {
    _ = set_up_peas()
    lot = buy()
    expect scene.set_limits(100_000, 4).status() == 200
    (delivery, sale) = (enter("receipt", 400, 0, lot), enter("sale", 189, 0))
    expect undo(sale).status() == 200 and undo(delivery).status() == 200
    expect undo(sale_of_280).status() == 200 and spaces_in_use() == 4
  })
}

test "an undo and an approval that race never take the same spaces" {
  with_server(() => {
    _ = set_up_peas()
    slip = free_two_spaces("sale")
    _ = (scene.withdraw(1), scene.add_notice(Rise { product: scene.add_steady_seller("beans") }))
    _ = scene.set_limits(1_000_000, 4)
    plan = scene.make_plan()
    replies = race(() => undo(slip), () => scene.approve(plan))
    refused = replies.filter(reply => reply.status() != 200)
    expect refused.map(reply => reply.text_at("code")) == ["no_space"] and spaces_in_use() == 4
  })
}

fn lots_and_reports() -> List<Text> {
  ["/products/{peas}/lots", "/purchases", "/savings"].map(path => admin().get(path).body)
}

// Lots of one day sell in the order that they were added, so a new lot would go behind the
// purchase.
test "goods that are entered again keep their place ahead of a purchase that was made since" {
  with_server(() => {
    _ = set_up_peas()
    kind = each("receipt", "customer_return")
    slip = enter(kind, 100, 0)
    _ = buy()
    before = lots_and_reports()

    expect undo(slip).status() == 200
    again = enter(kind, 100, 0)
    expect lots_and_reports() == before
    expect stock_in(undo(again)) == (90, 300) and on_hand(peas) == [90, 0]
  })
}

test "each undone lot comes back once, and only for its own units and day" {
  with_server(() => {
    _ = set_up_peas()
    slips = [enter("receipt", 10, 0), enter("receipt", 10, 0)]
    order = scene.add_order(peas, 50, 0)
    expect undo(slips[1]).status() == 200 and undo(slips[0]).status() == 200

    (yesterday, today) = (-1, 0)
    ten = scene.movement("receipt", 10, today)
    expect scene.record(peas, [ten, scene.movement("sale", 1, today, 3)]).text_at("code")
      == "no_such_lot"

    _ = scene.record(peas, [
      scene.movement("receipt", 10, yesterday),
      scene.movement("receipt", 11, today),
      scene.movement("receipt", 50, today, order),
      ten,
      scene.movement("sale", 113, today),
      ten,
      ten,
    ])

    expect on_hand(peas) == [0, 0, 10, 47, 0, 11, 10]
  })
}

fn outlook(lot: Int) -> Text { report(lot).json_at("outlook") }

fn lot_ids() -> List<Int> {
  scene.ints_in(admin().get("/products/{peas}/lots"), "items", "id")
}

test "a slip that was undone before a purchase doesn't put later goods ahead of it" {
  with_server(() => {
    _ = set_up_peas()
    expect undo(enter(each("receipt", "customer_return"), 200, 0)).status() == 200
    lot = buy()
    _ = enter("receipt", 200, 0)
    expect lot_ids() == [1, lot, lot + 1]
    expect outlook(lot) == scene.outlook_json(0, 49, 3_200, is_at_risk: false)

    move_clock(day * 69)
    for on in 1..=69 {
      if on == 10 { _ = enter("receipt", 400, on, lot) }
      _ = enter("sale", 10, on)
    }

    expect verdict_and_net(lot) == ("paid", 3_200) and saving_and_holding(lot) == (8_000, 4_800)
  })
}

test "an undone lot doesn't come back once its product has been ordered on its day" {
  with_server(() => {
    _ = set_up_peas()
    (slip, lot) = (enter("receipt", 200, 0), buy())
    expect outlook(lot) == scene.outlook_json(0, 49, 600, is_at_risk: false)
    expect undo(slip).status() == 200

    ordered = each(peas, scene.add_product("beans"))
    (order, _) = (scene.add_order(ordered, 50, 0), enter("receipt", 200, 0))
    if ordered == peas {
      expect lot_ids() == [1, lot, order, order + 1]
      expect outlook(lot) == scene.outlook_json(0, 29, 2_600, is_at_risk: false)
    } else {
      expect lot_ids() == [1, 2, lot]
      expect outlook(lot) == scene.outlook_json(0, 49, 600, is_at_risk: false)
    }
  })
}

test "an undone lot still comes back after an order on a later day" {
  with_server(() => {
    _ = set_up_peas()
    expect undo(enter("receipt", 200, 0)).status() == 200
    move_clock(day)
    (order, _) = (scene.add_order(peas, 50, 0), enter("receipt", 200, 0))
    expect lot_ids() == [1, 2, order]
  })
}

// With the 200 on hand, the plan's four pallets aren't worth buying.
test "a receipt that races an approval doesn't get an undone lot that's ahead of it" {
  with_server(() => {
    _ = set_up_peas()
    expect undo(enter("receipt", 200, 0)).status() == 200
    plan = scene.make_plan()

    // The receipt is sent at each step of the approval.
    set_peer("sql", :slow(10ms))
    head_start = 10ms * each(0..20)
    (approval, receipt) = tasks.all(
      () => scene.approve(plan),
      () => {
        wait(head_start)
        try_to_enter("receipt", 200, 0)
      },
    )

    expect receipt.status() == 201
    if approval.status() == 200 {
      expect on_hand(peas) == [90, 0, 200]
    } else {
      expect approval.text_at("code") == "not_worthwhile" and lot_ids() == [1, 2]
    }
  })
}

test "an undo and a sale that race go one after the other" {
  with_server(() => {
    _ = set_up_peas()
    receipt = enter("receipt", 10, 0)
    replies = race(() => undo(receipt), () => try_to_enter("sale", 95, 0))
    if replies[0].status() == 200 {
      expect replies[1].text_at("code") == "not_enough_stock" and on_hand(peas) == [90]
    } else {
      expect replies[0].text_at("code") == "not_latest" and on_hand(peas) == [0, 5]
    }
  })
}

test "an undo that's cut off and sent again is done whole, and once" {
  set_time_limit(5m)
  with_server(() => {
    _ = set_up_peas()
    slip = enter("sale", 90, -1)
    _ = simulate(() => undo(slip))
    start([])
    _ = undo(slip)
    expect on_hand(peas) == [90] and appraisal() == (280, 28, 4)
  })
}

// Buys a pallet of each product, at a price that's about to rise steeply.
fn buy_one_of_each(products: [Int], today: Int) {
  notices = products.map(product => {
    scene.add_notice(Rise { product, old_price: 1, new_price: 900, rises_on: today + 1 })
  })

  _ = scene.set_limits(1_000_000, admin().get("/limits").int_at("spaces_in_use") + products.size)
  expect scene.buy_all().size == products.size
  for notice in notices {
    scene.withdraw(notice)
    scene.set_actual_price(notice, 900)
  }
}

fn fates_of_purchases(product: Int) -> List<List<Text>> {
  listed = admin().get("/purchases?product_id={product}")
  List.filled_by(listed.int_at("items.size"), i => {
    ["achieved", "outlook", "verdict"].map(field => listed.json_at("items.{i}.{field}"))
  })
}

// Two products have the same history, but one also has slips, which look just like real movements.
test "slips that are undone straight away make no difference to any purchase" (seed: u32) {
  set_time_limit(5m)
  with_server(() => {
    var rng = random.new(seed), today = 0
    twins = [scene.add_steady_seller("peas", 900), scene.add_steady_seller("beans", 900)]
    for _ in 0..25 {
      kind = ["receipt", "customer_return", "sale", "write_off"][rng.below(4)]
      units = 10 * rng.between(1, 2)
      match rng.below(10) {
        0..=2 => expect undo(enter(kind, units, today, product: twins[0])).status() == 200
        3..=5 => for product in twins { _ = enter(kind, units, today, product: product) }
        6 => for product in twins { _ = scene.add_order(product, units, today) }
        7..=8 => buy_one_of_each(twins, today)
        else => {
          move_clock(day)
          today += 1
        }
      }

      expect fates_of_purchases(twins[0]) == fates_of_purchases(twins[1])
    }
  })
}

test "an order that's canceled still keeps an undone lot from coming back" {
  with_server(() => {
    _ = set_up_peas()
    (slip, lot) = (enter("receipt", 200, 0), buy())
    expect lot == 3 and report(lot).int_at("pallets") == 2 and undo(slip).status() == 200

    order = scene.add_order(peas, 50, 0)
    expect order == 4 and admin().post("/lots/{order}/cancel", "").status() == 200
    _ = enter("receipt", 200, 0)
    expect lot_ids() == [1, 3, 4, 5] and admin().post("/lots/2/cancel", "").status() == 404
    expect outlook(lot) == scene.outlook_json(0, 29, 2_600, is_at_risk: false)
  })
}

test "a lot that was undone after an order comes back, though one from before it doesn't" {
  with_server(() => {
    _ = set_up_peas()
    expect undo(enter("receipt", 200, 0)).status() == 200
    expect scene.add_order(peas, 50, 0) == 3
    expect undo(enter("receipt", 200, 0)).status() == 200
    _ = enter("customer_return", 200, 0)
    expect lot_ids() == [1, 3, 4] and on_hand(peas) == [90, 0, 200]
  })
}

test "movements are paged by their days, and an undo that's sent again under its key is done once" {
  with_server(() => {
    _ = set_up_peas()
    expect undo(enter("sale", 5, 0)).status() == 200
    _ = (enter("sale", 7, -1), enter("sale", 5, 0))

    var after: Text = ""
    for id in [1, 2, 4, 3, 5] {
      page = admin().get("/products/{peas}/movements?limit=1&after={after}")
      expect page.int_at("items.size") == 1 and page.int_at("items.0.id") == id
      expect (page.json_at("items.0.undone_on") != "null") == (id == 3)
      if id != 5 { after = page.text_at("next") }
    }

    for _ in 0..2 {
      reply = admin().with_header("idempotency-key", "k").post("/movements/5/undo", "")
      expect reply.status() == 200
      expect reply.body == `{"on_hand":83,"awaited":0,"latest_movement_id":4}`
    }

    expect undo(5).status() == 409 and undo(5).text_at("code") == "already_undone"
  })
}

test "a purchase, and its lot after an undone delivery, show just these fields" {
  with_server(() => {
    _ = set_up_peas()
    _ = scene.add_notice(Rise { supplier: "Bolt", old_price: 205, new_price: 212, max_pallets: 0 })
    expect scene.approve(scene.make_plan()).json_at("purchases.0")
      == `{"lot_id":2,"plan_id":1,"notice_id":1,"pallets":2,"units_per_pallet":100,`
        + `"unit_price_cents":200,"storage_cents_per_pallet_day":50,"projected_saving_cents":2400,`
        + `"projected_holding_cents":1400,"projected_sold_out_on":"2027-03-30"}`

    expect undo(enter("receipt", 200, 0, 2)).status() == 200
    expect admin().get("/products/{peas}/lots").json_at("items.1")
      == `{"id":2,"product_id":1,"placed_on":"2027-03-01","due_on":"2027-03-11",`
        + `"rises_on":"2027-03-11","expires_on":null,"units":200,"awaited":200,"canceled":0,`
        + `"on_hand":0,"sold":0,"written_off":0,"sold_early":0,"sold_expired":0,"pallet_days":0,`
        + `"counted_on":"2027-03-01"}`
  })
}

test "a lot that comes back can only be named in a later batch" {
  with_server(() => {
    _ = set_up_peas()
    expect undo(enter("customer_return", 5, 0)).status() == 200
    batch = [scene.movement("customer_return", 5, 0), scene.movement("write_off", 5, 0, 2)]
    expect scene.record(peas, batch).text_at("code") == "no_such_lot"
    for each in batch { expect scene.record(peas, [each]).status() == 201 }
    expect lot_ids() == [1, 2] and on_hand(peas) == [90, 0]
  })
}
