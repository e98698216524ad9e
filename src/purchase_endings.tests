import json
import keys { KeyChecks }
import server/scenarios { day, move_clock }
import ./days { date_of }
import ./scene {
  Rise, add_notice, add_steady_seller, admin, buy, buy_all, ints_in, movement, record, set_forecast,
  set_limits, set_up_peas, with_server,
}

with scenarios
with Keys, KeyChecks = scene.fake_keys()

// Buys all that's worth buying under a new notice, and returns the lot's id.
fn buy_under_new_notice(product: Int, max_pallets: Int = 1_000, expires_on: Int? = none) -> Int {
  _ = (add_notice(Rise { product, max_pallets, expires_on }), set_limits(100_000_000, 1_000))
  buy()
}

fn expect_outlook(lot: Int, unsold: Int, sold_out_on: Int?, net: Int, is_at_risk: Bool) {
  expect admin().get("/purchases/{lot}").json_at("outlook")
    == scene.outlook_json(unsold, sold_out_on, net, is_at_risk)
}

// Follows the list of purchases at risk to its end, and returns the lots on each page.
fn pages_at_risk(query: Str = "") -> List<List<Int>> {
  var pages = List<List<Int>>(), after: Text = ""
  loop {
    page = admin().get("/purchases?only_at_risk=true&after={after}&{query}")
    pages.push(ints_in(page, "items", "lot_id"))
    after = json.parse(page.body).at("next").opt_text() else return pages
  }
}

test "a pallet that's never quite emptied is stored until day 730" {
  with_server(() => {
    okra = scene.add_product("okra")
    set_forecast(okra, [(10, 23, 100)])
    lot = buy_under_new_notice(okra)
    expect_outlook(lot, 0, 23, 3_050, is_at_risk: false)

    set_forecast(okra, [(10, 23, 99)])
    expect_outlook(lot, 2, none, -32_390, is_at_risk: true)
  })
}

test "a lower forecast puts a purchase at risk, and changes nothing else in its report" {
  with_server(() => {
    peas = add_steady_seller("peas")
    lot = buy_under_new_notice(peas, expires_on: 50)
    expect_outlook(lot, 0, 49, 3_200, is_at_risk: false)
    expect pages_at_risk() == [[]]
    (before, savings) = (admin().get("/purchases/{lot}"), admin().get("/savings"))

    set_forecast(peas, [(1, 730, 35)])
    expect_outlook(lot, 245, none, -53_300, is_at_risk: true)
    expect pages_at_risk() == [[lot]]
    after = admin().get("/purchases/{lot}")
    expect after.json_at("achieved")
      == `{"saving_cents":0,"holding_cents":0,"loss_cents":0,"net_cents":0}`
    expect after.body.replace(after.json_at("outlook"), before.json_at("outlook")) == before.body
    expect admin().get("/savings").body == savings.body
    expect admin().get("/purchases?only_at_risk=true").json_at("items.0") == after.body
  })
}

test "two purchases share their product's demand, and each has its own later price" {
  with_server(() => {
    peas = add_steady_seller("peas")
    (first, second) = (buy_under_new_notice(peas, 2, expires_on: 30), buy_under_new_notice(peas, 2))
    expect_outlook(first, 0, 29, 2_600, is_at_risk: false)
    expect_outlook(second, 0, 49, 600, is_at_risk: false)

    set_forecast(peas, [(1, 730, 49)])
    expect_outlook(first, 87, none, -17_040, is_at_risk: true)
    expect_outlook(second, 0, 58, -100, is_at_risk: true)
    expect pages_at_risk() == [[first, second]]

    set_forecast(peas, [])
    scene.withdraw(2)
    expect_outlook(first, 0, 29, 2_600, is_at_risk: false)
    expect_outlook(second, 0, 49, -3_400, is_at_risk: true)
    expect pages_at_risk() == [[second]]

    // A purchase that's filtered out still takes its share of the demand.
    expect admin().get("/purchases?only_at_risk=true&plan_id=2").int_at("items.0.outlook.net_cents")
      == -3_400
  })
}

test "an outlook counts what has been achieved, and ends when the goods have gone" {
  with_server(() => {
    peas = add_steady_seller("peas")
    lot = buy_under_new_notice(peas, 1, expires_on: 25)
    move_clock(day * 20)
    _ = record(peas, [
      movement("sale", 90, 9),
      movement("receipt", 100, 10, lot),
      movement("sale", 14, 19),
    ])

    expect_outlook(lot, 54, none, -10_630, is_at_risk: true)
    set_forecast(peas, [(21, 24, 100)])
    expect_outlook(lot, 29, none, -5_130, is_at_risk: true)
    set_forecast(peas, [(21, 24, 154)])
    expect_outlook(lot, 0, 24, 1_300, is_at_risk: false)

    move_clock(day * 6)
    expect_outlook(lot, 86, none, -17_770, is_at_risk: true)
    _ = record(peas, [movement("write_off", 86, 26)])
    expect admin().get("/purchases/{lot}").json_at("outlook") == "null"
    expect pages_at_risk() == [[]]
  })
}

test "stock that was entered late sells ahead of a purchase, if it's dated before it" {
  with_server(() => {
    peas = add_steady_seller("peas")
    lot = buy_under_new_notice(peas, 1)
    _ = record(peas, [movement("receipt", 50, -1), movement("receipt", 500, 0)])

    expect_outlook(lot, 0, 24, 1_300, is_at_risk: false)
  })
}

test "the list of those at risk has full pages, and works with the other filters" {
  with_server(() => {
    products = List.filled_by(7, number => add_steady_seller("flavor {number}"))
    for product in products[..6] { _ = add_notice(Rise { product, max_pallets: 1 }) }
    _ = set_limits(1_000_000, 100)
    lots = buy_all() + [buy_under_new_notice(products[6])]
    for at in [0, 2, 3, 4, 6] { set_forecast(products[at], [(1, 730, 0)]) }
    _ = admin().post("/lots/{lots[3]}/cancel", "")

    expect pages_at_risk("limit=2") == [[lots[0], lots[2]], [lots[4], lots[6]]]
    expect pages_at_risk("limit=3") == [[lots[0], lots[2], lots[4]], [lots[6]]]
    expect pages_at_risk("limit=1&plan_id=1") == [[lots[0]], [lots[2]], [lots[4]]]
    expect pages_at_risk("product_id={products[2]}") == [[lots[2]]]
    expect pages_at_risk("product_id={products[1]}") == [[]]
    expect admin().get("/purchases?only_at_risk=false").int_at("items.size") == 7
    expect admin().get("/purchases?only_at_risk=true&after=nonsense").status() == 400
  })
}

test "pallets that are canceled and bought again are projected twice, and take their room once" {
  with_server(() => {
    (peas, _) = set_up_peas()
    first = buy()
    _ = record(peas, [movement("receipt", 100, 0, first)])
    _ = admin().post("/lots/{first}/cancel", "")

    second = buy()
    expect admin().get("/purchases/{second}").int_at("pallets") == 3
    expect_outlook(first, 0, 19, 1_050, is_at_risk: false)
    expect_outlook(second, 0, 49, 1_650, is_at_risk: false)

    (savings, limits) = (admin().get("/savings"), admin().get("/limits"))
    expect savings.int_at("still_open.purchases") == 2
    expect savings.int_at("still_open.projected_net_cents") == 4_850
    expect limits.int_at("spent_cents") == 80_000 and limits.int_at("spaces_in_use") == 4
  })
}

test "pallets that are bought to sell after day 730 are at risk at once" {
  with_server(() => {
    (peas, _) = set_up_peas(budget: 10_000_000, spaces: 95)
    _ = admin().patch("/products/{peas}", `{"storage_cents_per_pallet_day":1}`)
    lot = buy()
    report = admin().get("/purchases/{lot}")
    expect report.int_at("pallets") == 95
    expect report.text_at("projected_sold_out_on") == "{date_of(959)}"
    expect_outlook(lot, 2_290, none, 101_432, is_at_risk: true)
    expect pages_at_risk() == [[lot]]
  })
}
