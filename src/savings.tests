import keys { KeyChecks }
import server/scenarios { day, move_clock }
import ./scene {
  Rise, add_notice, add_steady_seller, admin, buy, buy_all, movement, record, set_limits,
  set_up_peas, with_server,
}

with scenarios
with Keys, KeyChecks = scene.fake_keys()

test "a purchase is followed out the door, behind older stock and ahead of newer" {
  with_server(() => {
    (peas, notice) = set_up_peas(budget: 1_000_000, spaces: 2)
    lot = buy()
    (path, price_path) = ("/purchases/{lot}", "/notices/{notice}/actual-price")
    expect admin().put(price_path, `{"cents":205}`).text_at("code") == "notice_open"

    // A later change to the storage cost isn't part of this gamble.
    _ = admin().patch("/products/{peas}", `{"storage_cents_per_pallet_day":999}`)
    move_clock(day * 15)
    _ = record(peas, [
      movement("receipt", 200, 10, lot),
      movement("receipt", 500, 11),
      movement("sale", 190, 13),
    ])

    expect admin().get(path).text_at("verdict") == "still_open"
    expect admin().get(path).json_at("achieved")
      == `{"saving_cents":2000,"holding_cents":400,"loss_cents":0,"net_cents":1600}`

    _ = record(peas, [movement("sale", 300, 15)])
    move_clock(day * 30)
    expect admin().get(path).text_at("verdict") == "paid"
    expect admin().get(path).int_at("achieved.net_cents") == 3_600

    // The supplier raised the price by just 2 cents, which only pays for the storage.
    expect admin().put(price_path, `{"cents":202}`).status() == 200
    expect admin().get(path).text_at("verdict") == "did_not_pay"
    expect admin().get(path).int_at("achieved.net_cents") == 0
  })
}

test "a purchase that's still on hand when it expires is reported as a loss" {
  with_server(() => {
    (peas, _) = set_up_peas(Rise { expires_on: 24 }, budget: 1_000_000, spaces: 100)
    lot = buy()

    move_clock(day * 23)
    _ = record(peas, [movement("receipt", 100, 10, lot), movement("sale", 120, 19)])
    expect admin().get("/purchases/{lot}").int_at("achieved.loss_cents") == 0

    move_clock(day)
    expired = `{"saving_cents":600,"holding_cents":700,"loss_cents":14000,"net_cents":-14100}`
    expect admin().get("/purchases/{lot}").json_at("achieved") == expired
    expect admin().get("/savings").json_at("still_open.achieved") == expired

    _ = record(peas, [movement("write_off", 70, 24)])
    expect admin().get("/purchases/{lot}").text_at("verdict") == "did_not_pay"
    expect admin().get("/savings").json_at("finished.achieved") == expired
  })
}

test "goods that are sold once they've expired are still a loss, going by the sale's date" {
  with_server(() => {
    (peas, _) = set_up_peas(Rise { expires_on: 25, max_pallets: 1 }, budget: 1_000_000, spaces: 100)
    lot = buy()

    move_clock(day * 26)
    _ = record(peas, [
      movement("sale", 90, 9),
      movement("receipt", 100, 10, lot),
      movement("sale", 40, 24),
    ])

    (is_late, named) = (each(true, false), each(some(lot), none))
    last_sale = movement("sale", 60, if is_late { 25 } else { 24 }, named)
    expect record(peas, [last_sale]).status() == 201

    report = admin().get("/purchases/{lot}")
    expect report.text_at("verdict") == if is_late { "did_not_pay" } else { "paid" }
    expect report.json_at("achieved")
      == if is_late {
        `{"saving_cents":800,"holding_cents":750,"loss_cents":12000,"net_cents":-11950}`
      } else {
        `{"saving_cents":2000,"holding_cents":700,"loss_cents":0,"net_cents":1300}`
      }

    expect report.int_at("lot.sold") == 100
    expect report.int_at("lot.sold_expired") == if is_late { 60 } else { 0 }
  })
}

test "a purchase whose rise was called off is unconfirmed until its actual price is recorded" {
  with_server(() => {
    (peas, notice) = set_up_peas(Rise { max_pallets: 1 }, budget: 1_000_000, spaces: 100)
    lot = buy()
    scene.withdraw(notice)

    move_clock(day * 19)
    _ = record(peas, [
      movement("sale", 90, 9),
      movement("receipt", 100, 10, lot),
      movement("sale", 100, 19),
    ])

    report = admin().get("/purchases/{lot}")
    expect report.text_at("verdict") == "unconfirmed" and report.int_at("later_price_cents") == 200
    unconfirmed = `{"saving_cents":0,"holding_cents":450,"loss_cents":0,"net_cents":-450}`
    expect report.json_at("achieved") == unconfirmed
    expect admin().get("/savings").json_at("still_open.achieved") == unconfirmed
    expect admin().get("/savings").int_at("finished.purchases") == 0

    for (cents, verdict, net) in [(220, "paid", 1_550), (200, "did_not_pay", -450)] {
      scene.set_actual_price(notice, cents)
      expect admin().get("/purchases/{lot}").text_at("verdict") == verdict
      expect admin().get("/savings").int_at("finished.achieved.net_cents") == net
      expect admin().get("/savings").int_at("still_open.purchases") == 0
    }
  })
}

test "the totals keep finished purchases apart from open ones, and leave out canceled ones" {
  with_server(() => {
    products = ["peas", "beans", "okra", "corn"].map(sku => add_steady_seller(sku))
    for product in products { _ = add_notice(Rise { product, max_pallets: 1 }) }
    _ = set_limits(1_000_000, 100)
    lots = buy_all()

    move_clock(day * 12)
    for at in 0..3 {
      _ = record(products[at], [movement("receipt", 100, 10, lots[at])])
    }

    _ = record(products[0], [movement("sale", 190, 11)])
    _ = record(products[1], [movement("write_off", 1, 12, lots[1]), movement("sale", 189, 12)])
    _ = admin().post("/lots/{lots[3]}/cancel", "")

    savings = admin().get("/savings")
    expect savings.int_at("finished.purchases") == 2 and savings.int_at("still_open.purchases") == 1
    expect savings.int_at("finished.projected_net_cents") == 2 * 1_550
    expect savings.json_at("finished.achieved")
      == `{"saving_cents":3980,"holding_cents":150,"loss_cents":200,"net_cents":3630}`
    expect savings.int_at("still_open.achieved.net_cents") == -100

    expect admin().get("/savings?product_id={products[0]}").int_at("finished.achieved.net_cents")
      == 1_950
    expect admin().get("/purchases?plan_id=1").text_at("items.3.verdict") == "canceled"
    expect admin().get("/purchases?plan_id=2").int_at("items.size") == 0
    expect admin().get("/purchases?plan_id=0").int_at("items.size") == 0
    expect admin().get("/purchases/1").status() == 404
  })
}
