import keys { KeyChecks }
import server/scenarios { Reply, day, move_clock }
import ./days { day_of }
import ./scene {
  Rise, add_notice, add_steady_seller, admin, ints_in, movement, record, set_up_peas, with_server,
}

with scenarios
with Keys, KeyChecks = scene.fake_keys()

fn appraisal_of(notice: Int) -> Reply { admin().get("/notices/{notice}/appraisal") }

fn days_held(notice: Int) -> List<Int> { ints_in(appraisal_of(notice), "pallets", "days_held") }

test "stock that's held or ordered sells first" {
  with_server(() => {
    (peas, notice) = set_up_peas()
    _ = add_steady_seller("beans", left: 5_000)
    expect days_held(notice) == [9, 19, 29, 39]
    expect appraisal_of(notice).json_at("pallets.0")
      == `{"sold_out_on":"2027-03-20","days_held":9,"saving_cents":2000,"holding_cents":450}`

    _ = record(peas, [movement("receipt", 50, 0)])
    expect days_held(notice) == [14, 24, 34]

    order = scene.add_order(peas, 100, 20)
    expect days_held(notice) == [29, 39] and appraisal_of(notice).int_at("units_ahead") == 240

    _ = record(peas, [movement("receipt", 50, 0, order)])
    expect days_held(notice) == [24, 34]

    _ = admin().post("/lots/{order}/cancel", "")
    expect days_held(notice) == [19, 29, 39]
  })
}

test "the pace is sales less returns, in the twelve weeks before today" {
  with_server(() => {
    peas = scene.add_product("peas")
    _ = record(peas, [
      movement("receipt", 10_000, -424),
      movement("sale", 4_000, -85),
      movement("sale", 100, -84),
      movement("write_off", 2_000, -59),
      movement("customer_return", 3, -58),
      movement("sale", 20, -1),
      movement("sale", 1_000, 0),
    ])

    expect appraisal_of(add_notice(Rise { product: peas })).json_at("pace")
      == `{"units":117,"days":84}`
  })
}

test "a new product's pace doesn't depend on the age or the sales of the others" {
  with_server(() => {
    (peas, beans) = (scene.add_product("peas"), scene.add_product("beans"))
    _ = record(peas, [movement("receipt", 900, -424), movement("sale", 840, -28)])
    _ = record(beans, [movement("receipt", 400, -40), movement("sale", 400, -28)])
    expect appraisal_of(add_notice(Rise { product: peas })).json_at("pace")
      == `{"units":840,"days":84}`
    expect appraisal_of(add_notice(Rise { product: beans })).json_at("pace")
      == `{"units":400,"days":40}`
  })
}

test "once the day of delivery has passed, storage is only counted from today" {
  with_server(() => {
    rise = Rise { arrives_on: 1, max_pallets: 1 }
    (peas, notice) = set_up_peas(rise, left: 0, budget: 20_000, spaces: 1)
    expect days_held(notice) == [18]

    // By day 7 the pace is down to 8 a day, so the pallet lasts from day 10 to day 22.
    move_clock(day * 7)
    expect days_held(notice) == [15]

    expect scene.approve(scene.make_plan()).int_at("purchases.0.projected_holding_cents") == 15 * 50
    expect admin().get("/products/{peas}/lots").text_at("items.1.due_on") == "2027-03-08"
  })
}

test "an appraisal says why it stops" {
  with_server(() => {
    (peas, unsold) = (add_steady_seller("peas"), scene.add_product("okra"))
    for (notice, pallets, limit) in [
      (add_notice(Rise { product: peas }), 4, "holding_cost"),
      (add_notice(Rise { product: peas, expires_on: 29 }), 1, "would_expire"),
      (add_notice(Rise { product: peas, max_pallets: 2 }), 2, "no_more_offered"),
      (add_notice(Rise { product: unsold, new_price: 900 }), 0, "would_not_sell"),
    ] {
      reply = appraisal_of(notice)
      expect reply.int_at("pallets.size") == pallets and reply.text_at("limited_by") == limit
      _ = admin().post("/notices/{notice}/withdraw", "")
      expect appraisal_of(notice).text_at("code") == "notice_closed"
    }
  })
}

test "dates at the ends of the calendar are appraised like any other" {
  with_server(() => {
    peas = add_steady_seller("peas")
    (first_day, last_day) = (day_of(1, 1, 1), day_of(9999, 12, 31))
    for (rise, limit) in [
      (Rise { expires_on: first_day }, "would_expire"),
      (Rise { expires_on: last_day }, "holding_cost"),
      (Rise { arrives_on: last_day }, "would_not_sell"),
    ] {
      expect appraisal_of(add_notice(rise)).text_at("limited_by") == limit
    }

    notice = add_notice(Rise { product: peas })
    _ = scene.add_order(peas, 10, first_day)
    expect days_held(notice) == [10, 20, 30]
    _ = scene.add_order(peas, 10, last_day)
    expect appraisal_of(notice).text_at("limited_by") == "would_not_sell"
  })
}
