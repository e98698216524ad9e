import keys { KeyChecks }
import tasks
import server/scenarios { Reply, day, kill, move_clock, start }
import ./days { date_of }
import ./scene {
  Rise, add_account, add_notice, add_steady_seller, admin, approve, forecast_body, make_plan,
  set_forecast, set_up_peas, with_server,
}

with scenarios
with Keys, KeyChecks = scene.fake_keys()

test "a buyer sets a forecast, a clerk reads it, and it outlasts a restart" {
  with_server(() => {
    (buyer, clerk) = (add_account("ann", "buyer"), add_account("cy", "clerk"))
    path = "/products/{add_steady_seller("peas")}/forecast"
    body = forecast_body([(1, 10, 35), (11, 11, 0)])
    expect clerk.put(path, body).status() == 403
    expect clerk.get(path).body == `{"periods":[],"set_by":null,"set_on":null}`

    set = buyer.put(path, body)
    expect set.status() == 200 and set.int_at("periods.size") == 2
    expect set.json_at("periods.0")
      == `{"first_day":"2027-03-02","last_day":"2027-03-11","units_per_week":35}`
    expect set.int_at("set_by") == 2 and set.text_at("set_on") == "2027-03-01"

    kill()
    start([])
    expect clerk.get(path).body == set.body
  })
}

test "a forecast replaces all of the last one, and only for its own product" {
  with_server(() => {
    (peas, beans) = (add_steady_seller("peas"), add_steady_seller("beans"))
    set_forecast(peas, [(1, 10, 35), (20, 30, 70)])
    set_forecast(beans, [(1, 10, 35)])
    set_forecast(peas, [(5, 6, 7)])
    path = "/products/{peas}/forecast"
    expect admin().get(path).json_at("periods")
      == `[{"first_day":"2027-03-06","last_day":"2027-03-07","units_per_week":7}]`

    move_clock(day)
    expect add_account("ann", "buyer").put(path, forecast_body([])).status() == 200
    expect admin().get(path).body == `{"periods":[],"set_by":2,"set_on":"2027-03-02"}`
    expect admin().get("/products/{beans}/forecast").int_at("periods.size") == 1
  })
}

fn single_days(count: Size) -> List<(Int, Int, Int)> { List.filled_by(count, at => (at, at, 7)) }

test "a forecast that breaks a rule is refused, and changes nothing" {
  with_server(() => {
    peas = add_steady_seller("peas")
    set_forecast(peas, [(1, 730, 100_000_000)])
    path = "/products/{peas}/forecast"
    before = admin().get(path).body
    for body in [
      forecast_body([(1, 10, 7), (10, 20, 7)]),
      forecast_body([(11, 20, 7), (1, 10, 7)]),
      forecast_body([(5, 4, 7)]),
      forecast_body([(1, 731, 7)]),
      forecast_body([(1, 10, -1)]),
      forecast_body([(1, 10, 100_000_001)]),
      forecast_body(single_days(105)),
      `{"periods":[{"first_day":"2027-03-02","last_day":"2027-03-11"}]}`,
      `{"periods":null}`,
      `{}`,
    ] {
      expect admin().put(path, body).status() == 400 and admin().get(path).body == before
    }

    set_forecast(peas, single_days(104))
    expect admin().put("/products/9/forecast", forecast_body([])).status() == 404
    expect admin().get("/products/9/forecast").status() == 404
  })
}

test "of forecasts that are set at once, one is kept whole" {
  with_server(() => {
    path = "/products/{add_steady_seller("peas")}/forecast"
    buyers = ["ann", "bo", "cy"].map(name => add_account(name, "buyer"))
    replies = tasks.map_index(3, i => buyers[i].put(path, forecast_body(single_days(i + 1))))
    kept = admin().get(path).body
    expect replies.all(reply => reply.status() == 200)
    expect replies.count(reply => reply.body == kept) == 1
  })
}

fn expect_appraisal(notice: Int, sold_out_on: [Int], limited_by: Str, without_forecast: Int) {
  reply = admin().get("/notices/{notice}/appraisal")
  days = List.filled_by(reply.int_at("pallets.size"), i => reply.text_at("pallets.{i}.sold_out_on"))
  expect days == sold_out_on.map(each => "{date_of(each)}")
  expect reply.text_at("limited_by") == limited_by
  expect reply.int_at("worthwhile_without_forecast") == without_forecast
}

test "a lower forecast cuts what's bought, and an approval goes by the forecast as it stands" {
  with_server(() => {
    (peas, notice) = set_up_peas(budget: 1_000_000, spaces: 100)
    earlier = make_plan()

    set_forecast(peas, [(1, 730, 35)])
    expect_appraisal(notice, [38], "holding_cost", without_forecast: 4)
    plan = admin().post("/plans", "")
    expect plan.int_at("pallets") == 1
    expect plan.int_at("saving_cents") == 2_000 and plan.int_at("holding_cents") == 1_400

    refused = approve(earlier)
    expect refused.status() == 409 and refused.text_at("code") == "not_worthwhile"
    set_forecast(peas, [])
    expect approve(earlier).int_at("purchases.0.pallets") == 4
  })
}

test "a plan's line keeps the number that would have been worth buying without the forecast" {
  with_server(() => {
    (peas, _) = set_up_peas(budget: 20_000, spaces: 1)
    set_forecast(peas, [(10, 19, 210), (20, 29, 0)])
    made = admin().post("/plans", "")
    expect made.int_at("lines.0.pallets") == 1 and made.int_at("lines.0.worthwhile_pallets") == 5
    expect made.int_at("lines.0.worthwhile_without_forecast") == 4

    set_forecast(peas, [])
    _ = scene.add_order(peas, 100, 1)
    expect admin().get("/plans/1").body == made.body
    expect admin().post("/plans", "").int_at("lines.0.worthwhile_without_forecast") == 3
  })
}

test "pallets sell quickly in a busy period, and wait out a dead one" {
  with_server(() => {
    peas = add_steady_seller("peas")
    set_forecast(peas, [(10, 19, 210), (20, 29, 0)])
    expect_appraisal(
      add_notice(Rise { product: peas }),
      [13, 16, 19, 39, 49],
      "holding_cost",
      without_forecast: 4,
    )

    perishable = add_notice(Rise { product: peas, expires_on: 39 })
    expect_appraisal(perishable, [13, 16, 19], "would_expire", without_forecast: 2)
  })
}

test "a product that has never sold is bought on its forecast alone" {
  with_server(() => {
    okra = scene.add_product("okra")
    set_forecast(okra, [(10, 23, 100)])
    expect_appraisal(
      add_notice(Rise { product: okra }),
      [16, 23],
      "would_not_sell",
      without_forecast: 0,
    )
  })
}

// Day -740,406 is the first of the calendar.
test "a forecast for days that have gone, or for another product, changes nothing" {
  with_server(() => {
    peas = add_steady_seller("peas")
    set_forecast(add_steady_seller("beans"), [(1, 730, 7_000)])
    set_forecast(peas, [(each(-30, -740_406), 0, 7_000)])
    expect_appraisal(
      add_notice(Rise { product: peas }),
      [19, 29, 39, 49],
      "holding_cost",
      without_forecast: 4,
    )
  })
}
