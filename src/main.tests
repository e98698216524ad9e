import keys { KeyChecks }
import server/access_test { Customer }
import server/request_search
import server/scenarios { anonymous }
import ./scene { Rise, add_account, admin, with_server }

with scenarios
with Keys, KeyChecks = scene.fake_keys()

test "only a manager hands out tokens, and a new token ends the last one" {
  with_server(() => {
    ann = add_account("ann", "buyer")
    expect ann.get("/products").status() == 200 and anonymous().get("/products").status() == 401
    expect ann.post("/accounts/2/token", "").status() == 403
    expect admin().post("/accounts/2/token", "").status() == 201
    expect ann.get("/products").status() == 401
  })
}

// Takes a product through a purchase, and leaves a plan to approve.
fn set_up_team(name: Str) -> Customer {
  manager = add_account("{name} manager", "manager")
  (buyer, clerk) = (add_account("{name} buyer", "buyer"), add_account("{name} clerk", "clerk"))
  product = scene.add_steady_seller(name)
  (_, closed) = (
    scene.add_notice(Rise { product, new_price: 260, max_pallets: 2 }),
    scene.add_notice(Rise { product, new_price: 210 }),
  )
  _ = buyer.post("/notices/{closed}/withdraw", "")
  _ = buyer.put("/notices/{closed}/actual-price", `{"cents":205}`)
  _ = buyer.put("/products/{product}/forecast", scene.forecast_body([(1, 30, 77)]))
  _ = scene.set_limits(10_000_000, 100)

  // The plan may also buy under the other team's notice, which comes first.
  lot = scene.buy_all().last() else panic("the plan buys something")
  _ = scene.record(product, [scene.movement("receipt", 100, 0, lot)])
  _ = scene.add_order(product, 10, 4)
  _ = buyer.patch("/products/{product}", `{"storage_cents_per_pallet_day":40}`)

  // The access test makes and approves plans on its way to other routes, and needs each to buy
  // something. A plan only uses one of these notices, so there's enough for several.
  for _ in 0..4 {
    _ = buyer.post("/notices", Rise { product, new_price: 900, max_pallets: 1 }.body())
  }

  _ = buyer.post("/plans", "")

  Customer {
    people: [manager, buyer, clerk],
    refused: [
      (clerk, "POST PUT PATCH DELETE /* except /products/:id/movements /movements/:id/undo"),
      (clerk, "GET /accounts"),
      (buyer, "GET /accounts"),
      (buyer, "POST PUT /accounts/* /limits /plans/:id/approve"),
    ],
  }
}

test "no route lets in a stranger, or a role that's too low" {
  set_time_limit(5m)
  access_test.run(with_server, set_up_team, [:shared("/*")])
}

test "no sequence of requests breaks a rule or gets a 500" (seed: request_search.Seed) {
  set_time_limit(5m)
  request_search.run(with_server, seed, set_up_team)
}
