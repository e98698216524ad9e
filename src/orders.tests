import keys { KeyChecks }
import server/scenarios
import ./scene { add_account, admin, with_server }

with scenarios
with Keys, KeyChecks = scene.fake_keys()

test "an order is awaited until a buyer cancels it" {
  with_server(() => {
    (peas, beans) = (scene.add_product("peas"), scene.add_product("beans"))
    order = scene.add_order(peas, 250, 7)
    expect admin().get("/products/{peas}/lots").int_at("items.0.awaited") == 250
    expect admin().get("/products/{beans}/lots").int_at("items.size") == 0

    expect add_account("cy", "clerk").post("/lots/{order}/cancel", "").status() == 403
    expect add_account("ann", "buyer").post("/lots/{order}/cancel", "").int_at("canceled") == 250
    expect admin().get("/products/{peas}/lots").int_at("items.0.awaited") == 0
  })
}

test "an order needs a product and some units" {
  with_server(() => {
    path = "/products/{scene.add_product("peas")}/orders"
    expect admin().post(path, `{"units":0,"due_on":"2027-03-08"}`).status() == 400
    expect admin().post("/products/9/orders", `{"units":1,"due_on":"2027-03-08"}`).status() == 404
  })
}
