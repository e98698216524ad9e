import keys { KeyChecks }
import server/scenarios
import ./scene { add_account, admin, product_body, with_server }

with scenarios
with Keys, KeyChecks = scene.fake_keys()

test "a buyer adds a product once, and a clerk finds it by its SKU" {
  with_server(() => {
    (buyer, clerk) = (add_account("ann", "buyer"), add_account("cy", "clerk"))
    expect clerk.post("/products", product_body("peas")).status() == 403
    expect buyer.post("/products", product_body("peas")).status() == 201
    expect buyer.post("/products", product_body("peas")).text_at("code") == "sku_taken"
    beans = scene.add_product("beans")
    expect clerk.get("/products").int_at("items.size") == 2
    expect clerk.get("/products?sku=beans").int_at("items.0.id") == beans
  })
}

test "the storage cost can change, and the pallet's size can't" {
  with_server(() => {
    path = "/products/{scene.add_product("peas")}"
    expect admin().patch(path, `{"storage_cents_per_pallet_day":70}`).status() == 200
    expect admin().patch(path, `{"storage_cents_per_pallet_day":0}`).status() == 400
    expect admin().patch(path, `{"units_per_pallet":7}`).status() == 400
    expect admin().get("/products").int_at("items.0.storage_cents_per_pallet_day") == 70
  })
}
