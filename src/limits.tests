import keys { KeyChecks }
import server/scenarios
import ./scene { add_account, admin, with_server }

with scenarios
with Keys, KeyChecks = scene.fake_keys()

test "there's no room until a manager gives some" {
  with_server(() => {
    buyer = add_account("ann", "buyer")
    expect buyer.get("/limits").int_at("budget_cents") == 0
    expect buyer.put("/limits", `{"budget_cents":500,"pallet_spaces":2}`).status() == 403
    expect scene.set_limits(-1, 2).status() == 400
    expect scene.set_limits(500, 2).status() == 200
    expect admin().get("/limits").int_at("budget_cents") == 500
    expect admin().get("/limits").int_at("pallet_spaces") == 2
  })
}
