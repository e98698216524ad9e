import keys { KeyChecks }
import server/scenarios { anonymous }
import ./scene { add_account, admin, with_server }

with scenarios
with Keys, KeyChecks = scene.fake_keys()

test "only a manager hands out tokens, and a new token ends the last one" {
  with_server(() => {
    ann = add_account("ann", "buyer")
    expect ann.get("/products").status() == 200 and anonymous().get("/products").status() == 401
    expect ann.post("/accounts/2/token", "").status() == 403
    expect admin().post("/accounts/2/token", "").status() == 201
    expect ann.get("/products").status() == 401
  })
}
