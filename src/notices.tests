import keys { KeyChecks }
import server/scenarios { anonymous, day, move_clock }
import ./scene { Rise, add_account, admin, with_server }

with scenarios
with Keys, KeyChecks = scene.fake_keys()

fn open_count() -> Int { admin().get("/notices?only_open=true").int_at("items.size") }

test "a notice is open until it's withdrawn or the price rises" {
  with_server(() => {
    (peas, buyer) = (scene.add_product("peas"), add_account("ann", "buyer"))
    added = buyer.post("/notices", Rise { product: peas }.body())
    expect added.text_at("arrives_on") == "2027-03-11"
    _ = scene.add_notice(Rise { product: peas, new_price: 230 })
    expect open_count() == 2

    expect buyer.post("/notices/{added.int_at("id")}/withdraw", "").status() == 200
    move_clock(day * 9)
    expect open_count() == 1
    move_clock(day)
    expect open_count() == 0 and admin().get("/notices").int_at("items.size") == 2
  })
}

test "a notice has to be of a rise that's still to come" {
  with_server(() => {
    peas = scene.add_product("peas")
    for body in [
      Rise { product: peas, new_price: 200 }.body(),
      Rise { product: peas, rises_on: 0 }.body(),
      Rise { product: peas, arrives_on: -1 }.body(),
    ] {
      expect admin().post("/notices", body).status() == 400
    }

    expect admin().post("/notices", Rise { product: peas + 1 }.body()).status() == 404
    expect add_account("cy", "clerk").post("/notices", Rise { product: peas }.body()).status()
      == 403
    expect anonymous().post("/notices", Rise { product: peas }.body()).status() == 401
  })
}
