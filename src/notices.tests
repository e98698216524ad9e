import keys { KeyChecks }
import server/scenarios { anonymous, day, move_clock }
import ./scene { add_account, admin, notice_body, with_server }

with scenarios
with Keys, KeyChecks = scene.fake_keys()

fn open_count() -> Int { admin().get("/notices?only_open=true").int_at("items.size") }

test "a notice is open until it's withdrawn or the price rises" {
  with_server(() => {
    (peas, buyer) = (scene.add_product("peas"), add_account("ann", "buyer"))
    added = buyer.post("/notices", notice_body(peas, 220))
    expect added.text_at("arrives_on") == "2027-03-11"
    _ = scene.add_notice(peas, 230)
    expect open_count() == 2

    expect buyer.post("/notices/{added.int_at("id")}/withdraw", "").status() == 200
    move_clock(day * 9)
    expect open_count() == 1
    move_clock(day)
    expect open_count() == 0 and admin().get("/notices").int_at("items.size") == 2
  })
}

test "a notice has to be of a rise that's still to come" {
  with_server(() => {
    peas = scene.add_product("peas")
    for body in [
      notice_body(peas, 200),
      notice_body(peas, 220).replace("03-11", "03-01"),
      notice_body(peas, 220, `"arrives_on":"2027-02-28"`),
    ] {
      expect admin().post("/notices", body).status() == 400
    }

    expect admin().post("/notices", notice_body(peas + 1, 220)).status() == 404
    expect add_account("cy", "clerk").post("/notices", notice_body(peas, 220)).status() == 403
    expect anonymous().post("/notices", notice_body(peas, 220)).status() == 401
  })
}
