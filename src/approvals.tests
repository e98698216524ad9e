import keys { KeyChecks }
import tasks
import server/scenarios { day, move_clock, start }
import server/test_db
import ./scene {
  Rise, add_account, add_notice, add_steady_seller, admin, buy, make_plan, movement, record,
  set_limits, set_up_peas, with_server,
}

with scenarios
with Keys, KeyChecks = scene.fake_keys()

fn in_use() -> (Int, Int) {
  reply = admin().get("/limits")
  (reply.int_at("spent_cents"), reply.int_at("spaces_in_use"))
}

test "only a manager approves a plan, and only once" {
  with_server(() => {
    (peas, _) = set_up_peas(budget: 80_000, spaces: 4)
    plan = make_plan()
    expect add_account("ann", "buyer").post("/plans/{plan}/approve", "").status() == 403
    expect in_use() == (0, 0)

    expect scene.approve(plan).int_at("purchases.0.pallets") == 4
    expect scene.approve(plan).text_at("code") == "already_approved"
    expect in_use() == (80_000, 4)
    expect admin().get("/plans/{plan}").int_at("approved_by") == 1
    expect admin().get("/products/{peas}/lots").int_at("items.1.awaited") == 400
  })
}

test "a plan is judged again when it's approved" {
  with_server(() => {
    (peas, notice) = set_up_peas(budget: 80_000, spaces: 4)
    plan = make_plan()

    _ = set_limits(79_999, 4)
    expect scene.approve(plan).text_at("code") == "over_budget"
    _ = set_limits(80_000, 3)
    expect scene.approve(plan).text_at("code") == "no_space"
    _ = set_limits(80_000, 4)

    order = scene.add_order(peas, 1, 1)
    expect scene.approve(plan).text_at("code") == "not_worthwhile"
    _ = admin().post("/lots/{order}/cancel", "")

    if each(true, false) {
      move_clock(day * 10)
    } else {
      _ = admin().post("/notices/{notice}/withdraw", "")
    }

    expect scene.approve(plan).text_at("code") == "notice_closed"
    expect in_use() == (0, 0)
  })
}

test "what's been bought counts as stock ahead, and against the supplier's limit" {
  with_server(() => {
    (peas, limited) =
      set_up_peas(Rise { new_price: 230, max_pallets: 3 }, left: 0, budget: 1_000_000, spaces: 2)
    (plan, twin) = (make_plan(), make_plan())
    lot = buy(plan)
    _ = set_limits(1_000_000, 100)
    expect scene.approve(twin).text_at("code") == "not_worthwhile"

    appraisal = admin().get("/notices/{limited}/appraisal")
    expect appraisal.int_at("pallets.size") == 1 and appraisal.int_at("pallets.0.days_held") == 29

    // An early delivery still waits for the rise.
    _ = record(peas, [movement("receipt", 200, 0, lot)])
    expect admin().get("/notices/{limited}/appraisal").body == appraisal.body
  })
}

test "canceled pallets can be bought again, but not one that was partly delivered" {
  with_server(() => {
    (peas, limited) =
      set_up_peas(Rise { new_price: 300, max_pallets: 3 }, left: 0, budget: 1_000_000, spaces: 100)
    lot = buy()
    (delivered, still_offered) = each((0, 3), (1, 2), (100, 2), (101, 1), (300, 0))
    if delivered > 0 { _ = record(peas, [movement("receipt", delivered, 0, lot)]) }

    expect admin().get("/notices/{limited}/appraisal").int_at("pallets.size") == 0

    _ = admin().post("/lots/{lot}/cancel", "")
    expect admin().get("/notices/{limited}/appraisal").int_at("pallets.size") == still_offered
    expect scene.approve(make_plan()).status() == 200
    expect in_use() == (200 * delivered + 20_000 * still_offered, 3)
  })
}

test "a space is free once its pallet is empty, and money only comes back by canceling" {
  with_server(() => {
    (peas, _) = set_up_peas(budget: 80_000, spaces: 4)
    lot = buy()
    expect set_limits(79_999, 4).text_at("code") == "already_committed"
    expect set_limits(80_000, 3).text_at("code") == "already_committed"

    move_clock(day * 10)
    _ = record(peas, [movement("receipt", 250, 10, lot), movement("sale", 189, 10)])
    expect in_use() == (80_000, 4)
    _ = record(peas, [movement("sale", 1, 10)])
    expect in_use() == (80_000, 3)
    _ = admin().post("/lots/{lot}/cancel", "")
    expect in_use() == (50_000, 2)
    expect admin().get("/limits").json_at("free") == `{"cents":30000,"spaces":2}`
  })
}

// Each plan takes all of the room, for a different product.
fn two_rival_plans(budget: Int, spaces: Int) -> [Int; 2] {
  _ = set_up_peas(budget: budget, spaces: spaces)
  first = make_plan()
  _ = add_notice(Rise { product: add_steady_seller("beans"), new_price: 300 })
  [first, make_plan()]
}

test "managers who approve at once can't share out the same money or space" {
  with_server(() => {
    (budget, spaces) = each((60_000, 100), (1_000_000, 3))
    plans = two_rival_plans(budget, spaces)
    statuses = tasks.map_index(4, i => scene.approve(plans[i % 2]).status())
    expect statuses.sorted() == [200, 409, 409, 409] and in_use() == (60_000, 3)
  })
}

test "managers who approve at once can't count on the same sales, even with room for both" {
  with_server(() => {
    _ = set_up_peas(budget: 1_000_000, spaces: 100)
    plans = [make_plan(), make_plan(), make_plan()]
    statuses = tasks.map_index(3, i => scene.approve(plans[i]).status())
    expect statuses.sorted() == [200, 409, 409] and in_use() == (80_000, 4)
  })
}

test "a cut in the budget that races an approval either wins or is refused" {
  with_server(() => {
    plan = two_rival_plans(60_000, 3)[0]
    statuses = tasks.map_index(2, i => {
      if i == 0 { scene.approve(plan).status() } else { set_limits(1, 3).status() }
    })

    expect statuses.sorted() == [200, 409]
    expect in_use() == if statuses[0] == 200 { (60_000, 3) } else { (0, 0) }
  })
}

test "an approval that's cut off and sent again buys the plan once" {
  set_time_limit(5m)
  with_server(() => {
    plan = two_rival_plans(1_000_000, 3)[0]
    _ = set_limits(1_000_000, 100)
    _ = simulate(() => scene.approve(plan))
    start([])
    _ = scene.approve(plan)
    expect in_use() == (60_000, 3)
      and test_db.rows("select id from lot where awaited > 0").size == 1
  })
}
