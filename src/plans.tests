import keys { KeyChecks }
import server/scenarios
import ./scene {
  Rise, add_account, add_notice, add_steady_seller, admin, ints_in, set_limits, set_up_peas,
  with_server,
}

with scenarios
with Keys, KeyChecks = scene.fake_keys()

fn planned_pallets() -> List<Int> { ints_in(admin().post("/plans", ""), "lines", "pallets") }

// A pallet costs 20,000 cents. Those of peas gain 1550, 1050, 550 and 50, and those of beans 1850,
// 1350, 850 and 350.
test "money and space go to the pallets that gain most" {
  with_server(() => {
    _ = set_up_peas()
    _ = add_notice(Rise { product: add_steady_seller("beans"), new_price: 223 })
    for (budget, spaces, expected) in [
      (0, 0, [0, 0]),
      (1_000_000, 100, [4, 4]),
      (60_000, 100, [1, 2]),
      (59_999, 100, [1, 1]),
      (1_000_000, 5, [2, 3]),
    ] {
      _ = set_limits(budget, spaces)
      expect planned_pallets() == expected
    }
  })
}

test "two notices for one product don't count on the same sales" {
  with_server(() => {
    (peas, beans) = (add_steady_seller("peas"), add_steady_seller("beans"))
    _ = (
      add_notice(Rise { product: peas }),
      add_notice(Rise { product: beans }),
      add_notice(Rise { product: peas, new_price: 225 }),
    )
    _ = admin().post("/notices/{add_notice(Rise { product: beans, new_price: 900 })}/withdraw", "")
    _ = set_limits(1_000_000, 100)
    expect planned_pallets() == [0, 4, 5]
  })
}

test "nothing is bought from a supplier whose old price is above another's new one" {
  with_server(() => {
    (peas, _) = set_up_peas(budget: 1_000_000, spaces: 100)
    bolt =
      scene.add_notice(Rise { product: peas, supplier: "Bolt", old_price: 300, new_price: 330 })
    expect planned_pallets() == [4, 0]

    plan = admin().get("/plans/1")
    expect plan.int_at("cost_cents") == 80_000 and plan.int_at("saving_cents") == 8_000
    expect plan.int_at("holding_cents") == 4_800
    expect plan.text_at("lines.1.limited_by") == "cheaper_supplier"

    appraisal = admin().get("/notices/{bolt}/appraisal")
    expect appraisal.int_at("later_price_cents") == 220 and appraisal.int_at("pallets.size") == 0
    expect appraisal.text_at("limited_by") == "cheaper_supplier"
  })
}

test "a plan is kept as it was made, and buys nothing" {
  with_server(() => {
    expect planned_pallets().is_empty()
    (peas, _) = set_up_peas(budget: 1_000_000, spaces: 3)
    expect add_account("cy", "clerk").post("/plans", "").status() == 403

    made = add_account("ann", "buyer").post("/plans", "")
    expect made.int_at("cost_cents") == 60_000 and made.int_at("saving_cents") == 6_000
    expect made.int_at("holding_cents") == 50 * (9 + 19 + 29)
    expect made.int_at("lines.0.worthwhile_pallets") == 4
    expect made.text_at("lines.0.sold_out_on") == "2027-04-09"

    _ = set_limits(0, 0)
    expect admin().get("/plans/{made.int_at("id")}").body == made.body
    expect admin().get("/plans").int_at("items.0.made_by") == 3
    expect admin().get("/products/{peas}/lots").int_at("items.size") == 1
  })
}

// Each flavor has a notice for goods that expire too soon, and one for a pallet that gains 1550.
test "a range of like products fills the free spaces" {
  set_time_limit(5m)
  with_server(() => {
    for number in 0..60 {
      flavor = add_steady_seller("flavor {number}")
      _ = add_notice(Rise { product: flavor, expires_on: 12 })
      _ = add_notice(Rise { product: flavor, max_pallets: 1 })
    }

    _ = set_limits(100_000_000, 40)
    expect planned_pallets().sum() == 40
  })
}

// Adds a product that sells a pallet a day, and costs 10 cents a day to store.
fn add_fast_seller(sku: Str) -> Int {
  product = scene.add_product(sku)
  _ = admin().patch("/products/{product}", `{"storage_cents_per_pallet_day":10}`)
  _ = scene.record(product, [
    scene.movement("receipt", 2_800, -28),
    scene.movement("sale", 2_800, -1),
  ])

  product
}

test "many cheap offers don't hide the dear ones that fill the budget" {
  set_time_limit(5m)
  with_server(() => {
    (dear, net): (List<Int>, Int) = each(([2], 109_990), ([1, 1], 110_000))
    best_ratio = Rise { old_price: 5_100, new_price: 5_700, max_pallets: 1 }
    offers = [best_ratio]
      + dear.map(pallets => Rise { old_price: 5_000, new_price: 5_550, max_pallets: pallets })
      + List.filled_by(20, k => Rise { old_price: 100 + k, new_price: 102 + k, max_pallets: 2 })

    for at, offer in offers {
      _ = add_notice(Rise { ..offer, product: add_fast_seller("offer {at}") })
    }

    _ = set_limits(1_000_000, 100)
    expect planned_pallets() == [0] + dear + List.filled(20, 0)
    plan = admin().get("/plans/1")
    expect plan.int_at("saving_cents") - plan.int_at("holding_cents") == net
  })
}
