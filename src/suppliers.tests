// How other suppliers' prices bear on a notice, from its appraisal to its purchase's report.
import keys { KeyChecks }
import server/scenarios { day, move_clock }
import ./scene {
  Rise, add_notice, add_steady_seller, admin, approve, buy, make_plan, movement, record,
  set_actual_price, set_up_peas, with_server, withdraw,
}

with scenarios
with Keys, KeyChecks = scene.fake_keys()

// Returns the notice's later price, and how many pallets are worth buying under it.
fn appraised(notice: Int) -> (Int, Int) {
  reply = admin().get("/notices/{notice}/appraisal")
  (reply.int_at("later_price_cents"), reply.int_at("pallets.size"))
}

fn reported_price(lot: Int) -> Int { admin().get("/purchases/{lot}").int_at("later_price_cents") }

// Nothing can be bought under it.
fn bolts_rise(old_price: Int, new_price: Int, rises_on: Int) -> Rise {
  Rise { supplier: "Bolt", old_price, new_price, rises_on, max_pallets: 0 }
}

test "a saving is measured against the cheapest supplier, and a purchase keeps that price" {
  with_server(() => {
    (_, acme) = set_up_peas(budget: 1_000_000, spaces: 100)
    bolt = add_notice(Rise { supplier: "Bolt", old_price: 205, new_price: 212 })
    expect appraised(acme) == (212, 2) and appraised(bolt) == (212, 1)

    plan = admin().post("/plans", "")
    expect plan.int_at("lines.0.pallets") == 2 and plan.int_at("lines.1.pallets") == 0
    expect plan.int_at("saving_cents") == 2_400 and plan.int_at("holding_cents") == 1_400

    lot = buy(plan.int_at("id"))
    withdraw(bolt)
    expect reported_price(lot) == 212

    move_clock(day * 10)
    set_actual_price(acme, 230)
    expect reported_price(lot) == 212
    set_actual_price(acme, 208)
    expect reported_price(lot) == 208
  })
}

test "a dearer supplier's price is kept too, in case the rise is larger than announced" {
  with_server(() => {
    (_, acme) = set_up_peas(budget: 1_000_000, spaces: 100)
    _ = add_notice(Rise { supplier: "Bolt", old_price: 300, new_price: 330 })
    lot = buy()
    expect reported_price(lot) == 220

    move_clock(day * 10)
    set_actual_price(acme, 400)
    expect reported_price(lot) == 330
  })
}

test "an approval goes by the other suppliers' prices on its own day" {
  with_server(() => {
    _ = set_up_peas(budget: 1_000_000, spaces: 100)
    (plan, supplier) = (make_plan(), each("Bolt", "acme", "Acme ", "Acme"))
    second = add_notice(Rise { supplier, old_price: 205, new_price: 212 })
    if supplier != "Acme" {
      expect approve(plan).text_at("code") == "not_worthwhile"
      expect admin().get("/purchases").int_at("items.size") == 0
      withdraw(second)
    }

    expect approve(plan).int_at("purchases.0.projected_saving_cents") == 8_000
  })
}

test "a past rise gives a going price for 84 days, unless there's later word" {
  with_server(() => {
    peas = scene.add_product("peas")
    bolt = add_notice(bolts_rise(190, 212, 1))

    // On day 85, that rise was 84 days ago, and peas sell 10 a day.
    move_clock(day * 85)
    _ = record(peas, [movement("receipt", 370, 57), movement("sale", 280, 84)])
    acme = add_notice(Rise { rises_on: 95 })
    expect appraised(acme) == (212, 2)

    match each(0..3) {
      0 => set_actual_price(bolt, 240)
      1 => _ = add_notice(bolts_rise(212, 230, 95))
      else => {
        _ = record(peas, [movement("sale", 10, 85)])
        move_clock(day)
      }
    }

    expect appraised(acme) == (220, 4)
  })
}

test "a going price is from the supplier's latest rise, and then its latest notice" {
  with_server(() => {
    (_, acme) = set_up_peas()
    _ = add_notice(Rise { ..bolts_rise(100, 101, 31), product: add_steady_seller("beans") })

    _ = add_notice(bolts_rise(190, 211, 19))

    _ = add_notice(bolts_rise(190, 205, 18))

    expect appraised(acme).0 == 211

    latest = add_notice(bolts_rise(190, 215, 19))

    expect appraised(acme).0 == 215

    withdraw(latest)
    expect appraised(acme).0 == 211
    set_actual_price(latest, 201)
    expect appraised(acme).0 == 201
  })
}

test "a supplier that's just as cheap rules a notice out, whatever else does" {
  with_server(() => {
    product = if each(true, false) { add_steady_seller("peas") } else { scene.add_product("okra") }
    rise = each(Rise {}, Rise { max_pallets: 0 }, Rise { expires_on: 1 })
    acme = add_notice(Rise { ..rise, product, new_price: 900 })
    _ = (
      add_notice(Rise { product, supplier: "Cole", old_price: 100, new_price: 800 }),
      add_notice(Rise { product, supplier: "Dove", old_price: 100, new_price: 700 }),
    )
    _ = add_notice(Rise { product, supplier: "Bolt", old_price: 100, new_price: 200 })
    expect appraised(acme) == (200, 0)
    expect admin().get("/notices/{acme}/appraisal").text_at("limited_by") == "cheaper_supplier"
  })
}

fn limited_by(notice: Int) -> Text {
  admin().get("/notices/{notice}/appraisal").text_at("limited_by")
}

test "a rise that's over 84 days off doesn't hide a supplier's cheaper price" {
  with_server(() => {
    (_, acme) = set_up_peas()
    second_rise = each(300, 85, 84)
    _ = (add_notice(bolts_rise(150, 190, 5)), add_notice(bolts_rise(190, 260, second_rise)))
    planned = admin().post("/plans", "").int_at("pallets")
    if second_rise == 84 {
      expect appraised(acme) == (220, 4) and planned == 4
    } else {
      expect appraised(acme) == (190, 0) and limited_by(acme) == "cheaper_supplier" and planned == 0
    }
  })
}

test "a supplier whose rises are all far off goes by the earliest, and then its latest notice" {
  with_server(() => {
    (_, acme) = set_up_peas()
    _ = (add_notice(bolts_rise(205, 212, 100)), add_notice(bolts_rise(212, 260, 300)))
    plan = admin().post("/plans", "")
    expect appraised(acme) == (212, 2) and plan.int_at("pallets") == 2
    expect plan.int_at("saving_cents") == 2_400 and plan.int_at("holding_cents") == 1_400

    _ = add_notice(bolts_rise(205, 215, 100))
    expect appraised(acme).0 == 215
  })
}

test "a rise that's called off gives a going price once its actual price is recorded" {
  with_server(() => {
    (_, acme) = set_up_peas()
    bolt = add_notice(bolts_rise(150, 190, 5))
    withdraw(bolt)
    plan = make_plan()
    expect admin().get("/plans/{plan}").int_at("pallets") == 4

    set_actual_price(bolt, 150)
    expect appraised(acme) == (150, 0) and limited_by(acme) == "cheaper_supplier"
    expect approve(plan).status() == 409 and approve(plan).text_at("code") == "not_worthwhile"

    set_actual_price(bolt, 212)
    expect appraised(acme) == (212, 2)
    expect reported_price(buy()) == 212
  })
}

test "a purchase keeps its later price, whatever a rival records or announces afterward" {
  with_server(() => {
    _ = set_up_peas()
    bolt = add_notice(bolts_rise(150, 190, 5))
    withdraw(bolt)
    lot = buy()
    if each(true, false) {
      set_actual_price(bolt, 150)
    } else {
      _ = add_notice(bolts_rise(150, 190, 300))
    }

    expect reported_price(lot) == 220
  })
}

test "a far-off rise that's called off gives the going price, until there's a nearer one" {
  with_server(() => {
    (_, acme) = set_up_peas()
    far_off = add_notice(bolts_rise(205, 260, 300))
    withdraw(far_off)
    set_actual_price(far_off, 205)
    expect appraised(acme) == (205, 1)

    nearer = add_notice(bolts_rise(205, 212, 84))
    expect appraised(acme) == (212, 2)
    withdraw(nearer)
    expect appraised(acme) == (205, 1)
  })
}
