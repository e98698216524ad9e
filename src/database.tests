// Writes that no route should make, sent straight to the database, and migrations of old rows.
import keys { KeyChecks }
import sql { Statement }
import server/scenarios
import server/test_db
import ./scene {
  Rise, add_notice, add_steady_seller, buy, make_plan, set_limits, set_up_peas, with_server,
}

with scenarios
with Keys, KeyChecks = scene.fake_keys()

// Runs the statements in one transaction, and returns "saved" or else what went wrong.
fn outcome_of(statements: [Statement]) -> Text {
  with db.Pool = db.new_pool(), db.Db = test_db.of_scene() {
    db.transaction(tx => {
      for statement in statements { tx.execute(statement) }
    }) catch e {
      return e.operator_message()
    }

    "saved"
  }
}

// The rows of a purchase. As it stands, it's the one pallet of peas that plan 2 recommends.
data Buying {
  product: Int = 1,
  units: Int = 100,
  rises_on: Text? = "2027-03-11",
  expires_on: Text? = none,
  pallets: Int = 1,
  per_pallet: Int = 100,
  price: Int = 200,
  other_price: Int? = none,
}

// The last statement is the approval.
fn Buying.statements(self) -> List<Statement> {
  [
    """
      insert into lot values (99, {@product}, '2027-03-01', '2027-03-11', {@rises_on}::text::date,
        {@expires_on}::text::date, {@units}, {@units}, 0, 0, 0, 0, 0, 0, '2027-03-01')
      """,
    """
      insert into purchase
      values (99, 2, 1, {@pallets}, {@per_pallet}, {@price}, 50, 1, 0, '2027-04-01', {@other_price})
      """,
    "update plan set approved_on = '2027-03-01', approved_by = 1 where id = 2",
  ]
}

fn breaks(rule: Str, statements: [Statement]) { expect outcome_of(statements).contains(rule) }

test "the database refuses a write that would break the limits" {
  with_server(() => {
    _ = set_up_peas(budget: 40_000, spaces: 1)
    _ = (make_plan(), make_plan(), scene.approve(1))

    breaks("limits_cover_purchases", ["update limits set budget_cents = 19999"])
    breaks("limits_cover_purchases", ["update limits set pallet_spaces = 0"])
    breaks("approval_is_final", ["update plan set approved_on = null, approved_by = null"])
    breaks("lot_only_grows_by_undo", ["update lot set on_hand = 91, sold = 279 where id = 1"])
    breaks("undone_lot_is_empty", ["update lot set is_undone = true where id = 1"])
    breaks("lot_adds_up", ["update lot set on_hand = 89 where id = 1"])

    buying = Buying {}.statements()
    breaks("approval_fits", buying)
    expect set_limits(39_999, 2).status() == 200
    breaks("approval_fits", buying)
    expect set_limits(40_000, 2).status() == 200
    breaks("purchase_is_approved", buying[..2])
    expect outcome_of(buying) == "saved"
  })
}

test "the database refuses a purchase that differs from its plan, or that's changed later" {
  with_server(() => {
    _ = (set_up_peas(budget: 40_000, spaces: 1), scene.add_product("beans"))
    _ = (make_plan(), make_plan(), set_limits(1_000_000, 100))

    for wrong in [
      Buying { product: 2 },
      Buying { units: 99 },
      Buying { rises_on: none },
      Buying { expires_on: "2027-09-01" },
      Buying { pallets: 2, units: 200 },
      Buying { per_pallet: 200, units: 200 },
      Buying { price: 199 },
    ] {
      breaks("purchase_is_as_planned", wrong.statements())
    }

    breaks("bought_below_other_price", Buying { other_price: 200 }.statements())
    expect outcome_of(Buying {}.statements()) == "saved"
    breaks("purchase_is_final", ["update purchase set unit_price_cents = 1"])
    breaks("purchase_is_kept", ["delete from purchase"])
  })
}

test "the database never lets a disabled account back in" {
  with_server(() => {
    _ = (scene.add_account("ann", "manager"), scene.admin().post("/accounts/2/disable", ""))
    breaks("disabled_has_no_token", ["update account set token_hash = 'x' where id = 2"])
    breaks("disabling_is_final", ["update account set is_disabled = false where id = 2"])
  })
}

fn mark_undone(id: Int) -> Statement {
  "update movement set undone_by = 1, undone_on = '2027-03-01' where id = {id}"
}

test "the database never loses or alters a movement, or has one undone twice" {
  with_server(() => {
    _ = add_steady_seller("peas")
    rule = "movement_is_only_undone_once"
    breaks("movement_is_kept", ["delete from movement where id = 2"])
    breaks(rule, ["update movement set units = 28 where id = 2"])
    breaks(rule, ["update movement set undone_by = 1, undone_on = day, units = 28 where id = 2"])
    breaks(rule, ["update movement set undone_on = day where id = 2"])

    expect outcome_of([mark_undone(2)]) == "saved"
    breaks(rule, [mark_undone(2)])
    breaks(rule, ["update movement set undone_by = null, undone_on = null where id = 2"])

    listed = scene.admin().get("/products/1/movements")
    expect listed.json_at("items.0")
      == `{"id":1,"kind":"receipt","units":370,"day":"2027-02-01","undone_by":null,"undone_on":null}`
    expect listed.int_at("items.1.undone_by") == 1
    expect listed.text_at("items.1.undone_on") == "2027-03-01"
  })
}

test "the database refuses an undo that would take purchases over the pallet spaces" {
  with_server(() => {
    _ = set_up_peas(budget: 20_000, spaces: 1)
    lot = buy()
    _ = scene.record(1, ["receipt", "sale"].map(kind => scene.movement(kind, 100, 0, lot)))
    refill: Statement =
      "update lot set on_hand = 100, sold = 0, sold_early = 0, last_undone_id = 4 where id = {lot}"

    expect set_limits(20_000, 0).status() == 200
    breaks("undo_fits", [refill, mark_undone(4)])
    expect set_limits(20_000, 1).status() == 200
    expect outcome_of([refill, mark_undone(4)]) == "saved"
  })
}

test "a day counts in the pace until the last of its movements is undone" {
  with_server(() => {
    path = "/notices/{add_notice(Rise { product: scene.add_product("peas") })}/appraisal"
    _ = scene.record(1, [
      scene.movement("receipt", 90, -40),
      scene.movement("sale", 30, -40),
      scene.movement("customer_return", 7, -40),
    ])

    for (id, units, days) in [(3, 30, 40), (2, 0, 40), (1, 0, 28)] {
      expect outcome_of([mark_undone(id)]) == "saved"
      expect scene.admin().get(path).json_at("pace") == "\{\"units\":{units},\"days\":{days}}"
    }
  })
}

test "movements from before there were daily totals still count in the pace" {
  old_rows: Sql = """
    insert into product (sku, name, units_per_pallet, storage_cents_per_pallet_day)
    values ('peas', 'Peas', 100, 50);
    insert into movement (product_id, kind, units, day)
    values (1, 'receipt', 900, '2027-01-20'), (1, 'sale', 300, '2027-02-01'),
      (1, 'write_off', 50, '2027-02-01'), (1, 'sale', 100, '2027-02-28'),
      (1, 'customer_return', 7, '2027-02-28')
    """

  scene.with_upgrade_from(:before_trading_days, [old_rows], () => {
    _ = scene.record(1, [scene.movement("customer_return", 3, -1)])
    appraisal = scene.admin().get("/notices/{add_notice(Rise {})}/appraisal")
    expect appraisal.json_at("pace") == `{"units":390,"days":40}`
  })
}

test "a purchase from before suppliers were compared and expired sales counted keeps its report" {
  old_rows: Sql = """
    insert into product values (1, 'peas', 'Peas', 100, 50);
    update limits set budget_cents = 20000, pallet_spaces = 1;
    insert into notice values
      (1, 1, 'Acme', 200, 220, '2027-02-01', '2027-02-01', '2027-02-15', 1, false, null),
      (2, 1, 'Bolt', 100, 110, '2027-02-01', '2027-02-01', null, 1, false, null);
    insert into plan values (1, '2027-01-20', 1, true, '2027-01-20', 1);
    insert into plan_line values (1, 1, 1, 1, 'no_more_offered', 1, 20000, 2000, 450, '2027-02-10');
    insert into lot values (1, 1, '2027-01-20', '2027-02-01', '2027-02-01', '2027-02-15',
      100, 0, 0, 0, 100, 0, 0, 15, '2027-02-16');
    insert into purchase values (1, 1, 1, 1, 100, 200, 50, 2000, 450, '2027-02-10')
    """

  scene.with_upgrade_from(:before_other_prices, [old_rows], () => {
    report = scene.admin().get("/purchases/1")
    expect report.int_at("later_price_cents") == 220 and report.int_at("lot.sold_expired") == 0
    expect report.int_at("achieved.net_cents") == 1_250 and report.text_at("verdict") == "paid"
  })
}

test "a token that was issued for the admin's account stops working, and others don't" {
  old_rows: Sql = """
    update account set token_hash = sha256('the old token of the admin');
    insert into account (name, role, token_hash)
    values ('ann', 'manager', sha256('the old token of a manager'))
    """

  scene.with_upgrade_from(:before_other_prices, [old_rows], () => {
    expect scene.with_token("eve", "the old token of the admin").get("/limits").status() == 401
    expect scene.with_token("ann", "the old token of a manager").get("/limits").status() == 200
    expect scene.admin().get("/limits").status() == 200
    breaks("admin_has_no_token", ["update account set token_hash = 'x' where id = 1"])
  })
}

// Three pallets of peas were worth buying, and one was bought. It's due tomorrow.
const rows_before_forecasts: Sql = """
  insert into product values (1, 'peas', 'Peas', 100, 50);
  update limits set budget_cents = 20000, pallet_spaces = 1;
  insert into notice values (1, 1, 'Acme', 200, 220, '2027-03-02', '2027-03-02', null, 3, false, null);
  insert into plan values (1, '2027-02-20', 1, true, '2027-02-20', 1);
  insert into plan_line values (1, 1, 1, 3, 'no_more_offered', 1, 20000, 2000, 450, '2027-03-11');
  insert into movement (product_id, kind, units, day)
  values (1, 'receipt', 280, '2027-02-01'), (1, 'sale', 280, '2027-02-19');
  insert into lot values (1, 1, '2027-02-20', '2027-03-02', '2027-03-02', null,
    100, 100, 0, 0, 0, 0, 0, 0, '2027-02-20');
  insert into purchase values (1, 1, 1, 1, 100, 200, 50, 2000, 450, '2027-03-11')
  """

test "a plan from before there were forecasts owes nothing to one" {
  scene.with_upgrade_from(:before_forecasts, [rows_before_forecasts], () => {
    scene.set_forecast(1, [(1, 730, 0)])
    expect scene.admin().get("/plans/1").int_at("lines.0.worthwhile_without_forecast") == 3
  })
}

test "a purchase from before there were outlooks has one" {
  scene.with_upgrade_from(:before_forecasts, [rows_before_forecasts], () => {
    expect scene.admin().get("/purchases/1").json_at("outlook")
      == scene.outlook_json(0, 10, 1_550, is_at_risk: false)
  })
}

const old_product: Sql = "insert into product values (1, 'peas', 'Peas', 100, 50)"

const old_undone_lot: Sql = """
  insert into lot values (91, 1, '2027-02-28', '2027-02-28', null, null,
    200, 0, 200, 0, 0, 0, 0, 0, '2027-02-28', 0, null, true)
  """

const old_order: Sql = """
  insert into lot values (92, 1, '2027-02-28', '2027-03-05', null, null,
    50, 50, 0, 0, 0, 0, 0, 0, '2027-02-28')
  """

const old_arrival: Sql = """
  insert into lot values (92, 1, '2027-02-28', '2027-02-28', null, null,
    50, 0, 0, 50, 0, 0, 0, 0, '2027-02-28')
  """

const old_delivery: Sql = "insert into movement (product_id, kind, units, day, lot_id) values (1, 'receipt', 50, '2027-02-28', 92)"

test "a lot that an earlier build undid comes back, unless an order was made since on its day" {
  (old_rows, comes_back): (List<Sql>, Bool) = each(
    ([old_product, old_undone_lot, old_order], false),
    ([old_product, old_undone_lot, old_arrival, old_delivery], false),
    ([old_product, old_undone_lot, old_arrival], true),
    ([old_product, old_order, old_undone_lot], true),
  )

  scene.with_upgrade_from(:before_overtaking, old_rows, () => {
    expect scene.record(1, [scene.movement("receipt", 200, -1)]).status() == 201
    expect (scene.admin().get("/products/1/lots").int_at("items.0.id") == 91) == comes_back
  })
}
