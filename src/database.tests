// Writes that no route should make, sent straight to the database.
import keys { KeyChecks }
import sql { Statement }
import server/scenarios
import server/test_db
import ./scene { add_notice, add_steady_seller, make_plan, set_limits, with_server }

with scenarios
with Keys, KeyChecks = scene.fake_keys()

// Runs the statements in one transaction, and returns "saved" or else what went wrong.
fn outcome_of(statements: [Statement]) -> Text {
  with db.Pool = db.new_pool(), db.Db = test_db.of_scene() {
    db.transaction(tx => {
      for statement in statements { tx.execute(statement) }
    }) catch e {
      return e.operator_message()
    }

    "saved"
  }
}

// Buys one pallet of 100 units under plan 2. The last statement is the approval.
fn buying_at(price: Int) -> List<Statement> {
  [
    """
      insert into lot values
        (99, 1, '2027-03-01', '2027-03-11', null, null, 100, 100, 0, 0, 0, 0, 0, 0, '2027-03-01')
      """,
    "insert into purchase values (99, 2, 1, 1, 100, {price}, 50, 1, 0, '2027-04-01')",
    "update plan set approved_on = '2027-03-01', approved_by = 1 where id = 2",
  ]
}

fn breaks(rule: Str, statements: [Statement]) { expect outcome_of(statements).contains(rule) }

test "the database refuses a write that would break the limits" {
  with_server(() => {
    _ = (add_notice(add_steady_seller("peas"), 220), set_limits(40_000, 1))
    _ = (make_plan(), make_plan(), scene.approve(1))

    breaks("limits_cover_purchases", ["update limits set budget_cents = 19999"])
    breaks("limits_cover_purchases", ["update limits set pallet_spaces = 0"])
    breaks("approval_is_final", ["update plan set approved_on = null, approved_by = null"])
    breaks("lot_never_grows", ["update lot set on_hand = 91, sold = 279 where id = 1"])
    breaks("lot_adds_up", ["update lot set on_hand = 89 where id = 1"])

    breaks("approval_fits", buying_at(200))
    expect outcome_of(["update limits set pallet_spaces = 2"]) == "saved"
    breaks("approval_fits", buying_at(201))
    breaks("purchase_is_approved", buying_at(200)[..2])
    expect outcome_of(buying_at(200)) == "saved"
  })
}
