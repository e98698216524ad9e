import keys { KeyChecks }
import tasks
import server/scenarios { StoredRow, TestClient, kill, set_peer, start, wait }
import server/test_db
import ./scene { Rise, admin, with_server, with_token }

with scenarios
with Keys, KeyChecks = scene.fake_keys()

// Takes a new token for the account, and returns a client that sends it.
fn sign_in_to(manager: TestClient, id: Int) -> TestClient {
  with_token("account {id}", manager.post("/accounts/{id}/token", "").text_at("token"))
}

fn is_let_in(client: TestClient) -> Bool { client.get("/limits").status() == 200 }

test "a manager looks after clerks, buyers and their own token, but not other managers" {
  with_server(() => {
    (ann, bob) = (scene.add_account("ann", "manager"), scene.add_account("bob", "manager"))
    expect ann.post("/accounts", `{"name":"eve","role":"manager"}`).status() == 403
    expect ann.post("/accounts/3/token", "").status() == 403
    expect ann.post("/accounts/1/token", "").status() == 403
    expect ann.post("/accounts/99/token", "").status() == 404
    for id in 1..=3 {
      expect ann.post("/accounts/{id}/disable", "").status() == 403
    }

    expect ann.post("/accounts/99/disable", "").status() == 404
    expect is_let_in(bob)

    for body in [`{"name":"cy","role":"clerk"}`, `{"name":"di","role":"buyer"}`] {
      id = ann.post("/accounts", body).int_at("id")
      hired = sign_in_to(ann, id)
      expect is_let_in(hired) and hired.get("/accounts").status() == 403
      expect ann.post("/accounts/{id}/disable", "").status() == 200
      expect hired.get("/limits").status() == 401
      expect ann.post("/accounts/{id}/token", "").text_at("code") == "account_disabled"
    }

    expect is_let_in(sign_in_to(ann, 2)) and ann.get("/limits").status() == 401
  })
}

test "the admin's account has no token to take, and can't be disabled" {
  with_server(() => {
    reply = admin().post(each("/accounts/1/token", "/accounts/1/disable"), "")
    expect reply.status() == 409 and reply.text_at("code") == "admin_account"
  })
}

test "a disabled manager is shut out for good, and their approvals stand" {
  with_server(() => {
    (ann, bob) = (scene.add_account("ann", "manager"), scene.add_account("bob", "manager"))
    _ = scene.set_up_peas(budget: 80_000, spaces: 4)
    expect ann.post("/plans/{scene.make_plan()}/approve", "").status() == 200

    disabled = `{"id":2,"name":"ann","role":"manager","is_disabled":true}`
    for _ in 0..2 {
      reply = admin().post("/accounts/2/disable", "")
      expect reply.status() == 200 and reply.body == disabled
    }

    if each(false, true) {
      kill()
      start([])
    }

    expect ann.get("/limits").status() == 401
    expect ann.post("/plans/{scene.make_plan()}/approve", "").status() == 401
    expect admin().get("/plans/1").int_at("approved_by") == 2
    expect admin().get("/purchases").int_at("items.size") == 1
    expect bob.get("/accounts").json_at("items.1") == disabled

    refused = admin().post("/accounts/2/token", "")
    expect refused.status() == 409 and refused.text_at("code") == "account_disabled"
    expect bob.post("/accounts/2/token", "").status() == 403
    expect bob.post("/accounts/2/disable", "").status() == 403
  })
}

test "accounts are listed a page at a time" {
  with_server(() => {
    _ = (scene.add_account("ann", "buyer"), scene.add_account("cy", "clerk"))
    first = admin().get("/accounts?limit=2")
    expect first.int_at("items.size") == 2
    expect first.json_at("items.0")
      == `{"id":1,"name":"admin","role":"manager","is_disabled":false}`
    expect admin().get("/accounts?after={first.text_at("next")}").json_at("items")
      == `[{"id":3,"name":"cy","role":"clerk","is_disabled":false}]`
  })
}

test "a token that's asked for as its account is disabled doesn't outlast it" {
  with_server(() => {
    ann = scene.add_account("ann", "manager")
    disabler = each(0, 1)
    replies = tasks.map_index(2, i => {
      if i == disabler {
        admin().post("/accounts/2/disable", "")
      } else {
        ann.post("/accounts/2/token", "")
      }
    })

    expect replies[disabler].status() == 200 and ann.get("/limits").status() == 401
    if replies[1 - disabler].status() == 201 {
      expect with_token("ann", replies[1 - disabler].text_at("token")).get("/limits").status()
        == 401
    }
  })
}

test "a token that's being replaced can't be traded for one that outlasts it" {
  with_server(() => {
    ann = scene.add_account("ann", "manager")
    replies = simulate(only: [], () => {
      tasks.map([admin(), ann], client => client.post("/accounts/2/token", ""))
    })

    expect is_let_in(with_token("ann", replies[0].text_at("token"))) and not is_let_in(ann)
    expect replies[1].status() == 401
      or not is_let_in(with_token("eve", replies[1].text_at("token")))
  })
}

test "a write that's sent again with the account's next token is done once" {
  with_server(() => {
    first = scene.add_account("ann", "buyer").with_header("idempotency-key", "the first plan")
    made = first.post("/plans", "")
    next = sign_in_to(admin(), 2).with_header("idempotency-key", "the first plan")
    expect first.post("/plans", "").status() == 401 and next.post("/plans", "").body == made.body
    expect admin().get("/plans").int_at("items.size") == 1
  })
}

test "a request that's still being sent when its account is disabled is refused" {
  with_server(() => {
    ann = scene.add_account("ann", "manager").with_slow_body(2s)
    _ = scene.set_up_peas(budget: 80_000, spaces: 4)
    _ = scene.make_plan()
    sale = scene.movement("sale", 1, 0)
    (method, path, body): (Text, Text, Text) = each(
      ("POST", "/plans/1/approve", `{  }`),
      ("POST", "/plans", `{  }`),
      ("POST", "/accounts", `{"name":"eve","role":"buyer"}`),
      ("POST", "/products/1/movements", "\{\"movements\":[{sale}]}"),
      ("GET", "/plans", `{  }`),
      ("GET", "/accounts", `{  }`),
      ("POST", "/products/1/movements", "\{\"movements\":[{sale}]{" ".repeat(100_000)}}"),
    )

    statuses = tasks.map_index(2, i => {
      if i == 0 { return ann.call(method, path, body).status() }
      wait(500ms)
      admin().post("/accounts/2/disable", "").status()
    })

    expect statuses == [401, 200]
  })
}

test "a sale that's still being sent when its token is replaced is refused" {
  with_server(() => {
    (peas, cy) = (scene.add_steady_seller("peas"), scene.add_account("cy", "clerk"))
    sale = "\{\"movements\":[{scene.movement("sale", 1, 0)}]}"
    statuses = tasks.all(
      () => cy.with_slow_body(2s).post("/products/{peas}/movements", sale).status(),
      () => {
        wait(500ms)
        admin().post("/accounts/2/token", "").status()
      },
    )

    expect statuses == (401, 201) and scene.on_hand(peas) == [90]
  })
}

test "a read that's being worked out when its token ends is answered, but the next isn't" {
  with_server(() => {
    (ending, cy) = (each("token", "disable"), scene.add_account("cy", "clerk"))
    (peas, _) = scene.set_up_peas()
    lot = scene.buy()
    scene.set_forecast(peas, [(1, 730, 35)])

    // Only the read meets a slow database, so the token ends well before the read does.
    at_risk = "/purchases?only_at_risk=true"
    round_trip = 100ms
    set_peer("sql", :slow(round_trip))
    ((reply, answered_at), ended_at) = tasks.all(
      () => (cy.get(at_risk), scenarios.now()),
      () => {
        wait(round_trip * 7 / 2)
        set_peer("sql", :ok)
        expect admin().post("/accounts/2/{ending}", "").status() < 300
        scenarios.now()
      },
    )

    expect ended_at < answered_at
    expect reply.status() == 200 and scene.ints_in(reply, "items", "lot_id") == [lot]
    expect cy.get(at_risk).status() == 401 and cy.get("/limits").status() == 401
  })
}

test "a slow request is still served if its account stays enabled" {
  with_server(() => {
    cy = scene.add_account("cy", "clerk").with_slow_body(20s)
    receipt = scene.movement("receipt", 1, 0)
    body = "\{\"movements\":[{receipt}]{" ".repeat(each(0, 100_000))}}"
    expect cy.post("/products/{scene.add_product("peas")}/movements", body).status() == 201
  })
}

// Every route that writes, with the lowest role that may call it and a body that it would save.
fn all_writes() -> List<(Text, Text, Text, Text)> {
  sale = scene.movement("sale", 1, 0)
  [
    ("clerk", "POST", "/products/1/movements", "\{\"movements\":[{sale}]}"),
    ("clerk", "POST", "/movements/2/undo", ""),
    ("buyer", "POST", "/products", scene.product_body("beans")),
    ("buyer", "PATCH", "/products/1", `{"name":"Beans"}`),
    ("buyer", "PUT", "/products/1/forecast", scene.forecast_body([(1, 30, 77)])),
    ("buyer", "POST", "/products/1/orders", `{"units":5,"due_on":"2027-03-02"}`),
    ("buyer", "POST", "/lots/2/cancel", ""),
    ("buyer", "POST", "/notices", Rise { new_price: 230 }.body()),
    ("buyer", "POST", "/notices/1/withdraw", ""),
    ("buyer", "PUT", "/notices/2/actual-price", `{"cents":230}`),
    ("buyer", "POST", "/plans", ""),
    ("manager", "POST", "/plans/1/approve", ""),
    ("manager", "PUT", "/limits", `{"budget_cents":1,"pallet_spaces":1}`),
    ("manager", "POST", "/accounts", `{"name":"eve","role":"buyer"}`),
    ("manager", "POST", "/accounts/own/token", ""),
    ("manager", "POST", "/accounts/2/token", ""),
    ("manager", "POST", "/accounts/2/disable", ""),
  ]
}

fn without_account(rows: [StoredRow], id: Int) -> List<StoredRow> {
  rows.filter(row => row.table != "account" or row.key != "({id})")
}

// The write is sent earlier and earlier, so that it meets each step of its token's end.
test "no write is saved once the end of its token has been answered" {
  set_time_limit(5m)
  with_server(() => {
    (ending, (role, method, path, body)) = (each("token", "disable"), each(all_writes()))
    (peas, _) = scene.set_up_peas(budget: 80_000, spaces: 4)
    _ = (scene.add_account("cy", "clerk"), scene.add_order(peas, 1, 1))
    scene.withdraw(scene.add_notice(Rise { new_price: 230 }))
    _ = scene.make_plan()

    round_trip = 10ms
    set_peer("sql", :slow(round_trip))
    for id in 3..40 {
      ann = scene.add_account("ann", role)
      before = test_db.read_rows()
      (rows_at_end, written) = tasks.all(
        () => {
          wait(round_trip * id)
          expect admin().post("/accounts/{id}/{ending}", "").status() < 300
          test_db.read_rows()
        },
        () => {
          wait(round_trip * 10)
          ann.call(method, path.replace("own", "{id}"), body).status()
        },
      )

      expect test_db.read_rows() == rows_at_end
      if written != 401 {
        expect id > 3 and written < 300
        return
      }

      expect without_account(rows_at_end, id) == without_account(before, id)
    }

    panic("a write that's early enough is saved")
  })
}

test "a token that a manager handed out outlasts the manager's own" {
  with_server(() => {
    (peas, ann) = (scene.add_steady_seller("peas"), scene.add_account("ann", "manager"))
    id = ann.post("/accounts", `{"name":"cy","role":"clerk"}`).int_at("id")
    cy = sign_in_to(ann, id)
    sale = "\{\"movements\":[{scene.movement("sale", 1, 0)}]}"
    for ending in ["token", "disable"] {
      expect admin().post("/accounts/2/{ending}", "").status() < 300
      expect ann.get("/limits").status() == 401
      expect cy.post("/products/{peas}/movements", sale).status() == 201
    }

    _ = sign_in_to(admin(), id)
    expect cy.post("/products/{peas}/movements", sale).status() == 401
  })
}
