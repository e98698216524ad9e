import keys { KeyChecks }
import tasks
import server/scenarios
import server/test_db
import ./scene { admin, movement, on_hand, record, with_server }

with scenarios
with Keys, KeyChecks = scene.fake_keys()

const today = 0

test "sales take the oldest units, unless they name a lot" {
  with_server(() => {
    peas = scene.add_product("peas")
    order = scene.add_order(peas, 200, today)
    reply = record(peas, [
      movement("receipt", 100, -28),
      movement("sale", 30, -27),
      movement("receipt", 150, today, order),
      movement("customer_return", 5, today),
      movement("sale", 80, today),
    ])

    expect reply.int_at("on_hand") == 145 and reply.int_at("awaited") == 50
    expect on_hand(peas) == [140, 0, 5]

    returned = admin().get("/products/{peas}/lots").int_at("items.2.id")
    expect record(peas, [movement("write_off", 2, today, returned)]).status() == 201
    expect on_hand(peas) == [140, 0, 3]
    expect admin().get("/products/{peas}/movements").int_at("items.size") == 6
  })
}

test "the answer names the last movement of the batch" {
  with_server(() => {
    (peas, _) = (scene.add_steady_seller("peas"), scene.add_steady_seller("beans"))
    reply = record(peas, [movement("sale", 1, today), movement("sale", 2, today)])
    listed = admin().get("/products/{peas}/movements")
    expect listed.int_at("items.3.units") == 2
    expect reply.int_at("latest_movement_id") == listed.int_at("items.3.id")
  })
}

test "each movement of a batch keeps what its own lots had on hand before it" {
  with_server(() => {
    peas = scene.add_product("peas")
    _ = (record(peas, [movement("receipt", 10, today)]), scene.add_order(peas, 50, today))
    _ = record(peas, [
      movement("sale", 4, today),
      movement("receipt", 20, today),
      movement("sale", 9, today),
    ])

    kept = test_db.rows("select lots_before from movement order by id").map(row => {
      json.decode<List<LotBefore>>(row[0] else panic("it's kept"))
        .map(lot => "{lot.id}: {lot.counts?.on_hand else 0}")
        .join(", ")
    })

    expect kept == ["1: 0", "1: 10", "3: 0", "1: 6, 3: 20"]
  })
}

test "one bad movement refuses its whole batch" {
  with_server(() => {
    (peas, beans) = (scene.add_product("peas"), scene.add_product("beans"))
    (order, other) = (scene.add_order(peas, 50, today), scene.add_order(beans, 50, today))
    _ = record(peas, [movement("receipt", 10, -19)])

    sale = movement("sale", 1, -9)
    for (bad, code) in [
      (movement("sale", 10, today), "not_enough_stock"),
      (movement("sale", 1, today, order), "not_enough_stock"),
      (movement("sale", 1, -10), "out_of_order"),
      (movement("receipt", 51, today, order), "not_awaited"),
      (movement("receipt", 1, -1, order), "not_awaited"),
      (movement("receipt", 1, today, other), "no_such_lot"),
    ] {
      expect record(peas, [sale, bad]).text_at("code") == code
    }

    expect record(peas, [movement("sale", 1, -20)]).text_at("code") == "out_of_order"
    expect record(peas, [sale, movement("sale", 1, 1)]).status() == 400
    expect record(peas, [sale, movement("customer_return", 1, today, order)]).status() == 400
    expect on_hand(peas) == [0, 10]
    expect admin().get("/products/{peas}/movements").int_at("items.size") == 1
  })
}

test "sales that race never take the same units" {
  with_server(() => {
    peas = scene.add_product("peas")
    _ = record(peas, [movement("receipt", 25, today)])
    statuses = tasks.map_index(3, _ => record(peas, [movement("sale", 10, today)]).status())
    expect statuses.sorted() == [201, 201, 409] and on_hand(peas) == [5]
  })
}

test "a sale that's sent again under its key counts once, even if a reply is lost" {
  with_server(() => {
    peas = scene.add_product("peas")
    _ = record(peas, [movement("receipt", 25, today)])
    (till, path) = (admin().with_header("idempotency-key", "k"), "/products/{peas}/movements")
    body = `{"movements":[{"kind":"sale","units":10,"day":"2027-03-01"}]}`
    _ = simulate(only: [:lost_reply], () => till.post(path, body))
    expect till.post(path, body).status() == 201 and on_hand(peas) == [15]
  })
}

// Many JSON libraries indent by four spaces.
test "a full batch is taken however it's indented, and one more movement isn't" {
  with_server(() => {
    peas = scene.add_product("peas")
    indent = " ".repeat(each(0, 2, 4, 8))
    fields = [
      `"kind": "customer_return"`,
      `"units": 100000000`,
      `"day": "2027-03-01"`,
      `"lot_id": null`,
    ]
    lines = fields.map(field => "{indent.repeat(3)}{field}").join(",\r\n")
    entry = "\r\n{indent.repeat(2)}\{\r\n{lines}\r\n{indent.repeat(2)}}"

    expect record(peas, List.filled(500, entry)).status() == 201
    expect record(peas, List.filled(501, entry)).status() == 400
  })
}
