#!/usr/bin/env python3
"""Takes the most notices, suppliers, pallets and lots that are allowed through the built server."""
import random
import time

from harness import Client, day, running_server

NOTICES, PALLETS, SPACES, BUDGET, LOTS, BATCH = 5000, 1000, 100_000, 4 * 10**9, 5000, 500
slowest = {}


class TimedClient(Client):
    """Notes each route's slowest call."""

    def send(self, method, path, body=None):
        started = time.monotonic()
        reply = super().send(method, path, body)
        route = method + " " + "/".join(":id" if part.isdigit() else part for part in path.split("/"))
        slowest[route] = max(slowest.get(route, 0), time.monotonic() - started)
        return reply


admin = TimedClient(keep_alive=True)


def plan_the_most_notices():
    rng = random.Random(1)
    for number in range(NOTICES):
        product = admin.add_product(f"p{number}")
        sales = rng.randrange(2800, 28_000)
        admin.move(product, [("receipt", sales + 500, -28), ("sale", sales, -2)])
        price = rng.randrange(100, 1000)
        notice = {"product_id": product, "supplier": "Acme", "old_price_cents": price,
                  "new_price_cents": price + rng.randrange(20, 25), "rises_on": day(10)}
        admin.call("POST", "/notices", notice)

    assert admin.call("POST", "/notices", notice, 409)["code"] == "too_many_notices"
    assert len(admin.call("GET", "/notices/1/appraisal")["pallets"]) == PALLETS

    admin.call("PUT", "/limits", {"budget_cents": BUDGET, "pallet_spaces": SPACES})
    plan = admin.call("POST", "/plans")
    assert [line["worthwhile_pallets"] for line in plan["lines"]] == [PALLETS] * NOTICES
    assert BUDGET * 0.999 <= plan["cost_cents"] <= BUDGET
    assert SPACES * 0.999 <= plan["pallets"] <= SPACES
    assert admin.call("GET", f"/plans/{plan['id']}") == plan

    purchases = admin.call("POST", f"/plans/{plan['id']}/approve")["purchases"]
    limits = admin.call("GET", "/limits")
    assert (limits["spent_cents"], limits["spaces_in_use"]) == (plan["cost_cents"], plan["pallets"])
    assert admin.call("GET", "/savings")["still_open"]["purchases"] == len(purchases)
    admin.call("GET", "/purchases")
    print(len(purchases), "purchases, is_best:", plan["is_best"])


def compare_the_most_suppliers():
    """Replaces all of the open notices with one product's, each from a different supplier."""
    for notice in range(1, NOTICES + 2):
        admin.call("POST", f"/notices/{notice}/withdraw")

    product = admin.add_product("many suppliers")
    admin.move(product, [("receipt", 28_000, -28), ("sale", 28_000, -2)])
    for number in range(NOTICES):
        notice = admin.call("POST", "/notices", {
            "product_id": product, "supplier": f"{number:200}", "old_price_cents": 2 * NOTICES - number,
            "new_price_cents": 3 * NOTICES - number, "rises_on": day(10)})["id"]

    assert admin.call("GET", f"/notices/{notice}/appraisal")["later_price_cents"] == 2 * NOTICES + 1

    # The first plan took nearly all of the money and space, so give some of it back.
    for lot in range(NOTICES + 1, NOTICES + 101):
        admin.call("POST", f"/lots/{lot}/cancel")

    plan = admin.call("POST", "/plans")
    assert [line["notice_id"] for line in plan["lines"] if line["pallets"]] == [notice]
    assert len(admin.call("POST", f"/plans/{plan['id']}/approve")["purchases"]) == 1


def sell_from_the_most_lots():
    product = admin.add_product("many lots")
    for _ in range(LOTS // BATCH):
        admin.move(product, [("receipt", 10, 0)] * BATCH)

    assert admin.move(product, [("receipt", 10, 0)], 409)["code"] == "too_many_lots"
    assert admin.move(product, [("sale", 10 * LOTS // BATCH, 0)] * BATCH)["on_hand"] == 0


def buy_the_dearest_pallet():
    product = admin.add_product("dear", per_pallet=100_000, storage=1_000_000)
    admin.move(product, [("receipt", 10**8, -2), ("sale", 10**8, -2)] * (BATCH // 2))
    admin.call("POST", "/notices/1/withdraw")
    notice = {"product_id": product, "supplier": "Acme", "old_price_cents": 1,
              "new_price_cents": 10**7, "rises_on": day(10), "expires_on": "9999-12-31"}
    path = f"/notices/{admin.call('POST', '/notices', notice)['id']}/appraisal"
    assert admin.call("GET", path)["pallets"][-1]["saving_cents"] == (10**7 - 1) * 100_000

    longest = {"first_day": "0001-01-01", "last_day": day(730), "units_per_week": 10**8}
    admin.call("PUT", f"/products/{product}/forecast", {"periods": [longest]})
    assert admin.call("GET", path)["pallets"][PALLETS - 1]["days_held"] == 6


with running_server():
    plan_the_most_notices()
    sell_from_the_most_lots()
    buy_the_dearest_pallet()
    compare_the_most_suppliers()

for route, seconds in slowest.items():
    print(f"{seconds:6.2f} s  {route}")
