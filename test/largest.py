#!/usr/bin/env python3
"""Takes the most notices, suppliers, pallets and lots that are allowed through the built server."""
import datetime
import http.client
import json
import os
import random
import subprocess
import time

NOTICES, PALLETS, SPACES, BUDGET, LOTS, BATCH = 5000, 1000, 100_000, 4 * 10**9, 5000, 500
TOKEN = "a token that is long enough"
TODAY = datetime.datetime.now(datetime.timezone.utc).date()
connection = http.client.HTTPConnection("127.0.0.1", int(os.environ["PORT"]), timeout=120)
slowest = {}


def day(offset):
    return str(TODAY + datetime.timedelta(days=offset))


def call(method, path, body=None, status=None):
    started = time.monotonic()
    headers = {"Authorization": f"Bearer {TOKEN}", "Content-Type": "application/json"}
    connection.request(method, path, body and json.dumps(body).encode(), headers)
    reply = connection.getresponse()
    text = reply.read()
    assert reply.status == status if status else reply.status < 300, (path, reply.status, text)
    route = method + " " + "/".join(":id" if part.isdigit() else part for part in path.split("/"))
    slowest[route] = max(slowest.get(route, 0), time.monotonic() - started)
    return json.loads(text)


def wait_for_server():
    for _ in range(600):
        try:
            return call("GET", "/limits")
        except (OSError, AssertionError):
            connection.close()
            time.sleep(0.1)
    raise SystemExit("the server didn't start")


def add_product(sku, per_pallet=100, storage=1):
    body = {"sku": sku, "name": sku, "units_per_pallet": per_pallet,
            "storage_cents_per_pallet_day": storage}
    return call("POST", "/products", body)["id"]


def move(product, movements, status=None):
    body = [{"kind": kind, "units": units, "day": day(when)} for kind, units, when in movements]
    return call("POST", f"/products/{product}/movements", {"movements": body}, status)


def plan_the_most_notices():
    rng = random.Random(1)
    for number in range(NOTICES):
        product = add_product(f"p{number}")
        sales = rng.randrange(2800, 28_000)
        move(product, [("receipt", sales + 500, -28), ("sale", sales, -2)])
        price = rng.randrange(100, 1000)
        notice = {"product_id": product, "supplier": "Acme", "old_price_cents": price,
                  "new_price_cents": price + rng.randrange(20, 25), "rises_on": day(10)}
        call("POST", "/notices", notice)

    assert call("POST", "/notices", notice, 409)["code"] == "too_many_notices"
    assert len(call("GET", "/notices/1/appraisal")["pallets"]) == PALLETS

    call("PUT", "/limits", {"budget_cents": BUDGET, "pallet_spaces": SPACES})
    plan = call("POST", "/plans")
    assert [line["worthwhile_pallets"] for line in plan["lines"]] == [PALLETS] * NOTICES
    assert BUDGET * 0.999 <= plan["cost_cents"] <= BUDGET
    assert SPACES * 0.999 <= plan["pallets"] <= SPACES
    assert call("GET", f"/plans/{plan['id']}") == plan

    purchases = call("POST", f"/plans/{plan['id']}/approve")["purchases"]
    limits = call("GET", "/limits")
    assert (limits["spent_cents"], limits["spaces_in_use"]) == (plan["cost_cents"], plan["pallets"])
    assert call("GET", "/savings")["still_open"]["purchases"] == len(purchases)
    call("GET", "/purchases")
    print(len(purchases), "purchases, is_best:", plan["is_best"])


def compare_the_most_suppliers():
    """Replaces all of the open notices with one product's, each from a different supplier."""
    for notice in range(1, NOTICES + 2):
        call("POST", f"/notices/{notice}/withdraw")

    product = add_product("many suppliers")
    move(product, [("receipt", 28_000, -28), ("sale", 28_000, -2)])
    for number in range(NOTICES):
        notice = call("POST", "/notices", {
            "product_id": product, "supplier": f"{number:200}", "old_price_cents": 2 * NOTICES - number,
            "new_price_cents": 3 * NOTICES - number, "rises_on": day(10)})["id"]

    assert call("GET", f"/notices/{notice}/appraisal")["later_price_cents"] == 2 * NOTICES + 1

    # The first plan took nearly all of the money and space, so give some of it back.
    for lot in range(NOTICES + 1, NOTICES + 101):
        call("POST", f"/lots/{lot}/cancel")

    plan = call("POST", "/plans")
    assert [line["notice_id"] for line in plan["lines"] if line["pallets"]] == [notice]
    assert len(call("POST", f"/plans/{plan['id']}/approve")["purchases"]) == 1


def sell_from_the_most_lots():
    product = add_product("many lots")
    for _ in range(LOTS // BATCH):
        move(product, [("receipt", 10, 0)] * BATCH)

    assert move(product, [("receipt", 10, 0)], 409)["code"] == "too_many_lots"
    assert move(product, [("sale", 10 * LOTS // BATCH, 0)] * BATCH)["on_hand"] == 0


def buy_the_dearest_pallet():
    product = add_product("dear", per_pallet=100_000, storage=1_000_000)
    move(product, [("receipt", 10**8, -2), ("sale", 10**8, -2)] * (BATCH // 2))
    call("POST", "/notices/1/withdraw")
    notice = {"product_id": product, "supplier": "Acme", "old_price_cents": 1,
              "new_price_cents": 10**7, "rises_on": day(10), "expires_on": "9999-12-31"}
    path = f"/notices/{call('POST', '/notices', notice)['id']}/appraisal"
    assert call("GET", path)["pallets"][-1]["saving_cents"] == (10**7 - 1) * 100_000

    longest = {"first_day": "0001-01-01", "last_day": day(730), "units_per_week": 10**8}
    call("PUT", f"/products/{product}/forecast", {"periods": [longest]})
    assert call("GET", path)["pallets"][PALLETS - 1]["days_held"] == 6


server = subprocess.Popen([os.environ["PROGRAM"]], env={**os.environ, "ADMIN_TOKEN": TOKEN},
                          stderr=open("server.log", "w"))
try:
    wait_for_server()
    plan_the_most_notices()
    sell_from_the_most_lots()
    buy_the_dearest_pallet()
    compare_the_most_suppliers()
finally:
    server.terminate()
    server.wait()
    for route, seconds in slowest.items():
        print(f"{seconds:6.2f} s  {route}")
