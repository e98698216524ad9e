#!/usr/bin/env python3
"""Undoes the largest movements, after a very long history and while sales go on. It needs psql."""
import datetime
import http.client
import json
import os
import subprocess
import time
from concurrent.futures import ThreadPoolExecutor

SALES, UNDONE, CLOSED_LOTS, LOTS, BATCH, MAX_SECONDS = 1_000_000, 100_000, 100_000, 5000, 500, 2
TOKEN = "a token that is long enough"
TODAY = datetime.datetime.now(datetime.timezone.utc).date()
slowest = {}


def day(offset):
    return str(TODAY + datetime.timedelta(days=offset))


def call(method, path, body=None):
    connection = http.client.HTTPConnection("127.0.0.1", int(os.environ["PORT"]), timeout=120)
    headers = {"Authorization": f"Bearer {TOKEN}", "Content-Type": "application/json"}
    connection.request(method, path, body and json.dumps(body).encode(), headers)
    reply = connection.getresponse()
    text = reply.read()
    connection.close()
    assert reply.status < 300 or reply.status == 409, (path, reply.status, text)
    return json.loads(text)


def wait_for_server():
    for _ in range(600):
        try:
            return call("GET", "/limits")
        except (OSError, AssertionError):
            time.sleep(0.1)
    raise SystemExit("the server didn't start")


def psql(statements):
    subprocess.run(["psql", os.environ["DATABASE_URL"], "-qv", "ON_ERROR_STOP=1", "-c", statements],
                   check=True)


def add_product(sku):
    body = {"sku": sku, "name": sku, "units_per_pallet": 10, "storage_cents_per_pallet_day": 1}
    return call("POST", "/products", body)["id"]


def move(product, movements):
    body = [{"kind": kind, "units": units, "day": day(when)} for kind, units, when in movements]
    return call("POST", f"/products/{product}/movements", {"movements": body})


def undo(title, stock):
    """Undoes the latest movement that `stock` names."""
    started = time.monotonic()
    answer = call("POST", f"/movements/{stock['latest_movement_id']}/undo")
    seconds = time.monotonic() - started
    slowest[title] = max(slowest.get(title, 0), seconds)
    assert seconds < MAX_SECONDS, (title, seconds)
    return answer


def undo_after_a_long_history():
    """The sales are all of one day, and the last of them are undone already."""
    product = add_product("old")
    move(product, [("receipt", 100, -1)])
    psql(f"""
        insert into lot select nextval('lot_id_seq'), {product}, '{day(-1)}', '{day(-1)}', null, null,
          10, 0, 0, 0, 10, 0, 0, 0, '{day(-1)}' from generate_series(1, {CLOSED_LOTS});
        insert into movement (product_id, kind, units, day)
          select {product}, 'sale', 1, '{day(-1)}' from generate_series(1, {SALES});
        insert into movement (product_id, kind, units, day, undone_by, undone_on)
          select {product}, 'write_off', 1, '{TODAY}', 1, '{TODAY}' from generate_series(1, {UNDONE})""")

    before = {"on_hand": 100, "awaited": 0, "latest_movement_id": SALES + 1}
    for title in ("a long history, with no statistics", "a long history"):
        for movement in [("sale", 5, -1), ("receipt", 5, -1), ("sale", 5, 0), ("receipt", 5, 0)] * 3:
            assert undo(title, move(product, [movement])) == before

        psql("set client_min_messages = error; analyze")

    assert undo("a long history", before)["code"] == "too_old"


def undo_sales_of_the_most_purchases():
    """Each is a pallet that has been delivered. Approving this many plans would take minutes."""
    product, numbers, first = add_product("bought"), f"generate_series(1, {LOTS}) n", 2 * CLOSED_LOTS
    psql(f"""
        update limits set budget_cents = 2000 * {LOTS}, pallet_spaces = {LOTS};
        insert into notice values (1, {product}, 'Acme', 200, 220, '{TODAY}', '{TODAY}', null, {LOTS});
        insert into plan select n, '{TODAY}', 1, true, '{TODAY}', 1 from {numbers};
        insert into plan_line select n, 1, {product}, 1, 'no_more_offered', 1, 2000, 200, 0, '{TODAY}'
          from {numbers};
        insert into lot select {first} + n, {product}, '{TODAY}', '{TODAY}', '{TODAY}', null,
          10, 0, 0, 10, 0, 0, 0, 0, '{TODAY}' from {numbers};
        insert into purchase select {first} + n, n, 1, 1, 10, 200, 1, 200, 0, '{TODAY}' from {numbers}""")

    full = {"on_hand": 10 * LOTS, "awaited": 7, "latest_movement_id": None}
    sold_out = move(product, [("sale", 10 * LOTS, 0)])
    assert call("GET", "/savings")["finished"]["purchases"] == LOTS

    # An order that's made since stands, though there's then one lot more than could be added.
    call("POST", f"/products/{product}/orders", {"units": 7, "due_on": day(1)})
    assert undo("one sale of the most purchases", sold_out) == full

    stock = move(product, [("sale", 10 * LOTS // BATCH, 0)] * BATCH)
    for _ in range(20):
        stock = undo("the end of a full batch", stock)

    assert stock["on_hand"] == 20 * 10 * LOTS // BATCH
    assert call("GET", "/savings")["still_open"]["purchases"] == stock["on_hand"] // 10
    return product


def undo_while_selling(products):
    """Two tills share each product, so an undo is often too late."""
    def till(product):
        kept = 0
        for _ in range(50):
            answer = undo("while sales go on", move(product, [("sale", 1, 0)]))
            assert answer.get("code") in (None, "not_latest"), answer
            kept += "code" in answer
        return kept

    before = [move(product, [("receipt", 100, 0)])["on_hand"] for product in products]
    with ThreadPoolExecutor(2 * len(products)) as pool:
        kept = list(pool.map(till, products * 2))

    for at, product in enumerate(products):
        left = move(product, [("receipt", 1, 0)])["on_hand"] - 1
        assert left == before[at] - sum(kept[at::len(products)])


server = subprocess.Popen([os.environ["PROGRAM"]], env={**os.environ, "ADMIN_TOKEN": TOKEN},
                          stderr=open("server.log", "w"))
try:
    wait_for_server()
    undo_after_a_long_history()
    undo_while_selling([1, undo_sales_of_the_most_purchases()])
finally:
    server.terminate()
    server.wait()
    for title, seconds in slowest.items():
        print(f"{seconds:6.2f} s  {title}")
