#!/usr/bin/env python3
"""Approves a plan for a wholesaler with millions of sales behind it, while its tills go on selling.

It takes about a minute, and needs psql and an empty database:

    stet build && DATA=$(mktemp -d) PORT=8081 kit/bin/with-database slow/busy.py tmp/main
"""
import datetime
import http.client
import json
import os
import random
import subprocess
import sys
import threading
import time
from concurrent.futures import ThreadPoolExecutor

PRODUCTS, SALES_A_DAY, DAYS, TILLS = 1000, 50, 84, 4
TOKEN = "a token that is long enough"
TODAY = datetime.datetime.now(datetime.timezone.utc).date()


def day(offset):
    return str(TODAY + datetime.timedelta(days=offset))


def call(method, path, body=None):
    connection = http.client.HTTPConnection("127.0.0.1", int(os.environ["PORT"]), timeout=120)
    headers = {"Authorization": f"Bearer {TOKEN}", "Content-Type": "application/json"}
    connection.request(method, path, body and json.dumps(body).encode(), headers)
    reply = connection.getresponse()
    text = reply.read()
    connection.close()
    assert reply.status < 300, (path, reply.status, text)
    return json.loads(text)


def wait_for_server():
    for _ in range(600):
        try:
            return call("GET", "/limits")
        except (OSError, AssertionError):
            time.sleep(0.1)
    raise SystemExit("the server didn't start")


def move(product, movements):
    body = [{"kind": kind, "units": units, "day": day(when)} for kind, units, when in movements]
    call("POST", f"/products/{product}/movements", {"movements": body})


def add_product_with_notice(number):
    product = call("POST", "/products", {"sku": f"p{number}", "name": "Peas", "units_per_pallet": 100,
                                         "storage_cents_per_pallet_day": 5})["id"]
    move(product, [("receipt", 500, -DAYS)])
    call("POST", "/notices", {"product_id": product, "supplier": "Acme", "old_price_cents": 200,
                              "new_price_cents": 220, "rises_on": day(10), "max_pallets": 2})
    return product


def add_past_sales():
    """Tills mix up the products' rows, and would take hours to send this many one at a time."""
    subprocess.run(["psql", os.environ["DATABASE_URL"], "-qc", f"""
        insert into movement (product_id, kind, units, day)
        select product.id, 'sale', 1, date '{TODAY}' - ago
        from generate_series(1, {DAYS}) ago, generate_series(1, {SALES_A_DAY}) sale, product
        order by ago desc, sale, product.id;
        set client_min_messages = error;
        analyze"""], check=True)


def sell_each_second(products, closing):
    while not closing.wait(random.uniform(0.5, 1.5)):
        move(random.choice(products), [("sale", 1, 0)])


def approve_while_selling(products):
    call("PUT", "/limits", {"budget_cents": 10**10, "pallet_spaces": 2 * PRODUCTS})
    closing = threading.Event()
    with ThreadPoolExecutor(TILLS) as pool:
        tills = [pool.submit(sell_each_second, products, closing) for _ in range(TILLS)]
        try:
            time.sleep(2)
            plan = call("POST", "/plans")
            started = time.monotonic()
            assert len(call("POST", f"/plans/{plan['id']}/approve")["purchases"]) == PRODUCTS
            print(f"approved in {time.monotonic() - started:.2f} s")
        finally:
            closing.set()

    for till in tills:
        till.result()


server = subprocess.Popen([sys.argv[1]], env={**os.environ, "ADMIN_TOKEN": TOKEN},
                          stderr=subprocess.DEVNULL)
try:
    wait_for_server()
    products = [add_product_with_notice(number) for number in range(PRODUCTS)]
    add_past_sales()
    approve_while_selling(products)
finally:
    server.terminate()
    server.wait()
