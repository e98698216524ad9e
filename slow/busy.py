#!/usr/bin/env python3
"""Approves a plan for a wholesaler with millions of sales behind it, while its tills go on selling.

It takes about a minute, and needs psql and an empty database:

    stet build && DATA=$(mktemp -d) PORT=8081 kit/bin/with-database slow/busy.py tmp/main
"""
import pathlib
import random
import sys
import threading
import time
from concurrent.futures import ThreadPoolExecutor

sys.path.insert(0, str(pathlib.Path(__file__).resolve().parent.parent / "test"))
from harness import ANALYZE, admin, day, insert, psql, running_server, sql_day

PRODUCTS, SALES_A_DAY, DAYS, TILLS = 1000, 50, 84, 4


def add_product_with_notice(number):
    product = admin.add_product(f"p{number}", storage=5)
    admin.move(product, [("receipt", 500, -DAYS)])
    admin.call("POST", "/notices", {
        "product_id": product, "supplier": "Acme", "old_price_cents": 200, "new_price_cents": 220,
        "rises_on": day(10), "max_pallets": 2})
    return product


def add_past_sales():
    """Tills mix up the products' rows, and would take hours to send this many one at a time."""
    sales = f"""generate_series(1, {DAYS}) ago, generate_series(1, {SALES_A_DAY}) sale, product
        order by ago desc, sale, product.id"""
    psql(insert("movement", sales, product_id="product.id", kind="'sale'", units=1,
                day=f"{sql_day(0)} - ago"),
         ANALYZE)


def sell_each_second(products, closing):
    while not closing.wait(random.uniform(0.5, 1.5)):
        admin.move(random.choice(products), [("sale", 1, 0)])


def approve_while_selling(products):
    admin.call("PUT", "/limits", {"budget_cents": 10**10, "pallet_spaces": 2 * PRODUCTS})
    closing = threading.Event()
    with ThreadPoolExecutor(TILLS) as pool:
        tills = [pool.submit(sell_each_second, products, closing) for _ in range(TILLS)]
        try:
            time.sleep(2)
            plan = admin.call("POST", "/plans")
            started = time.monotonic()
            assert len(admin.call("POST", f"/plans/{plan['id']}/approve")["purchases"]) == PRODUCTS
            print(f"approved in {time.monotonic() - started:.2f} s")
        finally:
            closing.set()

    for till in tills:
        till.result()


with running_server(sys.argv[1]):
    products = [add_product_with_notice(number) for number in range(PRODUCTS)]
    add_past_sales()
    approve_while_selling(products)
