#!/usr/bin/env python3
"""Makes the hardest plans of 120 pallets, among the most notices that are allowed. It needs psql."""
import http.client
import json
import os
import random
import subprocess
import time

PALLETS, NOTICES, MAX_SECONDS = 120, 5000, 15
TOKEN = "a token that is long enough"


def call(method, path):
    connection = http.client.HTTPConnection("127.0.0.1", int(os.environ["PORT"]), timeout=120)
    connection.request(method, path, headers={"Authorization": f"Bearer {TOKEN}"})
    reply = connection.getresponse()
    text = reply.read()
    connection.close()
    assert reply.status < 300, (path, reply.status, text)
    return json.loads(text)


def wait_for_server():
    for _ in range(600):
        try:
            return call("GET", "/limits")
        except (OSError, AssertionError):
            time.sleep(0.1)
    raise SystemExit("the server didn't start")


def psql(statements):
    subprocess.run(["psql", os.environ["DATABASE_URL"], "-qv", "ON_ERROR_STOP=1", "-c", statements],
                   check=True)


def add_products():
    """Each sells over 120 pallets a day, so none has to be stored."""
    psql(f"""
        insert into product select n, n, 'Peas', 100, 1 from generate_series(1, {NOTICES}) n;
        insert into movement (product_id, kind, units, day)
          select id, 'sale', 1000000, current_date - 2 from product""")


def plan_at_par(rng, height, per_space):
    """Each pallet gains just what its money and space are worth, so no draft is clearly better than
    another. Half of them are given just the room that they need, which makes them the best plan."""
    prices = [rng.randrange(10_000, 4_000_000) for _ in range(PALLETS // height)]
    chosen = rng.sample(prices * height, PALLETS // 2)
    best = sum(100 * (price + per_space) for price in chosen)
    psql(f"""
        update notice set is_withdrawn = true;
        insert into notice (product_id, supplier, old_price_cents, new_price_cents, rises_on,
            arrives_on, max_pallets)
          select n, 'Acme', coalesce(price, 1), 2 * coalesce(price, 1) + {per_space},
            current_date + 10, current_date + 10, case when price is null then 0 else {height} end
          from rows from (generate_series(1, {NOTICES}), unnest(array{prices})) offer (n, price);
        update limits set budget_cents = {100 * sum(chosen)}, pallet_spaces = {len(chosen)}""")

    started = time.monotonic()
    plan = call("POST", "/plans")
    seconds, net = time.monotonic() - started, plan["saving_cents"] - plan["holding_cents"]
    print(f"{seconds:6.2f} s  {net / best:.4%} of the best, with {height} a notice")
    assert sum(line["worthwhile_pallets"] for line in plan["lines"]) == PALLETS
    assert 99 * best <= 100 * net <= 100 * best and (net == best or not plan["is_best"])
    assert seconds < MAX_SECONDS


server = subprocess.Popen([os.environ["PROGRAM"]], env={**os.environ, "ADMIN_TOKEN": TOKEN},
                          stderr=open("server.log", "w"))
try:
    wait_for_server()
    add_products()
    for height in (1, 3, 20):
        for per_space in (0, 100_000):
            plan_at_par(random.Random(1), height, per_space)
finally:
    server.terminate()
    server.wait()
