#!/usr/bin/env python3
"""Makes the hardest plans of 120 pallets, among the most notices that are allowed. It needs psql."""
import random
import time

from harness import admin, insert, numbers, psql, running_server, sql_day

PALLETS, NOTICES, MAX_SECONDS = 120, 5000, 15


def add_products():
    """Each sells over 120 pallets a day, so none has to be stored."""
    psql(insert("product", numbers(NOTICES), id="n", sku="n", name="'Peas'", units_per_pallet=100,
                storage_cents_per_pallet_day=1),
         insert("movement", "product", product_id="id", kind="'sale'", units=1_000_000,
                day=sql_day(-2)))


def plan_at_par(rng, height, per_space):
    """Each pallet gains just what its money and space are worth, so no draft is clearly better than
    another. Half of them are given just the room that they need, which makes them the best plan."""
    prices = [rng.randrange(10_000, 4_000_000) for _ in range(PALLETS // height)]
    chosen = rng.sample(prices * height, PALLETS // 2)
    best = sum(100 * (price + per_space) for price in chosen)
    offers = f"rows from (generate_series(1, {NOTICES}), unnest(array{prices})) offer (n, price)"
    psql("update notice set is_withdrawn = true",
         insert("notice", offers, product_id="n", supplier="'Acme'",
                old_price_cents="coalesce(price, 1)",
                new_price_cents=f"2 * coalesce(price, 1) + {per_space}",
                rises_on=sql_day(10), arrives_on=sql_day(10),
                max_pallets=f"case when price is null then 0 else {height} end"),
         f"update limits set budget_cents = {100 * sum(chosen)}, pallet_spaces = {len(chosen)}")

    started = time.monotonic()
    plan = admin.call("POST", "/plans")
    seconds, net = time.monotonic() - started, plan["saving_cents"] - plan["holding_cents"]
    print(f"{seconds:6.2f} s  {net / best:.4%} of the best, with {height} a notice")
    assert sum(line["worthwhile_pallets"] for line in plan["lines"]) == PALLETS
    assert 99 * best <= 100 * net <= 100 * best and (net == best or not plan["is_best"])
    assert seconds < MAX_SECONDS


with running_server():
    add_products()
    for height in (1, 3, 20):
        for per_space in (0, 100_000):
            plan_at_par(random.Random(1), height, per_space)
