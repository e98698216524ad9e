#!/usr/bin/env python3
"""Undoes the largest movements, after a very long history and while sales go on. It needs psql."""
import time
from concurrent.futures import ThreadPoolExecutor

from harness import ANALYZE, admin, day, insert, insert_lots, numbers, psql, running_server, sql_day

SALES, UNDONE, CLOSED_LOTS, LOTS, BATCH, MAX_SECONDS = 1_000_000, 100_000, 100_000, 5000, 500, 2
slowest = {}


def undo(title, stock):
    """Undoes the latest movement that `stock` names."""
    started = time.monotonic()
    status, answer = admin.send("POST", f"/movements/{stock['latest_movement_id']}/undo")
    seconds = time.monotonic() - started
    slowest[title] = max(slowest.get(title, 0), seconds)
    assert status in (200, 409), (title, status, answer)
    assert seconds < MAX_SECONDS, (title, seconds)
    return answer


def undo_after_a_long_history():
    """The sales are all of one day, and the last of them are undone already."""
    product = admin.add_product("old", per_pallet=10)
    admin.move(product, [("receipt", 100, -1)])
    yesterday, today = sql_day(-1), sql_day(0)
    psql(insert_lots(numbers(CLOSED_LOTS), product_id=product, placed_on=yesterday, due_on=yesterday,
                     units=10, sold=10, counted_on=yesterday),
         insert("movement", numbers(SALES), product_id=product, kind="'sale'", units=1, day=yesterday),
         insert("movement", numbers(UNDONE), product_id=product, kind="'write_off'", units=1, day=today,
                undone_by=1, undone_on=today))

    before = {"on_hand": 100, "awaited": 0, "latest_movement_id": SALES + 1}
    for title in ("a long history, with no statistics", "a long history"):
        for movement in [("sale", 5, -1), ("receipt", 5, -1), ("sale", 5, 0), ("receipt", 5, 0)] * 3:
            assert undo(title, admin.move(product, [movement])) == before

        psql(ANALYZE)

    assert undo("a long history", before)["code"] == "too_old"


def undo_sales_of_the_most_purchases():
    """Each is a pallet that has been delivered. Approving this many plans would take minutes."""
    product = admin.add_product("bought", per_pallet=10)
    each, lot_id, today = numbers(LOTS), f"{2 * CLOSED_LOTS} + n", sql_day(0)
    psql(f"update limits set budget_cents = {2000 * LOTS}, pallet_spaces = {LOTS}",
         insert("notice", id=1, product_id=product, supplier="'Acme'", old_price_cents=200,
                new_price_cents=220, rises_on=today, arrives_on=today, max_pallets=LOTS),
         insert("plan", each, id="n", made_on=today, made_by=1, is_best="true", approved_on=today,
                approved_by=1),
         insert("plan_line", each, plan_id="n", notice_id=1, product_id=product, worthwhile_pallets=1,
                limited_by="'no_more_offered'", pallets=1, cost_cents=2000, saving_cents=200,
                holding_cents=0, sold_out_on=today),
         insert_lots(each, id=lot_id, product_id=product, placed_on=today, due_on=today, rises_on=today,
                     units=10, on_hand=10, counted_on=today),
         insert("purchase", each, lot_id=lot_id, plan_id="n", notice_id=1, pallets=1,
                units_per_pallet=10, unit_price_cents=200, storage_rate=1, projected_saving_cents=200,
                projected_holding_cents=0, projected_sold_out_on=today))

    full = {"on_hand": 10 * LOTS, "awaited": 7, "latest_movement_id": None}
    sold_out = admin.move(product, [("sale", 10 * LOTS, 0)])
    assert admin.call("GET", "/savings")["finished"]["purchases"] == LOTS

    # An order that's made since stands, though there's then one lot more than could be added.
    admin.call("POST", f"/products/{product}/orders", {"units": 7, "due_on": day(1)})
    assert undo("one sale of the most purchases", sold_out) == full

    stock = admin.move(product, [("sale", 10 * LOTS // BATCH, 0)] * BATCH)
    for _ in range(20):
        stock = undo("the end of a full batch", stock)

    assert stock["on_hand"] == 20 * 10 * LOTS // BATCH
    assert admin.call("GET", "/savings")["still_open"]["purchases"] == stock["on_hand"] // 10
    return product


def undo_while_selling(products):
    """Two tills share each product, so an undo is often too late."""
    def till(product):
        kept = 0
        for _ in range(50):
            answer = undo("while sales go on", admin.move(product, [("sale", 1, 0)]))
            assert answer.get("code") in (None, "not_latest"), answer
            kept += "code" in answer
        return kept

    before = [admin.move(product, [("receipt", 100, 0)])["on_hand"] for product in products]
    with ThreadPoolExecutor(2 * len(products)) as pool:
        kept = list(pool.map(till, products * 2))

    for at, product in enumerate(products):
        left = admin.move(product, [("receipt", 1, 0)])["on_hand"] - 1
        assert left == before[at] - sum(kept[at::len(products)])


with running_server():
    undo_after_a_long_history()
    undo_while_selling([1, undo_sales_of_the_most_purchases()])

for title, seconds in slowest.items():
    print(f"{seconds:6.2f} s  {title}")
