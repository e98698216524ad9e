#!/usr/bin/env python3
"""Takes 5,000 full forecasts and 5,000 open purchases through the built server. It needs psql."""
import json
import time

from harness import admin, day, insert, insert_lots, numbers, psql, running_server, sql_day

PURCHASES, MAX_SECONDS = 5000, 5


def forecast(units_per_week):
    """The most periods that there can be, which cover days 3 to 730."""
    return [{"first_day": day(3 + 7 * week), "last_day": day(9 + 7 * week),
             "units_per_week": units_per_week} for week in range(104)]


def add_purchases(first, products, units_per_week):
    """Adds purchases of a pallet of 700, which is due on day 10. Their products, notices, plans and
    lots are all numbered from `first`. Approving this many plans would take minutes."""
    each_product, each_purchase = numbers(products, first), numbers(PURCHASES, first)
    product, today, due = f"{first} + (n - {first}) % {products}", sql_day(0), sql_day(10)
    psql(insert("product", each_product, id="n", sku="n", name="'Peas'", units_per_pallet=700,
                storage_cents_per_pallet_day=1),
         insert("forecast", each_product, product_id="n", set_by=1, set_on=today,
                periods=f"'{json.dumps(forecast(units_per_week))}'"),
         insert("notice", each_purchase, id="n", product_id=product, supplier="'Acme'",
                old_price_cents=200, new_price_cents=220, rises_on=due, arrives_on=due, max_pallets=1),
         insert("plan", each_purchase, id="n", made_on=today, made_by=1, is_best="true",
                approved_on=today, approved_by=1),
         insert("plan_line", each_purchase, plan_id="n", notice_id="n", product_id=product,
                worthwhile_pallets=1, limited_by="'no_more_offered'", pallets=1, cost_cents=140_000,
                saving_cents=14_000, holding_cents=0, sold_out_on=due),
         insert_lots(each_purchase, id="n", product_id=product, placed_on=today, due_on=due,
                     rises_on=due, units=700, awaited=700, counted_on=today),
         insert("purchase", each_purchase, lot_id="n", plan_id="n", notice_id="n", pallets=1,
                units_per_pallet=700, unit_price_cents=200, storage_rate=1,
                projected_saving_cents=14_000, projected_holding_cents=0, projected_sold_out_on=due))


def set_forecast(product, units_per_week):
    admin.call("PUT", f"/products/{product}/forecast", {"periods": forecast(units_per_week)})


def timed(title, method, path):
    started = time.monotonic()
    answer = admin.call(method, path)
    seconds = time.monotonic() - started
    print(f"{seconds:6.2f} s  {title}")
    return answer, seconds


def page_at_risk(title, query=""):
    page, seconds = timed(title, "GET", f"/purchases?only_at_risk=true&{query}")
    assert seconds < MAX_SECONDS, title
    return [item["lot_id"] for item in page["items"]], page.get("next")


def list_for_many_products():
    """Each sells a unit a day for 700 days, so every one has to be played nearly to the end."""
    add_purchases(1, PURCHASES, 7)
    assert page_at_risk("many products, none at risk") == ([], None)

    for product in (1, 2500, PURCHASES):
        set_forecast(product, 6)

    lots, after = page_at_risk("many products, three at risk", "limit=2")
    assert lots == [1, 2500]
    assert page_at_risk("their last page", f"limit=2&after={after}") == ([PURCHASES], None)


def plan_for_them():
    """Each of those products now has demand for all that's offered, and 19 more pallets fit."""
    psql(f"""
        update forecast set periods = '{json.dumps(forecast(700_000))}';
        update notice set max_pallets = 1000;
        alter sequence plan_id_seq restart {3 * PURCHASES};
        alter sequence lot_id_seq restart {3 * PURCHASES}""")
    admin.call("PUT", "/limits", {"budget_cents": 10**13, "pallet_spaces": 20 * PURCHASES})
    plan, _ = timed("a plan", "POST", "/plans")
    assert [line["worthwhile_pallets"] for line in plan["lines"]] == [999] * PURCHASES

    psql("update notice set max_pallets = 20")
    plan = admin.call("POST", "/plans")
    psql("update notice set max_pallets = 1000")
    approved, _ = timed("an approval of them all", "POST", f"/plans/{plan['id']}/approve")
    assert [purchase["pallets"] for purchase in approved["purchases"]] == [19] * PURCHASES


def list_for_one_product():
    """From day 10 there are 103 weeks, so 48 pallets a week leave the last 56 unsold."""
    first = PURCHASES + 1
    add_purchases(first, 1, 48 * 700)
    unsold = list(range(first + 48 * 103, first + PURCHASES))
    assert page_at_risk("one product, the last at risk", f"product_id={first}") == (unsold, None)

    set_forecast(first, 0)
    lots, after = page_at_risk("one product, all at risk", f"product_id={first}")
    assert lots == list(range(first, first + 100)) and after


with running_server():
    list_for_many_products()
    plan_for_them()
    list_for_one_product()
