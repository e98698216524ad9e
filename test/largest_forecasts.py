#!/usr/bin/env python3
"""Takes 5,000 full forecasts and 5,000 open purchases through the built server. It needs psql."""
import datetime
import http.client
import json
import os
import subprocess
import time

PURCHASES, MAX_SECONDS = 5000, 5
TOKEN = "a token that is long enough"
TODAY = datetime.datetime.now(datetime.timezone.utc).date()


def day(offset):
    return str(TODAY + datetime.timedelta(days=offset))


def call(method, path, body=None):
    connection = http.client.HTTPConnection("127.0.0.1", int(os.environ["PORT"]), timeout=120)
    headers = {"Authorization": f"Bearer {TOKEN}", "Content-Type": "application/json"}
    connection.request(method, path, body and json.dumps(body).encode(), headers)
    reply = connection.getresponse()
    text = reply.read()
    connection.close()
    assert reply.status < 300, (path, reply.status, text)
    return json.loads(text)


def wait_for_server():
    for _ in range(600):
        try:
            return call("GET", "/limits")
        except (OSError, AssertionError):
            time.sleep(0.1)
    raise SystemExit("the server didn't start")


def psql(statements):
    subprocess.run(["psql", os.environ["DATABASE_URL"], "-qv", "ON_ERROR_STOP=1", "-c", statements],
                   check=True)


def forecast(units_per_week):
    """The most periods that there can be, which cover days 3 to 730."""
    return [{"first_day": day(3 + 7 * week), "last_day": day(9 + 7 * week),
             "units_per_week": units_per_week} for week in range(104)]


def add_purchases(first, products, units_per_week):
    """Adds purchases of a pallet of 700, which is due on day 10. Their products, notices, plans and
    lots are all numbered from `first`. Approving this many plans would take minutes."""
    numbers = f"generate_series({first}, {first + PURCHASES - 1}) n"
    product = f"{first} + (n - {first}) % {products}"
    psql(f"""
        insert into product select n, n, 'Peas', 700, 1 from {numbers} limit {products};
        insert into forecast select n, '{json.dumps(forecast(units_per_week))}', 1, '{TODAY}'
          from {numbers} limit {products};
        insert into notice select n, {product}, 'Acme', 200, 220, '{day(10)}', '{day(10)}', null, 1
          from {numbers};
        insert into plan select n, '{TODAY}', 1, true, '{TODAY}', 1 from {numbers};
        insert into plan_line select n, n, {product}, 1, 'no_more_offered', 1, 140000, 14000, 0,
          '{day(10)}' from {numbers};
        insert into lot select n, {product}, '{TODAY}', '{day(10)}', '{day(10)}', null,
          700, 700, 0, 0, 0, 0, 0, 0, '{TODAY}' from {numbers};
        insert into purchase select n, n, n, 1, 700, 200, 1, 14000, 0, '{day(10)}' from {numbers}""")


def set_forecast(product, units_per_week):
    call("PUT", f"/products/{product}/forecast", {"periods": forecast(units_per_week)})


def timed(title, method, path):
    started = time.monotonic()
    answer = call(method, path)
    seconds = time.monotonic() - started
    print(f"{seconds:6.2f} s  {title}")
    return answer, seconds


def page_at_risk(title, query=""):
    page, seconds = timed(title, "GET", f"/purchases?only_at_risk=true&{query}")
    assert seconds < MAX_SECONDS, title
    return [item["lot_id"] for item in page["items"]], page.get("next")


def list_for_many_products():
    """Each sells a unit a day for 700 days, so every one has to be played nearly to the end."""
    add_purchases(1, PURCHASES, 7)
    assert page_at_risk("many products, none at risk") == ([], None)

    for product in (1, 2500, PURCHASES):
        set_forecast(product, 6)

    lots, after = page_at_risk("many products, three at risk", "limit=2")
    assert lots == [1, 2500]
    assert page_at_risk("their last page", f"limit=2&after={after}") == ([PURCHASES], None)


def plan_for_them():
    """Each of those products now has demand for all that's offered, and 19 more pallets fit."""
    psql(f"""
        update forecast set periods = '{json.dumps(forecast(700_000))}';
        update notice set max_pallets = 1000;
        alter sequence plan_id_seq restart {3 * PURCHASES};
        alter sequence lot_id_seq restart {3 * PURCHASES}""")
    call("PUT", "/limits", {"budget_cents": 10**13, "pallet_spaces": 20 * PURCHASES})
    plan, _ = timed("a plan", "POST", "/plans")
    assert [line["worthwhile_pallets"] for line in plan["lines"]] == [999] * PURCHASES

    psql("update notice set max_pallets = 20")
    plan = call("POST", "/plans")
    psql("update notice set max_pallets = 1000")
    approved, _ = timed("an approval of them all", "POST", f"/plans/{plan['id']}/approve")
    assert [purchase["pallets"] for purchase in approved["purchases"]] == [19] * PURCHASES


def list_for_one_product():
    """From day 10 there are 103 weeks, so 48 pallets a week leave the last 56 unsold."""
    first = PURCHASES + 1
    add_purchases(first, 1, 48 * 700)
    unsold = list(range(first + 48 * 103, first + PURCHASES))
    assert page_at_risk("one product, the last at risk", f"product_id={first}") == (unsold, None)

    set_forecast(first, 0)
    lots, after = page_at_risk("one product, all at risk", f"product_id={first}")
    assert lots == list(range(first, first + 100)) and after


server = subprocess.Popen([os.environ["PROGRAM"]], env={**os.environ, "ADMIN_TOKEN": TOKEN},
                          stderr=open("server.log", "w"))
try:
    wait_for_server()
    list_for_many_products()
    plan_for_them()
    list_for_one_product()
finally:
    server.terminate()
    server.wait()
