#!/usr/bin/env python3
"""Shuts out callers who are writing as fast as they can, through the built server.

A statement takes no time in a scene, so only this has transactions under way at that moment.
It needs psql.
"""
import http.client
import json
import os
import subprocess
import time
import uuid
from concurrent.futures import ThreadPoolExecutor

ROUNDS, RENEWAL_ROUNDS, WRITERS, PATIENCE = 5, 40, 10, 10
TOKEN = "a token that is long enough"


def call(token, method, path, body=None):
    connection = http.client.HTTPConnection("127.0.0.1", int(os.environ["PORT"]), timeout=60)
    headers = {"Authorization": f"Bearer {token}", "Content-Type": "application/json"}
    connection.request(method, path, body and json.dumps(body).encode(), headers)
    reply = connection.getresponse()
    answer = json.loads(reply.read())
    connection.close()
    return reply.status, answer


def as_admin(method, path, body=None):
    status, answer = call(TOKEN, method, path, body)
    assert status < 300, (path, status, answer)
    return answer


def wait_for_server():
    for _ in range(600):
        try:
            return as_admin("GET", "/limits")
        except (OSError, AssertionError):
            time.sleep(0.1)
    raise SystemExit("the server didn't start")


def psql(statements):
    command = ["psql", os.environ["DATABASE_URL"], "-qAtv", "ON_ERROR_STOP=1", "-c", statements]
    return subprocess.check_output(command)


def add_account(role):
    account = as_admin("POST", "/accounts", {"name": "ann", "role": role})["id"]
    return account, as_admin("POST", f"/accounts/{account}/token")["token"]


def renew_until_refused(account, token):
    """Returns the tokens that it was given."""
    given, deadline = [token], time.monotonic() + PATIENCE
    while time.monotonic() < deadline:
        status, answer = call(given[-1], "POST", f"/accounts/{account}/token")
        if status == 401:
            return given
        assert status == 201, (status, answer)
        given.append(answer["token"])
    raise AssertionError("the manager's token outlasted its replacement")


def replace_a_token_that_keeps_being_renewed(loops):
    account, token = add_account("manager")
    with ThreadPoolExecutor(loops) as pool:
        holders = [pool.submit(renew_until_refused, account, token) for _ in range(loops)]
        time.sleep(0.1)
        replacement = as_admin("POST", f"/accounts/{account}/token")["token"]

    for ended in {each for holder in holders for each in holder.result()}:
        assert call(ended, "GET", "/limits")[0] == 401
        assert call(ended, "POST", "/plans/1/approve")[0] == 401
    assert call(replacement, "GET", "/limits")[0] == 200


def replace_a_token_during_a_slow_plan():
    psql("""
        insert into product (sku, name, units_per_pallet, storage_cents_per_pallet_day)
          select n, 'Peas', 100, 1 from generate_series(1, 5000) n;
        insert into movement (product_id, kind, units, day)
          select id, 'sale', 28000, current_date - 2 from product;
        insert into notice (product_id, supplier, old_price_cents, new_price_cents, rises_on,
            arrives_on, max_pallets)
          select id, 'Acme', 200 + id, 220 + id, current_date + 10, current_date + 10, 1000 from product;
        update limits set budget_cents = 4e9, pallet_spaces = 100000""")

    (account, token), (_, manager) = add_account("buyer"), add_account("manager")
    with ThreadPoolExecutor(1) as pool:
        planning = pool.submit(call, token, "POST", "/plans")
        time.sleep(0.5)
        assert call(manager, "POST", f"/accounts/{account}/token")[0] == 201
        saved = as_admin("GET", "/plans")["items"]

    assert as_admin("GET", "/plans")["items"] == saved, "a plan was saved with an ended token"
    assert planning.result()[0] == (201 if saved else 401)


def slow_down_writes():
    """Keeps each of those transactions open long enough for several to overlap."""
    psql("""
        create function dawdle() returns trigger language plpgsql
          as $$ begin perform pg_sleep(0.2 + random() / 2); return new; end $$;
        create trigger dawdle before insert on product for each row execute function dawdle();
        create trigger dawdle before insert on movement for each row execute function dawdle()
        """)


def add_product(token, _writer):
    return call(token, "POST", "/products", {
        "sku": str(uuid.uuid4()), "name": "Peas", "units_per_pallet": 100,
        "storage_cents_per_pallet_day": 50})


def add_movement(token, writer):
    receipt = {"kind": "receipt", "units": 1, "day": time.strftime("%F", time.gmtime())}
    return call(token, "POST", f"/products/{writer + 1}/movements", {"movements": [receipt]})


def write_until_refused(write, token, writer):
    deadline = time.monotonic() + PATIENCE
    while time.monotonic() < deadline:
        status, answer = write(token, writer)
        if status == 401:
            return
        assert status == 201, (status, answer)
    raise AssertionError("the caller kept the admin from shutting them out")


def count_rows():
    return psql("select (select count(*) from product), (select count(*) from movement)")


def shut_out_a_busy_caller(role, write, ending):
    account, token = add_account(role)
    with ThreadPoolExecutor(WRITERS) as pool:
        writers = [pool.submit(write_until_refused, write, token, n) for n in range(WRITERS)]
        time.sleep(0.5)
        as_admin("POST", f"/accounts/{account}/{ending}")
        saved = count_rows()

    for writer in writers:
        writer.result()
    assert count_rows() == saved, f"the {role} added a row after being shut out"


server = subprocess.Popen([os.environ["PROGRAM"]], env={**os.environ, "ADMIN_TOKEN": TOKEN},
                          stderr=open("server.log", "w"))
try:
    wait_for_server()
    for loops in (1, 4) * RENEWAL_ROUNDS:
        replace_a_token_that_keeps_being_renewed(loops)

    replace_a_token_during_a_slow_plan()
    slow_down_writes()
    for _ in range(ROUNDS):
        shut_out_a_busy_caller("manager", add_product, "disable")
        shut_out_a_busy_caller("clerk", add_movement, "token")
finally:
    server.terminate()
    server.wait()
