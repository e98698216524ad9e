#!/usr/bin/env python3
"""Shuts out callers who are writing as fast as they can, through the built server.

A statement takes no time in a scene, so only this has transactions under way at that moment.
It needs psql.
"""
import time
import uuid
from concurrent.futures import ThreadPoolExecutor

from harness import (Client, admin, batch_body, insert, numbers, product_body, psql, running_server,
                     sql_day)

ROUNDS, RENEWAL_ROUNDS, WRITERS, PATIENCE = 5, 40, 10, 10


def add_account(role):
    account = admin.call("POST", "/accounts", {"name": "ann", "role": role})["id"]
    return account, admin.call("POST", f"/accounts/{account}/token")["token"]


def renew_until_refused(account, token):
    """Returns the tokens that it was given."""
    given, deadline = [token], time.monotonic() + PATIENCE
    while time.monotonic() < deadline:
        status, answer = Client(given[-1]).send("POST", f"/accounts/{account}/token")
        if status == 401:
            return given
        assert status == 201, (status, answer)
        given.append(answer["token"])
    raise AssertionError("the manager's token outlasted its replacement")


def replace_a_token_that_keeps_being_renewed(loops):
    account, token = add_account("manager")
    with ThreadPoolExecutor(loops) as pool:
        holders = [pool.submit(renew_until_refused, account, token) for _ in range(loops)]
        time.sleep(0.1)
        replacement = admin.call("POST", f"/accounts/{account}/token")["token"]

    for ended in {each for holder in holders for each in holder.result()}:
        assert Client(ended).send("GET", "/limits")[0] == 401
        assert Client(ended).send("POST", "/plans/1/approve")[0] == 401
    assert Client(replacement).send("GET", "/limits")[0] == 200


def replace_a_token_during_a_slow_plan():
    psql(insert("product", numbers(5000), sku="n", name="'Peas'", units_per_pallet=100,
                storage_cents_per_pallet_day=1),
         insert("movement", "product", product_id="id", kind="'sale'", units=28_000, day=sql_day(-2)),
         insert("notice", "product", product_id="id", supplier="'Acme'", old_price_cents="200 + id",
                new_price_cents="220 + id", rises_on=sql_day(10), arrives_on=sql_day(10),
                max_pallets=1000),
         "update limits set budget_cents = 4e9, pallet_spaces = 100000")

    (account, token), (_, manager) = add_account("buyer"), add_account("manager")
    with ThreadPoolExecutor(1) as pool:
        planning = pool.submit(Client(token).send, "POST", "/plans")
        time.sleep(0.5)
        assert Client(manager).send("POST", f"/accounts/{account}/token")[0] == 201
        saved = admin.call("GET", "/plans")["items"]

    assert admin.call("GET", "/plans")["items"] == saved, "a plan was saved with an ended token"
    assert planning.result()[0] == (201 if saved else 401)


def slow_down_writes():
    """Keeps each of those transactions open long enough for several to overlap."""
    psql("""
        create function dawdle() returns trigger language plpgsql
          as $$ begin perform pg_sleep(0.2 + random() / 2); return new; end $$;
        create trigger dawdle before insert on product for each row execute function dawdle();
        create trigger dawdle before insert on movement for each row execute function dawdle()
        """)


def add_product(token, _writer):
    body = product_body(str(uuid.uuid4()), per_pallet=100, storage=50)
    return Client(token).send("POST", "/products", body)


def add_movement(token, writer):
    body = batch_body([("receipt", 1, 0)])
    return Client(token).send("POST", f"/products/{writer + 1}/movements", body)


def write_until_refused(write, token, writer):
    deadline = time.monotonic() + PATIENCE
    while time.monotonic() < deadline:
        status, answer = write(token, writer)
        if status == 401:
            return
        assert status == 201, (status, answer)
    raise AssertionError("the caller kept the admin from shutting them out")


def count_rows():
    return psql("select (select count(*) from product), (select count(*) from movement)")


def shut_out_a_busy_caller(role, write, ending):
    account, token = add_account(role)
    with ThreadPoolExecutor(WRITERS) as pool:
        writers = [pool.submit(write_until_refused, write, token, n) for n in range(WRITERS)]
        time.sleep(0.5)
        admin.call("POST", f"/accounts/{account}/{ending}")
        saved = count_rows()

    for writer in writers:
        writer.result()
    assert count_rows() == saved, f"the {role} added a row after being shut out"


with running_server():
    for loops in (1, 4) * RENEWAL_ROUNDS:
        replace_a_token_that_keeps_being_renewed(loops)

    replace_a_token_during_a_slow_plan()
    slow_down_writes()
    for _ in range(ROUNDS):
        shut_out_a_busy_caller("manager", add_product, "disable")
        shut_out_a_busy_caller("clerk", add_movement, "token")
