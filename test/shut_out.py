#!/usr/bin/env python3
"""Disables managers who are writing as fast as they can, through the built server.

A statement takes no time in a scene, so only this has transactions under way at that moment.
It needs psql.
"""
import http.client
import json
import os
import subprocess
import time
import uuid
from concurrent.futures import ThreadPoolExecutor

ROUNDS, WRITERS, PATIENCE = 5, 10, 10
TOKEN = "a token that is long enough"


def call(token, method, path, body=None):
    connection = http.client.HTTPConnection("127.0.0.1", int(os.environ["PORT"]), timeout=60)
    headers = {"Authorization": f"Bearer {token}", "Content-Type": "application/json"}
    connection.request(method, path, body and json.dumps(body).encode(), headers)
    reply = connection.getresponse()
    answer = json.loads(reply.read())
    connection.close()
    return reply.status, answer


def as_admin(method, path, body=None):
    status, answer = call(TOKEN, method, path, body)
    assert status < 300, (path, status, answer)
    return answer


def wait_for_server():
    for _ in range(600):
        try:
            return as_admin("GET", "/limits")
        except (OSError, AssertionError):
            time.sleep(0.1)
    raise SystemExit("the server didn't start")


def slow_down_new_products():
    """Keeps each of those transactions open long enough for several to overlap."""
    subprocess.run(["psql", os.environ["DATABASE_URL"], "-qc", """
        create function dawdle() returns trigger language plpgsql
          as $$ begin perform pg_sleep(0.2 + random() / 2); return new; end $$;
        create trigger dawdle before insert on product for each row execute function dawdle()
        """], check=True)


def add_products_until_refused(token):
    deadline = time.monotonic() + PATIENCE
    while time.monotonic() < deadline:
        status, answer = call(token, "POST", "/products", {
            "sku": str(uuid.uuid4()), "name": "Peas", "units_per_pallet": 100,
            "storage_cents_per_pallet_day": 50})
        if status == 401:
            return
        assert status == 201, (status, answer)
    raise AssertionError("the manager kept the admin from disabling them")


def count_products():
    query = ["psql", os.environ["DATABASE_URL"], "-Atc", "select count(*) from product"]
    return int(subprocess.check_output(query))


def disable_a_busy_manager():
    account = as_admin("POST", "/accounts", {"name": "ann", "role": "manager"})["id"]
    token = as_admin("POST", f"/accounts/{account}/token")["token"]
    with ThreadPoolExecutor(WRITERS) as pool:
        writers = [pool.submit(add_products_until_refused, token) for _ in range(WRITERS)]
        time.sleep(0.5)
        as_admin("POST", f"/accounts/{account}/disable")
        saved = count_products()

    for writer in writers:
        writer.result()
    assert count_products() == saved, "the manager added a product after being disabled"


server = subprocess.Popen([os.environ["PROGRAM"]], env={**os.environ, "ADMIN_TOKEN": TOKEN},
                          stderr=open("server.log", "w"))
try:
    wait_for_server()
    slow_down_new_products()
    for _ in range(ROUNDS):
        disable_a_busy_manager()
finally:
    server.terminate()
    server.wait()
