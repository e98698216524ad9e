"""What the scripts in test/ and slow/ share. They find the server's port in PORT, and an empty
database in DATABASE_URL. This file has no #! line, so it isn't run as one of them."""
import contextlib
import datetime
import http.client
import json
import os
import subprocess
import sys
import tempfile
import time

ADMIN_TOKEN = "a token that is long enough"
TODAY = datetime.datetime.now(datetime.timezone.utc).date()


def day(offset):
    return str(TODAY + datetime.timedelta(days=offset))


class Client:
    """Calls the server with a token. Each call has a connection of its own, so that threads can
    share a client. `keep_alive` is for one thread that makes many thousands of calls."""

    def __init__(self, token=ADMIN_TOKEN, keep_alive=False):
        self.token = token
        self.kept = connect() if keep_alive else None

    def send(self, method, path, body=None):
        """Returns the status and the answer, whatever they are."""
        connection = self.kept or connect()
        headers = {"Authorization": f"Bearer {self.token}", "Content-Type": "application/json"}
        connection.request(method, path, body and json.dumps(body).encode(), headers)
        reply = connection.getresponse()
        answer = json.loads(reply.read())
        if not self.kept:
            connection.close()
        return reply.status, answer

    def call(self, method, path, body=None, status=None):
        """Returns the answer, which has to have this status, or else be a success."""
        found, answer = self.send(method, path, body)
        assert found == status if status else found < 300, (path, found, answer)
        return answer

    def add_product(self, sku, per_pallet=100, storage=1):
        return self.call("POST", "/products", product_body(sku, per_pallet, storage))["id"]

    def move(self, product, movements, status=None):
        return self.call("POST", f"/products/{product}/movements", batch_body(movements), status)


def connect():
    return http.client.HTTPConnection("127.0.0.1", int(os.environ["PORT"]), timeout=120)


def product_body(sku, per_pallet, storage):
    return {"sku": sku, "name": sku, "units_per_pallet": per_pallet,
            "storage_cents_per_pallet_day": storage}


def batch_body(movements):
    """Each movement is its kind, its units, and its day's offset from today."""
    return {"movements": [{"kind": kind, "units": units, "day": day(when)}
                          for kind, units, when in movements]}


admin = Client()


@contextlib.contextmanager
def running_server(program=None):
    """Runs the program, or the one in PROGRAM, and shows the end of its log if the script fails."""
    with tempfile.TemporaryFile() as log:
        server = subprocess.Popen([program or os.environ["PROGRAM"]], stderr=log,
                                  env={**os.environ, "ADMIN_TOKEN": ADMIN_TOKEN})
        try:
            wait_for_server()
            yield
        except BaseException:
            log.seek(0)
            sys.stderr.buffer.writelines(log.readlines()[-10:])
            raise
        finally:
            server.terminate()
            server.wait()


def wait_for_server():
    for _ in range(600):
        try:
            return admin.call("GET", "/limits")
        except (OSError, AssertionError):
            time.sleep(0.1)
    raise SystemExit("the server didn't start")


def psql(*statements):
    """Runs the statements in one transaction, and returns what they print."""
    options = ["-qAt", "-v", "ON_ERROR_STOP=1", "-c", ";\n".join(statements)]
    return subprocess.check_output(["psql", os.environ["DATABASE_URL"], *options])


ANALYZE = "set client_min_messages = error; analyze"


def insert(table, source=None, **columns):
    """Returns a statement that adds a row for each of those in `source`, or else just one. Each
    column's value is a number, or some SQL."""
    names, values = ", ".join(columns), ", ".join(str(value) for value in columns.values())
    return f"insert into {table} ({names}) select {values}" + (f" from {source}" if source else "")


def insert_lots(source, **columns):
    """Like `insert`, but the counts that aren't given are 0."""
    counts = ["awaited", "canceled", "on_hand", "sold", "written_off", "sold_early", "pallet_days"]
    return insert("lot", source, **{**dict.fromkeys(counts, 0), **columns})


def numbers(count, first=1):
    """A source with this many rows, which are numbered in `n`."""
    return f"generate_series({first}, {first + count - 1}) n"


def sql_day(offset):
    return f"date '{day(offset)}'"
