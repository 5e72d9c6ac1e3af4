"""What the scripts in this folder share. It has no #! line, so `stet test --scripts` doesn't run it."""
import contextlib
import http.client
import itertools
import json
import os
import random
import subprocess
import threading
import time
from concurrent.futures import ThreadPoolExecutor
from decimal import Decimal

BURSAR = "the-bursars-token-for-this-script"
PSQL = ["psql", "--no-psqlrc", "-qAt", "-v", "ON_ERROR_STOP=1", os.environ["DATABASE_URL"]]

# The ports of the copies that are running.
ports = []


@contextlib.contextmanager
def running_servers(copies):
    """The copies start at once, so on an empty database they race to migrate it."""
    with contextlib.ExitStack() as cleanup:
        ports.extend(int(os.environ["PORT"]) + n for n in range(copies))
        cleanup.callback(ports.clear)
        servers = []
        for port in ports:
            settings = dict(os.environ, PORT=str(port), BURSAR_TOKEN=BURSAR)
            server = subprocess.Popen([os.environ["PROGRAM"]], env=settings, stdout=subprocess.PIPE)
            cleanup.enter_context(server)
            cleanup.callback(server.terminate)
            servers.append(server)
        for server in servers:
            assert server.stdout.readline().startswith(b"ready"), "the server didn't start"
        yield


def call(method, path, body=None, *, token=BURSAR, expect=(200, 201, 204), port=None):
    """Returns the reply's JSON, with exact amounts. Without a port, it goes to any of the copies."""
    connection = http.client.HTTPConnection("127.0.0.1", port or random.choice(ports), timeout=60)
    headers = {"authorization": f"Bearer {token}", "content-type": "application/json"}
    connection.request(method, path, None if body is None else json.dumps(body), headers)
    reply = connection.getresponse()
    text = reply.read()
    connection.close()
    assert reply.status in expect, (method, path, reply.status, text)
    return json.loads(text, parse_float=Decimal) if text else None


def timed(method, path, body=None, **options):
    """Like `call`, and prints how long it took."""
    began = time.monotonic()
    reply = call(method, path, body, **options)
    print(f"{method} {path} took {time.monotonic() - began:.2f} s")
    return reply


def new_token(account):
    return call("POST", f"/accounts/{account}/token")["token"]


def sql(statements):
    return subprocess.run(PSQL, input=statements, stdout=subprocess.PIPE, text=True, check=True).stdout


def load(inserts):
    """Adds rows with the database's rules off, only to save time. Keys and checks still apply."""
    def switch_rules(action):
        tables = ["student", "letter", "enrollment", "charge", "entry", "bill", "installment", "payment"]
        return "".join(f"alter table {table} {action} trigger user;" for table in tables)

    sql(f"begin; {switch_rules('disable')} {inserts}; {switch_rules('enable')} commit")


def analyze():
    sql("set client_min_messages = error; analyze")


@contextlib.contextmanager
def students_changing(callers):
    """Each caller is a list of functions that add or drop, which it goes round until the block ends."""
    is_over, waits = threading.Event(), []

    def keep_changing(changes):
        for change in itertools.cycle(changes):
            if is_over.is_set():
                return
            began = time.monotonic()
            change()
            waits.append(time.monotonic() - began)

    with ThreadPoolExecutor(len(callers)) as pool:
        changing = [pool.submit(keep_changing, changes) for changes in callers]
        try:
            yield
        finally:
            is_over.set()
    for each in changing:
        each.result()
    print(f"the slowest of {len(waits)} adds and drops took {max(waits):.2f} s")
