"""What the scripts share: running the built server, calling it, and reaching its database."""
import json
import os
import subprocess
import time
import urllib.error
import urllib.request
from contextlib import contextmanager

TOKEN = "a token for the scripts"

# Checking these a row at a time takes most of a load, so they're checked together at its end.
FOREIGN_KEYS = {"slope_id": "slope", "recorded_by": "account", "reviewed_by": "account"}


def execute(statements):
    subprocess.run(["psql", "-Xq", "-v", "ON_ERROR_STOP=1", os.environ["DATABASE_URL"]],
                   input=statements.encode(), check=True)


def load(statements):
    for column, table in FOREIGN_KEYS.items():
        statements = f"""
            alter table observation drop constraint observation_{column}_fkey;
            {statements};
            alter table observation add foreign key ({column}) references {table}"""
    execute(statements)


def psql(query):
    return json.loads(subprocess.check_output(["psql", "-XAt", "-c", query, os.environ["DATABASE_URL"]]))


def fetch(path, body=None, token=TOKEN):
    data = None if body is None else json.dumps(body, separators=(",", ":")).encode()
    headers = {"Authorization": f"Bearer {token}", "Content-Type": "application/json"}
    request = urllib.request.Request(os.environ["URL"] + path, data, headers)
    with urllib.request.urlopen(request, timeout=150) as reply:
        return reply.read()


def call(path, body=None):
    return json.loads(fetch(path, body))


def timed(path):
    started = time.monotonic()
    reply = call(path)
    print(f"{time.monotonic() - started:6.2f} s  {path}", flush=True)
    return reply


def wait_until_serving(server):
    for _ in range(600):
        assert server.poll() is None, "the server ended"
        try:
            return call("/districts")
        except urllib.error.URLError:
            time.sleep(0.1)
    raise AssertionError("the server didn't start")


@contextmanager
def serving(log=None):
    environment = {**os.environ, "ADMIN_TOKEN": TOKEN}
    with subprocess.Popen([os.environ["PROGRAM"]], env=environment, stderr=log) as server:
        try:
            wait_until_serving(server)
            yield
        finally:
            server.terminate()
