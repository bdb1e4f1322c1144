"""Starts the built program, calls it and reaches its database, for the scripts here and in slow/.

It takes the program from PROGRAM, a free port from PORT and an empty database from DATABASE_URL,
and needs psql.
"""
import contextlib
import datetime
import json
import os
import subprocess
import time
import urllib.error
import urllib.request

ADMIN_TOKEN = "the operator's token for scripts"
URL = f"http://127.0.0.1:{os.environ['PORT']}"
GRAM = 240_000_000  # in specks
TODAY = datetime.datetime.now(datetime.timezone.utc).date()


def day(offset):
    return str(TODAY + datetime.timedelta(days=offset))


def call(token, method, path, body=None, status=200):
    """Expects that status, and returns the reply and the seconds that it took."""
    data = None if body is None else json.dumps(body).encode()
    headers = {"authorization": f"Bearer {token}", "content-type": "application/json"}
    began = time.monotonic()
    try:
        reply = urllib.request.urlopen(urllib.request.Request(URL + path, data, headers, method=method))
    except urllib.error.HTTPError as refusal:
        reply = refusal
    text = reply.read()
    seconds = time.monotonic() - began
    assert reply.status == status, (method, path, reply.status, text[:500])
    return json.loads(text or "{}"), seconds


def open_kitchen(moved_in):
    founder = {"name": "Ann", "moved_in": moved_in}
    return call(ADMIN_TOKEN, "POST", "/kitchens", {"name": "Hall", "housemate": founder}, 201)[0]


def sql(statements):
    command = ["psql", os.environ["DATABASE_URL"], "-qAt1", "-v", "ON_ERROR_STOP=1", "-c", statements]
    return subprocess.run(command, check=True, stdout=subprocess.PIPE, text=True).stdout.split()


@contextlib.contextmanager
def server():
    """Logs to server.log. Each has new connections, on which Postgres has planned nothing yet."""
    process = subprocess.Popen([os.environ["PROGRAM"]], env={**os.environ, "ADMIN_TOKEN": ADMIN_TOKEN},
                               stdout=subprocess.DEVNULL, stderr=open("server.log", "a"))
    try:
        wait_until_up()
        yield
    finally:
        process.terminate()
        process.wait()


def wait_until_up():
    for _ in range(600):
        with contextlib.suppress(OSError):
            return urllib.request.urlopen(URL + "/healthz")
        time.sleep(0.1)
    raise SystemExit("the server didn't start")
