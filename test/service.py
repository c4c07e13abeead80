"""Starts and calls the built server, for the scripts beside this file."""
import contextlib
import http.client
import json
import os
import subprocess
import time
from concurrent.futures import ThreadPoolExecutor

ADMIN = "the-admin-token-for-this-script"
PORTS = [int(os.environ["PORT"]), int(os.environ["PORT"]) + 1]
BATCH = 5000
PSQL = ["psql", "-XAtq", "-v", "ON_ERROR_STOP=1", os.environ["DATABASE_URL"]]


def call(method, path, body=None, token=ADMIN, copy=0, status=200, patience=60):
    """`status` is the one that's expected, or a tuple of them."""
    connection = http.client.HTTPConnection("127.0.0.1", PORTS[copy], timeout=patience)
    headers = {"authorization": f"Bearer {token}", "content-type": "application/json"}
    connection.request(method, path, None if body is None else json.dumps(body), headers)
    reply = connection.getresponse()
    text = reply.read()
    connection.close()
    assert reply.status in (status if isinstance(status, tuple) else [status]), (method, path, reply.status, text[:300])
    return json.loads(text) if reply.getheader("content-type", "").startswith("application/json") else text


def sql(statements):
    """Runs them in one transaction, and returns what they print."""
    return subprocess.check_output([*PSQL, "-1c", statements], text=True).strip()


class Transaction:
    """Runs the statements as another program would, and stays open with their locks.

    It's rolled back at the end of a `with`, unless it has been committed.
    """

    def __init__(self, statements, level="read committed"):
        pipe = subprocess.PIPE
        self.psql = subprocess.Popen(PSQL, stdin=pipe, stdout=pipe, stderr=pipe, text=True)
        self.send(f"begin isolation level {level}; {statements}; select 'open';")
        self.printed = []
        while (line := self.psql.stdout.readline()) != "open\n":
            assert line, self.psql.stderr.read()
            self.printed.append(line.strip())

    def send(self, statements):
        """Doesn't wait for them to run."""
        print(statements, file=self.psql.stdin, flush=True)

    def commit(self):
        """Returns whether it was saved."""
        self.psql.communicate("commit;", timeout=60)
        return self.psql.returncode == 0

    def __enter__(self):
        return self

    def __exit__(self, *failure):
        self.psql.__exit__(*failure)


def wait_until(is_true, complaint, patience=120):
    deadline = time.monotonic() + patience
    while not is_true():
        assert time.monotonic() < deadline, complaint
        time.sleep(0.02)


def timed(label, work):
    began = time.monotonic()
    result = work()
    print(f"{label}: {time.monotonic() - began:.2f} s", flush=True)
    return result


def wait_until_up(copy):
    for _ in range(600):
        try:
            return call("GET", "/healthz", copy=copy)
        except OSError:
            time.sleep(0.1)
    raise SystemExit("the server didn't start")


@contextlib.contextmanager
def running(copies):
    servers = [
        subprocess.Popen([os.environ["PROGRAM"]], env={**os.environ, "PORT": str(port), "ADMIN_TOKEN": ADMIN})
        for port in PORTS[:copies]]
    try:
        for copy in range(copies):
            wait_until_up(copy)
        yield
    finally:
        for server in servers:
            server.terminate()
            server.wait()


def code(number):
    return f"{number:064}"  # the longest that's allowed


def join(name, role):
    call("PUT", f"/accounts/{name}", {"role": role})
    return call("POST", f"/accounts/{name}/token", status=201)["token"]


def site(code, district="d", village="v", square="s", latitude=0, longitude=0):
    """A building, as it's sent in a batch."""
    return dict(code=code, district=district, village=village, square=square, latitude=latitude, longitude=longitude)


def batch(sites, move=False):
    return {"buildings": list(sites), "move": move}


def register(sites, at_once=1):
    """Sends any number of buildings, in the largest batches."""
    sites = list(sites)
    batches = [batch(sites[first:first + BATCH]) for first in range(0, len(sites), BATCH)]
    with ThreadPoolExecutor(at_once) as pool:
        list(pool.map(lambda body: call("POST", "/buildings", body), batches))
