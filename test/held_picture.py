#!/usr/bin/env python3
"""Checks that a picture holds up nobody who's working outside its squares, on either copy.

The picture is held at the very end of its commit, when it has every lock that it will ever take. So
a request that waits for it is never answered, whatever the machine.
"""
import contextlib
import subprocess
from concurrent.futures import ThreadPoolExecutor

from service import PSQL, call, join, running, sql, wait_until

INSIDE, OUTSIDE = 10_000, 1000
SQUARES = [f"s{n}" for n in range(1000)]
PATIENCE = 20

# The first trigger only queues the second, which then runs after all of the commit's other checks.
HOLD = """
    create table held ();
    create function queue() returns trigger language plpgsql
      as 'begin insert into held default values; return null; end';
    create function hold() returns trigger language plpgsql
      as 'begin perform pg_advisory_xact_lock(1, 1); return null; end';
    create constraint trigger queue after insert on picture initially deferred
      for each row execute function queue();
    create constraint trigger hold after insert on held initially deferred
      for each row execute function hold()"""
IS_HELD = """
    select count(*) from pg_locks join pg_database on database = oid
    where datname = current_database() and locktype = 'advisory' and objsubid = 2 and not granted"""


def survey():
    """The buildings outside share a district and a village with those inside."""
    join("bob", "volunteer")
    sql(f"""
        insert into building (code, district, village, square, latitude, longitude)
        select 'in' || n, 'd', 'v', 's' || n % 1000, 0, 0 from generate_series(0, {INSIDE - 1}) n union all
        select 'out' || n, 'd', 'v', 't' || n, 0, 0 from generate_series(0, {OUTSIDE - 1}) n;
        insert into vote select code, 'bob', 'minor' from building;
        analyze building, vote""")
    sql(HOLD)


@contextlib.contextmanager
def picture_under_way(code):
    body = {"code": code, "reason": "aftershock", "squares": SQUARES}
    with ThreadPoolExecutor(1) as pool:
        with subprocess.Popen(PSQL, stdin=subprocess.PIPE, stdout=subprocess.PIPE, text=True) as psql:
            print("select 'locked' from pg_advisory_lock(1, 1);", file=psql.stdin, flush=True)
            assert psql.stdout.readline() == "locked\n"
            picture = pool.submit(call, "POST", "/pictures", body, cora, patience=600)
            wait_until(lambda: picture.done() or sql(IS_HELD) == "1", "the picture didn't reach its commit")
            yield
            assert not picture.done(), picture.result()
        assert picture.result() == {"reopened": INSIDE}


def work_on(building, copy):
    """Makes each kind of change to a building's evidence, and leaves it as it was."""
    for method, what, body, token, verdict in [
        ("PUT", "vote", {"answer": "minor"}, ann, "minor"),
        ("PUT", "ruling", {"answer": "major"}, val, "major"),
        ("DELETE", "ruling", None, val, "minor"),
        ("DELETE", "vote", None, ann, "unseen"),
    ]:
        path = f"/buildings/{building}/{what}"
        try:
            assert call(method, path, body, token, copy, patience=PATIENCE) == {"verdict": verdict}, path
        except TimeoutError:
            raise AssertionError(f"{method} {path} waited for the picture") from None


with running(copies=2):
    ann, val, cora = join("ann", "volunteer"), join("val", "validator"), join("cora", "coordinator")
    survey()
    with picture_under_way("p1"):
        for n in range(OUTSIDE):
            work_on(f"out{n}", n % 2)
