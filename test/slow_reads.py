#!/usr/bin/env python3
"""Checks that one account's slow reads leave the database's connections for everyone else.

A lock on the buildings makes each read as slow as this script likes, whatever the machine.
"""
import contextlib
import subprocess
import time
from concurrent.futures import ThreadPoolExecutor

from service import PSQL, call, join, running

FLOOD = 40


@contextlib.contextmanager
def reads_held_up():
    with subprocess.Popen(PSQL, stdin=subprocess.PIPE, stdout=subprocess.PIPE, text=True) as psql:
        print("begin; lock table building; select 'locked';", file=psql.stdin, flush=True)
        assert psql.stdout.readline() == "locked\n"
        yield


def reads_under_way():
    count = "select count(*) from pg_locks where relation = 'building'::regclass and not granted"
    return int(subprocess.check_output([*PSQL, "-c", count]))


def wait_for_more_reads_than(count):
    deadline = time.monotonic() + 15
    while reads_under_way() <= count:
        assert time.monotonic() < deadline, f"a read didn't get its turn, with {count} under way"
        time.sleep(0.05)


def flood(path, token, others_path=None):
    with ThreadPoolExecutor(FLOOD + 1) as pool:
        with reads_held_up():
            reads = [pool.submit(call, "GET", path, token=token) for _ in range(FLOOD)]
            wait_for_more_reads_than(0)
            time.sleep(1)  # for the rest to arrive

            # Someone else can still start the same read, and can still write.
            taken = reads_under_way()
            reads.append(pool.submit(call, "GET", others_path or path))
            wait_for_more_reads_than(taken)
            join("newcomer", "volunteer")
            assert not any(read.done() for read in reads), path

        # Those that had to wait are all answered.
        assert all(read.result() == reads[0].result() for read in reads), path


with running(copies=1):
    call("POST", "/buildings", {"buildings": [
        {"code": "b", "district": "d", "village": "v", "square": "s", "latitude": 0, "longitude": 0}]})
    flood("/buildings?verdict=disputed", join("ann", "volunteer"))
    flood("/buildings?not_voted_by=bob", join("bob", "volunteer"), others_path="/buildings")
    val = join("val", "validator")
    for path in ["/queue", "/retakes", "/districts", "/districts/d", "/districts/d/villages",
                 "/districts/d/villages/v", "/squares", "/squares/s"]:
        flood(path, val)
