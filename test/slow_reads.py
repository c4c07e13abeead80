#!/usr/bin/env python3
"""Checks that one account's slow reads leave the database's connections for everyone else.

A lock on the buildings makes each read as slow as this script likes, whatever the machine.
"""
import time
from concurrent.futures import ThreadPoolExecutor

from service import Transaction, call, join, register, running, site, sql, wait_until

FLOOD = 40


def reads_under_way():
    return int(sql("select count(*) from pg_locks where relation = 'building'::regclass and not granted"))


def wait_for_more_reads_than(count):
    wait_until(lambda: reads_under_way() > count, f"a read didn't get its turn, with {count} under way", patience=15)


def flood(path, token, others_path=None):
    with ThreadPoolExecutor(FLOOD + 1) as pool:
        with Transaction("lock table building"):
            reads = [pool.submit(call, "GET", path, token=token) for _ in range(FLOOD)]
            wait_for_more_reads_than(0)
            time.sleep(1)  # for the rest to arrive

            # Someone else can still start the same read, and can still write.
            taken = reads_under_way()
            reads.append(pool.submit(call, "GET", others_path or path))
            wait_for_more_reads_than(taken)
            join("newcomer", "volunteer")
            assert not any(read.done() for read in reads), path

        # Those that had to wait are all answered.
        assert all(read.result() == reads[0].result() for read in reads), path


with running(copies=1):
    register([site("b")])
    flood("/buildings?verdict=disputed", join("ann", "volunteer"))
    flood("/buildings?not_voted_by=bob", join("bob", "volunteer"), others_path="/buildings")
    val = join("val", "validator")
    for path in ["/queue", "/retakes", "/districts", "/districts/d", "/districts/d/villages",
                 "/districts/d/villages/v", "/squares", "/squares/s"]:
        flood(path, val)
