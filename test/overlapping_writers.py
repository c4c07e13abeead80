#!/usr/bin/env python3
"""Checks that two other programs can't leave a verdict stale between them, at any isolation level.

Each adds a vote that changes nothing by itself, and neither locks the building or sees the other's.
"""
import subprocess
import time

from service import PSQL, join, running, sql


def begin(level, statement):
    psql = subprocess.Popen(PSQL, stdin=subprocess.PIPE, stdout=subprocess.PIPE, stderr=subprocess.PIPE, text=True)
    print(f"begin isolation level {level}; {statement}; select 'done';", file=psql.stdin, flush=True)
    assert psql.stdout.readline() == "done\n", psql.stderr.read()
    return psql


def is_saved(psql):
    psql.communicate("commit;", timeout=60)
    return psql.returncode == 0


with running(copies=1):
    for name in ["ann", "bob"]:
        join(name, "volunteer")

LEVELS = ["read committed", "repeatable read", "serializable"]
for first_level in LEVELS:
    for second_level in LEVELS:
        # The first may have its check made early, so that it's still open when the second commits.
        for then in ["", "; set constraints all immediate"]:
            building = sql("""
                insert into building select 'b' || count(*), 'd', 'v', 's', 0, 0 from building returning code""")
            first = begin(first_level, f"insert into vote values ('{building}', 'ann', 'minor'){then}")
            second = begin(second_level, f"insert into vote values ('{building}', 'bob', 'minor')")
            if then:
                print("commit;", file=second.stdin, flush=True)
                time.sleep(0.2)
            assert is_saved(first) and not is_saved(second), (first_level, second_level, then)
            assert sql(f"select volunteer from vote where building = '{building}'") == "ann"
