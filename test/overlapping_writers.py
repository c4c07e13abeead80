#!/usr/bin/env python3
"""Checks that two other programs can't leave a verdict stale between them, at any isolation level.

Each adds a vote that changes nothing by itself, and neither locks the building or sees the other's.
"""
import time

from service import Transaction, join, running, sql

with running(copies=1):
    for name in ["ann", "bob"]:
        join(name, "volunteer")

LEVELS = ["read committed", "repeatable read", "serializable"]
for first_level in LEVELS:
    for second_level in LEVELS:
        # The first may have its check made early, so that it's still open when the second commits.
        for then in ["", "; set constraints all immediate"]:
            building = sql("""
                insert into building select 'b' || count(*), 'd', 'v', 's', 0, 0 from building returning code""")
            first = Transaction(f"insert into vote values ('{building}', 'ann', 'minor'){then}", first_level)
            second = Transaction(f"insert into vote values ('{building}', 'bob', 'minor')", second_level)
            if then:
                second.send("commit;")
                time.sleep(0.2)
            assert first.commit() and not second.commit(), (first_level, second_level, then)
            assert sql(f"select volunteer from vote where building = '{building}'") == "ann"
