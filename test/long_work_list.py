#!/usr/bin/env python3
"""Reads work lists on a large map, for a newcomer and for a volunteer who has nearly finished.

BUILDINGS makes it larger, for timing it by hand.
"""
import os

from service import call, code, join, register, running, site, sql, timed

BUILDINGS = int(os.environ.get("BUILDINGS", 40_000))
EVERY = range(BUILDINGS)
STEP = BUILDINGS // 4
LEFT = range(STEP - 1, BUILDINGS, STEP)  # those that ann hasn't voted on
PAGE = 500
ANN = "a" * 64
FILTERS = {
    "": lambda n: True,
    "&verdict=minor": lambda n: True,
    "&district=d1": lambda n: n % 2 == 1,
    f"&square=s{LEFT[0] // 20}": lambda n: n // 20 == LEFT[0] // 20,
}


def survey():
    """Two others grade every building. Postgres gathers its statistics before ann has a vote."""
    register(site(code(n), district=f"d{n % 2}", square=f"s{n // 20}") for n in EVERY)
    sql("""
        alter table vote set (autovacuum_enabled = false);
        update building set verdict = 'minor';
        insert into vote select code, name, 'minor' from building, account where name in ('bob', 'cy');
        analyze building, vote""")
    sql(f"insert into vote select code, '{ANN}', 'minor' from building where (code::int + 1) % {STEP} <> 0")


def check_first_pages(label, name, token, left):
    for query, passes in FILTERS.items():
        page = timed(f"{label}{query}", lambda: call("GET", f"/buildings?not_voted_by={name}{query}", token=token))
        assert [item["code"] for item in page["items"]] == [code(n) for n in left if passes(n)][:PAGE], (label, query)


with running(copies=1):
    tokens = {name: join(name, "volunteer") for name in [ANN, "bob", "cy", "new"]}
    timed(f"grading {BUILDINGS} buildings", survey)
    for statistics in ["stale", "fresh"]:
        check_first_pages(f"{statistics}, a newcomer", "new", tokens["new"], EVERY)
        check_first_pages(f"{statistics}, nearly finished", ANN, tokens[ANN], LEFT)
        sql("analyze building, vote")
