#!/usr/bin/env python3
"""Times votes in one district, during aftershocks over 100,000 buildings in another.

Its limits assume a machine with nothing else to do, so the gate doesn't run it. README.md says how
to. BUILDINGS makes it larger.
"""
import os
import pathlib
import sys
import time
from concurrent.futures import ThreadPoolExecutor

sys.path.insert(0, str(pathlib.Path(__file__).resolve().parent.parent / "test"))
from service import call, join, running, sql, timed, wait_until

BUILDINGS = int(os.environ.get("BUILDINGS", 100_000))
SQUARES = [f"s{n}" for n in range(250)]
ELSEWHERE = (f"f{n}" for n in range(2000))


def survey():
    for name in ["bob", "cy", "dee"]:
        join(name, "volunteer")
    sql(f"""
        insert into building (code, district, village, square, latitude, longitude, verdict)
        select 'e' || n, 'e', 'v', 's' || n % 250, 0, 0, 'minor' from generate_series(0, {BUILDINGS - 1}) n;
        insert into vote select code, name, 'minor' from building, account where name in ('bob', 'cy', 'dee');
        insert into building (code, district, village, square, latitude, longitude)
        select 'f' || n, 'f', 'v', 't' || n % 10, 0, 0 from generate_series(0, 1999) n;
        analyze building, vote""")


def record(picture):
    body = {"code": picture, "reason": "aftershock", "squares": SQUARES}
    reply = timed(picture, lambda: call("POST", "/pictures", body, cora, patience=600))
    assert reply == {"reopened": BUILDINGS}, reply


def work_elsewhere(picture):
    """Until the picture is answered, ann votes twice a second and reads each vote back."""
    waits = []

    def promptly(method, path, body=None):
        began = time.monotonic()
        reply = call(method, path, body, ann)
        waits.append(time.monotonic() - began)
        assert waits[-1] < 2, f"{method} {path} waited {waits[-1]:.1f} s"
        return reply

    while not picture.done():
        building = next(ELSEWHERE)
        promptly("PUT", f"/buildings/{building}/vote", {"answer": "major"})
        assert promptly("GET", f"/buildings/{building}")["my_vote"] == "major"
        time.sleep(0.5)
    picture.result()
    print(f"the slowest of ann's {len(waits)} requests: {max(waits):.2f} s")


def vote_too_late(pool, tokens):
    """Each votes once from the last picture, when the next has its buildings."""
    is_under_way = "select count(*) from pg_locks where relation = 'earlier'::regclass and mode = 'RowExclusiveLock'"
    wait_until(lambda: sql(is_under_way) != "0", "the picture didn't begin")
    body = {"answer": "undamaged", "picture": "p1"}
    return [pool.submit(call, "PUT", f"/buildings/e{n}/vote", body, token, status=(409, 503))
            for n, token in enumerate(tokens)]


with running(copies=1), ThreadPoolExecutor(21) as pool:
    ann, cora = join("ann", "volunteer"), join("cora", "coordinator")
    timed(f"grading {BUILDINGS} buildings", survey)
    work_elsewhere(pool.submit(record, "p1"))

    crowd = [join(f"volunteer{n}", "volunteer") for n in range(20)]
    picture = pool.submit(record, "p2")
    votes = vote_too_late(pool, crowd)
    time.sleep(0.2)  # for them to arrive
    work_elsewhere(picture)
    for n, vote in enumerate(votes):
        assert vote.result()["code"] in ["stale_picture", "picture_under_way"], vote.result()
        shown = call("GET", f"/buildings/e{n}")
        assert not any(shown["votes"].values()) and not any(shown["earlier"][0]["votes"].values()), shown
