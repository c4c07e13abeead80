#!/usr/bin/env python3
"""Records the largest pictures on two copies of the built server, while a crowd votes.

PER_SQUARE makes it larger, for timing it by hand.
"""
import os
import time
from concurrent.futures import ThreadPoolExecutor

from service import batch, call, code, join, register, running, site, sql, timed

SQUARES = [code(n) for n in range(1000)]
PER_SQUARE = int(os.environ.get("PER_SQUARE", 20))
BUILDINGS = len(SQUARES) * PER_SQUARE
ANSWERS = ["undamaged", "major", "obscured", "destroyed"]
CROWD = 12
REFUSALS = ["stale_picture", "picture_under_way"]


def sites(numbers):
    return [site(code(n), square=SQUARES[n % len(SQUARES)]) for n in numbers]


def survey():
    """Each answer goes to a quarter of the buildings, by two votes to one."""
    register(sites(range(BUILDINGS)))
    for name in ["ann", "bob", "cy"]:
        join(name, "volunteer")
    sql(f"""
        update building set verdict = (array{ANSWERS})[code::int % 4 + 1];
        insert into vote select code, name, case name when 'cy' then 'minor' else verdict end
        from building, account""")


def post(path, body, copy=0):
    """Sends it again for as long as too many others are waiting for a picture."""
    while "code" in (reply := call("POST", path, body, copy=copy, status=(200, 503), patience=600)):
        assert reply["code"] == "picture_under_way", reply
        time.sleep(0.1)
    return reply


def record(picture, reason, copy=0):
    return post("/pictures", {"code": picture, "reason": reason, "squares": SQUARES}, copy)["reopened"]


def verdicts():
    counts = call("GET", "/districts/d")["district"]["verdicts"]
    return {verdict: count for verdict, count in counts.items() if count}


def one_at_a_time():
    quarter = BUILDINGS // 4
    assert len(timed("the retakes", lambda: call("GET", "/retakes?limit=500"))["items"]) == 250
    assert timed("a clearer picture", lambda: record("p1", "clearer")) == quarter
    assert verdicts() == dict(unseen=quarter, undamaged=quarter, major=quarter, destroyed=quarter)
    assert call("GET", "/retakes")["items"] == []
    assert timed("an aftershock", lambda: record("p2", "aftershock")) == 3 * quarter
    assert verdicts() == dict(unseen=3 * quarter, destroyed=quarter)


def all_at_once():
    """Both copies are sent one picture, while votes from the last one and new buildings arrive."""
    tokens = [join(f"volunteer{n}", "volunteer") for n in range(CROWD)]
    buildings = [code(n) for n in range(0, 200, 4)]

    def vote(n):
        """Returns the buildings whose votes were saved."""
        replies = [call("PUT", f"/buildings/{building}/vote", {"answer": "undamaged", "picture": "p2"},
                        tokens[n], n % 2, status=(200, 409, 503)) for building in buildings]
        assert all("verdict" in reply or reply["code"] in REFUSALS for reply in replies), replies
        return [building for building, reply in zip(buildings, replies) if "verdict" in reply]

    with ThreadPoolExecutor(CROWD + 3) as pool:
        votes = [pool.submit(vote, n) for n in range(CROWD)]
        added = pool.submit(post, "/buildings", batch(sites(range(BUILDINGS, BUILDINGS + 100))))
        first, second = pool.map(lambda copy: record("p3", "aftershock", copy), range(2))
    added.result()

    new = call("GET", f"/buildings/{code(BUILDINGS)}")
    assert new["building"]["picture"] == "p3", new
    assert first == second == 3 * BUILDINGS // 4 + 100 * len(new["earlier"]), (first, second, new)
    assert verdicts() == dict(unseen=3 * BUILDINGS // 4 + 100, destroyed=BUILDINGS // 4)
    for building in buildings:
        shown = call("GET", f"/buildings/{building}")
        assert [entry["picture"] for entry in shown["earlier"]] == ["p2", "p1", "first"], shown
        assert shown["earlier"][0]["votes"]["undamaged"] == sum(building in saved.result() for saved in votes), shown
        assert not any(shown["votes"].values()), shown


with running(copies=2):
    timed(f"grading {BUILDINGS} buildings", survey)
    one_at_a_time()
    timed("a picture in a crowd", all_at_once)
