#!/usr/bin/env python3
"""Runs two copies of the built server on one database, with the largest batches and a crowd.

BUILDINGS, DISTRICTS and PER_SQUARE make it larger, for timing it by hand.
"""
import os
from concurrent.futures import ThreadPoolExecutor

from service import BATCH, batch, call, code, join, register, running, site, timed

BUILDINGS = int(os.environ.get("BUILDINGS", 20_000))
DISTRICTS = int(os.environ.get("DISTRICTS", 80))
PER_SQUARE = int(os.environ.get("PER_SQUARE", 20))


def sites(numbers):
    return [site(code(n), district=code(n * DISTRICTS // BUILDINGS), village=code(n // 100),
                 square=code(n // PER_SQUARE), latitude=-28.123456789012, longitude=-174.123456789012)
            for n in numbers]


def register_all():
    call("POST", "/buildings", batch(sites(range(BATCH + 1))), status=400)
    register(sites(range(BUILDINGS)))


def register_again():
    """The largest batch can be retried, and is refused if even its last building is elsewhere."""
    again = batch(sites(range(BATCH)))
    assert call("POST", "/buildings", again) == {"registered": BATCH}
    again["buildings"][-1]["longitude"] += 1e-12
    refusal = call("POST", "/buildings", again, status=409)
    assert refusal["code"] == "known_code" and code(BATCH - 1) in refusal["error"], refusal


def crowd():
    """Everyone votes twice on the same buildings. One vote decides each, so none may be lost.

    Meanwhile buildings are moved, and the queue is read.
    """
    tokens = [join(f"volunteer{n}", "volunteer") for n in range(21)]

    def work(n):
        for building in range(10):
            final = "destroyed" if (n + building) % 21 < 11 else "minor"
            for copy, answer in enumerate(["obscured", final]):
                call("PUT", f"/buildings/{code(building)}/vote", {"answer": answer}, tokens[n], copy)

    def move():
        """Each move ends a district and starts another, and locks the buildings being voted on."""
        for turn in range(20):
            moved = batch(sites([*range(10), BUILDINGS - 1]), move=True)
            moved["buildings"][-1]["district"] = f"brief{turn}"
            call("POST", "/buildings", moved, copy=turn % 2)
        call("POST", "/buildings", batch(sites([BUILDINGS - 1]), move=True))

    with ThreadPoolExecutor(len(tokens) + 1) as pool:
        writers = [pool.submit(move)] + [pool.submit(work, n) for n in range(len(tokens))]
        while not all(writer.done() for writer in writers):
            assert len(call("GET", "/queue")["items"]) == 50
        for writer in writers:
            writer.result()
    for building in range(10):
        shown = call("GET", f"/buildings/{code(building)}")
        assert shown["building"]["verdict"] == "destroyed", shown
        assert shown["votes"] == dict(obscured=0, undamaged=0, minor=10, major=0, destroyed=11), shown


def reports():
    def get(path):
        return timed(path.replace("0" * 63, ""), lambda: call("GET", path))

    districts = get("/districts")["items"]
    assert len(districts) == DISTRICTS
    assert sum(district["destroyed"]["low"] for district in districts) == 10
    assert sum(district["destroyed"]["high"] for district in districts) == BUILDINGS
    assert len(get(f"/districts/{code(0)}")["overlaps"]) == DISTRICTS - 1
    assert get(f"/districts/{code(0)}/villages")["items"][0]["destroyed"]["low"] == 10
    assert len(get("/squares")["items"]) == 500
    assert len(get("/buildings?verdict=destroyed")["items"]) == 10
    impacts = [entry["impact"] for entry in get("/queue?limit=500")["items"]]
    assert len(impacts) == 500 and impacts == sorted(impacts, reverse=True) and impacts[-1] > 0

    # The square that's read last is found, once it has doubled and so matters most.
    last = code((BUILDINGS - 1) // PER_SQUARE)
    doubled = batch(sites(range(BUILDINGS - 2 * PER_SQUARE, BUILDINGS)), move=True)
    for building in doubled["buildings"]:
        building["square"] = last
    call("POST", "/buildings", doubled)
    [first] = call("GET", "/queue?limit=1")["items"]
    assert (first["square"], first["uncertain"]) == (last, 2 * PER_SQUARE), first


with running(copies=2):
    timed(f"registering {BUILDINGS} buildings", register_all)
    timed("sending a batch twice more", register_again)
    timed("the crowd", crowd)
    reports()
