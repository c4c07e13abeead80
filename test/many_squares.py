#!/usr/bin/env python3
"""Reads the queue when there are more squares than one request could hold.

SQUARES makes it larger, for timing it by hand.
"""
import os

from service import call, code, register, running, site, timed

SQUARES = int(os.environ.get("SQUARES", 110_000))
DISTRICTS = [code(n) for n in range(3)]

# Every square has a building in each district. These have a second in each, and so matter most.
DOUBLED = [700, SQUARES // 2, SQUARES - 1]


def sites():
    return [site(f"b{n}-{at}", district=district, square=code(square))
            for n, square in enumerate([*range(SQUARES), *DOUBLED]) for at, district in enumerate(DISTRICTS)]


def entry(square):
    each = 2 if square in DOUBLED else 1
    needed = SQUARES + len(DOUBLED) + 1
    share = -(-2 * each * 1_000_000 // needed)
    return {"square": code(square), "impact": 3 * share / 1_000_000, "uncertain": 3 * each, "districts": DISTRICTS}


with running(copies=1):
    timed("registering", lambda: register(sites(), at_once=2))
    queue = timed("the queue", lambda: call("GET", "/queue?limit=500"))["items"]
    assert queue == [entry(square) for square in [*DOUBLED, *range(497)]], queue[:5]
