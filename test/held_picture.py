#!/usr/bin/env python3
"""Checks that a picture holds up nobody who's working outside its squares, on either copy, however
many other requests are waiting for it.

The picture is held at the very end of its commit, when it has every lock that it will ever take. So
a request that waits for it is never answered, whatever the machine.
"""
import contextlib
import time
from concurrent.futures import ThreadPoolExecutor

from service import Transaction, batch, call, join, running, site, sql, wait_until

INSIDE, OUTSIDE = 10_000, 1000
SQUARES = [f"s{n}" for n in range(1000)]
PATIENCE = 20
FLOOD = 40  # well over a copy's connections
SEATS = 3  # how many may wait, as README.md says

# The first trigger only queues the second, which then runs after all of the commit's other checks.
HOLD = """
    create table held ();
    create function queue() returns trigger language plpgsql
      as 'begin insert into held default values; return null; end';
    create function hold() returns trigger language plpgsql
      as 'begin perform pg_advisory_xact_lock(1, 1); return null; end';
    create constraint trigger queue after insert on picture initially deferred
      for each row execute function queue();
    create constraint trigger hold after insert on held initially deferred
      for each row execute function hold()"""
IS_HELD = """
    select count(*) from pg_locks join pg_database on database = oid
    where datname = current_database() and locktype = 'advisory' and objsubid = 2 and not granted"""


def survey():
    """The buildings outside share a district and a village with those inside."""
    join("bob", "volunteer")
    sql(f"""
        insert into building (code, district, village, square, latitude, longitude)
        select 'in' || n, 'd', 'v', 's' || n % 1000, 0, 0 from generate_series(0, {INSIDE - 1}) n union all
        select 'out' || n, 'd', 'v', 't' || n, 0, 0 from generate_series(0, {OUTSIDE - 1}) n;
        insert into vote select code, 'bob', 'minor' from building;
        analyze building, vote""")
    sql(HOLD)


@contextlib.contextmanager
def picture_under_way(code, squares, after_sending=lambda: None):
    body = {"code": code, "reason": "aftershock", "squares": squares}
    with ThreadPoolExecutor(1) as pool:
        with Transaction("select pg_advisory_xact_lock(1, 1)"):
            picture = pool.submit(call, "POST", "/pictures", body, cora, patience=600)
            after_sending()
            wait_until(lambda: picture.done() or sql(IS_HELD) == "1", "the picture didn't reach its commit")
            yield
            assert not picture.done(), picture.result()
        picture.result()
    assert sql(f"select count(distinct square) from building where picture = '{code}'") == str(len(squares))


def work_on(building, copy):
    """Makes each kind of change to a building's evidence, and leaves it as it was."""
    for method, what, body, token, verdict in [
        ("PUT", "vote", {"answer": "minor"}, ann, "minor"),
        ("PUT", "ruling", {"answer": "major"}, val, "major"),
        ("DELETE", "ruling", None, val, "minor"),
        ("DELETE", "vote", None, ann, "unseen"),
    ]:
        path = f"/buildings/{building}/{what}"
        try:
            assert call(method, path, body, token, copy, patience=PATIENCE) == {"verdict": verdict}, path
        except TimeoutError:
            raise AssertionError(f"{method} {path} waited for the picture") from None


def flood(picture, request, saved=None):
    """Sends requests that may have to wait for the picture, all to one copy, and then works there.

    `request` gives the nth one's method, path, body and token. `saved` counts what they've saved.
    """
    with ThreadPoolExecutor(FLOOD) as pool:
        with picture_under_way(picture, ["s0"]):
            sent = [pool.submit(call, *request(0), status=(200, 201, 409))]
            time.sleep(0.2)  # so that the first is waiting before the rest arrive
            sent += [pool.submit(call, *request(n), status=(200, 201, 409, 503)) for n in range(1, FLOOD)]
            time.sleep(0.8)
            work_on("out0", copy=0)
            for path in ["/buildings/out0", "/buildings/in0", "/squares/s0"]:
                call("GET", path, patience=PATIENCE)
        codes = [reply.result().get("code") for reply in sent]
    assert set(codes) <= {None, "stale_picture", "picture_under_way"}, (picture, codes)
    if saved:
        assert int(sql(f"select count(*) from {saved}")) == codes.count(None), (picture, codes)


def move_a_building_under_its_voters():
    """Their votes begin while it's outside the picture, and are stalled until that has been sent."""
    with ThreadPoolExecutor(FLOOD) as pool, contextlib.ExitStack() as stall:
        locked = stall.enter_context(Transaction("select name from account where name like 'volunteer%' for update"))
        assert len(locked.printed) == len(volunteers)
        sent = [pool.submit(call, "PUT", "/buildings/out999/vote", {"answer": "minor"}, token, status=(409, 503))
                for token in volunteers[:10]]
        time.sleep(0.5)
        call("POST", "/buildings", batch([site("out999", square="s2")], move=True))

        def let_them_go():
            time.sleep(0.5)
            stall.close()

        with picture_under_way("moved", ["s2"], after_sending=let_them_go):
            wait_until(lambda: sum(not reply.done() for reply in sent) <= SEATS, "too many are waiting")
            work_on("out0", copy=0)
    assert {reply.result().get("code") for reply in sent} <= {"stale_picture", "picture_under_way"}


def flood_with_each_write():
    validators = [join(f"validator{n}", "validator") for n in range(FLOOD)]
    coordinators = [join(f"coordinator{n}", "coordinator") for n in range(FLOOD)]

    def answer(picture):
        return {"answer": "minor", "picture": picture}

    def clearer(code):
        return {"code": code, "reason": "clearer", "squares": ["s1"]}

    flood("votes", lambda n: ("PUT", "/buildings/in0/vote", answer("votes"), volunteers[n]),
          saved="vote where building = 'in0'")
    flood("withdrawals", lambda n: ("DELETE", "/buildings/in0/vote", None, volunteers[n]))
    flood("rulings", lambda n: ("PUT", "/buildings/in0/ruling", answer("rulings"), validators[n]))
    flood("lifts", lambda n: ("DELETE", "/buildings/in0/ruling?picture=lifts", None, validators[n]))
    flood("batches", lambda n: ("POST", "/buildings", batch([site(f"new{n}", square="new")], move=True)),
          saved="building where square = 'new'")
    flood("pictures", lambda n: ("POST", "/pictures", clearer(f"other{n}"), coordinators[n]),
          saved="picture where code like 'other%'")

    # These could wait behind an account: that of a volunteer who's waiting, or the picture's sender's.
    def after_a_vote(request):
        return lambda n: request(n) if n else ("PUT", "/buildings/in0/vote", answer("first"), volunteers[0])

    flood("one-voter", after_a_vote(lambda n: ("PUT", f"/buildings/out{n}/vote", answer("first"), volunteers[0])))
    flood("voters-role", after_a_vote(lambda n: ("PUT", "/accounts/volunteer0", {"role": "volunteer"})))
    flood("senders-pictures", lambda n: ("POST", "/pictures", clearer("again"), cora))
    flood("senders-withdrawals", lambda n: ("DELETE", f"/buildings/out{n + 1}/vote", None, cora))
    flood("senders-role", lambda n: ("PUT", "/accounts/cora", {"role": "coordinator"}))
    flood("senders-token", lambda n: ("POST", "/accounts/cora/token", None))


with running(copies=2):
    ann, val, cora = join("ann", "volunteer"), join("val", "validator"), join("cora", "coordinator")
    volunteers = [join(f"volunteer{n}", "volunteer") for n in range(FLOOD)]
    survey()
    with picture_under_way("p1", SQUARES):
        for n in range(OUTSIDE):
            work_on(f"out{n}", n % 2)
    move_a_building_under_its_voters()
    flood_with_each_write()
