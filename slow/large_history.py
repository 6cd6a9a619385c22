#!/usr/bin/env python3
"""Times searches of a large version's history, in an empty database and among 4,800,000 merges.

It needs the same settings as largest.py, and takes about seven minutes.
"""
import pathlib
import sys
import time
from concurrent.futures import ThreadPoolExecutor

sys.path.insert(0, str(pathlib.Path(__file__).parent.parent / "test"))
from history_search import listed, retract_tree
from many_versions import new_vocabulary
from real_size import call, publish, server, tree

# Postgres has usually gathered its statistics by then.
PAUSE = 75


def sign_up(name):
    return call(None, "/accounts", {"name": name, "password": "a long password"})["token"]


def fill_another_team(number):
    other = sign_up(f"other{number}")
    publish(other, new_vocabulary(other, "english"), tree(300_000, stem_size=2))


def timed(vocabulary, query):
    started = time.monotonic()
    items = listed(me, vocabulary, query)
    seconds = time.monotonic() - started
    print(f"Listing {len(items)} items for ?{query} took {seconds:.2f} s.")
    return [item["position"] for item in items], seconds


def check_searches(vocabulary, count):
    positions, whole = timed(vocabulary, "")
    assert positions == list(range(count + 1))
    for query in ["added_in=2", "retracted_in=3", "added_in=2&retracted_in=3"]:
        found, seconds = timed(vocabulary, query)
        assert found == positions[1:] and seconds <= 3 * whole
    for query, expected in [("added_in=1", [0]), ("retracted_in=2", [])]:
        found, seconds = timed(vocabulary, query)
        assert found == expected and seconds < 0.2


def go_through(count):
    vocabulary = new_vocabulary(me, "mine")
    publish(me, vocabulary, [(b"q", b"q")])
    publish(me, vocabulary, tree(count, stem_size=2))
    time.sleep(PAUSE)
    retract_tree(me, vocabulary)
    check_searches(vocabulary, count)
    time.sleep(PAUSE)
    check_searches(vocabulary, count)


with server(), ThreadPoolExecutor(4) as pool:
    me = sign_up("ann")
    go_through(50_000)
    list(pool.map(fill_another_team, range(16)))
    go_through(299_000)
