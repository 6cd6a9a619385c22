#!/usr/bin/env python3
"""Times searches of a large version's history, in an empty database and among 4,800,000 merges.

It needs the settings that test/helpers/__init__.py lists, and takes about seven minutes.
"""
import pathlib
import sys
import time
from concurrent.futures import ThreadPoolExecutor

sys.path.insert(0, str(pathlib.Path(__file__).parent.parent / "test"))
from helpers.api import new_team, server, sign_up
from helpers.tables import tree

# Postgres has usually gathered its statistics by then.
PAUSE = 75


def fill_another_team(number):
    other = sign_up(f"other{number}")
    new_team(other).new_vocabulary("english").publish(tree(300_000, stem_size=2))


def timed(vocabulary, query):
    started = time.monotonic()
    items = vocabulary.history(query)
    seconds = time.monotonic() - started
    print(f"Listing {len(items)} items for ?{query} took {seconds:.2f} s.")
    return [item["position"] for item in items], seconds


def check_searches(vocabulary, count):
    positions, whole = timed(vocabulary, "")
    assert positions == list(range(count + 1))
    for query in ["added_in=2", "retracted_in=3", "added_in=2&retracted_in=3"]:
        found, seconds = timed(vocabulary, query)
        assert found == positions[1:] and seconds <= 3 * whole
    for query, expected in [("added_in=1", [0]), ("retracted_in=2", [])]:
        found, seconds = timed(vocabulary, query)
        assert found == expected and seconds < 0.2


def go_through(owner, count):
    vocabulary = new_team(owner).new_vocabulary("mine")
    vocabulary.publish([(b"q", b"q")])
    vocabulary.publish(tree(count, stem_size=2))
    time.sleep(PAUSE)
    vocabulary.retract(b"aa", with_dependents=True)
    check_searches(vocabulary, count)
    time.sleep(PAUSE)
    check_searches(vocabulary, count)


with server(), ThreadPoolExecutor(4) as pool:
    owner = sign_up("ann")
    go_through(owner, 50_000)
    list(pool.map(fill_another_team, range(16)))
    go_through(owner, 299_000)
