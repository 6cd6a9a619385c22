#!/usr/bin/env python3
"""Retracts 600,000 merges from a vocabulary, and checks that it's none the worse. It takes minutes.

It needs the settings that test/helpers/__init__.py lists.
"""
import pathlib
import sys
import time

sys.path.insert(0, str(pathlib.Path(__file__).parent.parent / "test"))
from helpers.api import new_team, server, sign_up
from helpers.tables import as_csv, tree


def quickly(step):
    started = time.monotonic()
    result = step()
    assert time.monotonic() - started < 2
    return result


with server():
    vocabulary = new_team(sign_up("ann")).new_vocabulary("english")

    full, small = tree(300_000, stem_size=10), tree(1_000, stem_size=2)
    bb, cc = (b"b", b"b"), (b"c", b"c")
    tables = {}
    for _ in range(2):
        tables[vocabulary.publish(full)] = full
        tables[vocabulary.retract(b"aa", with_dependents=True)["number"]] = []

    tables[vocabulary.publish(small)] = small
    proposal = quickly(lambda: vocabulary.propose([bb]))
    tables[quickly(lambda: vocabulary.approve(proposal))["number"]] = small + [bb]
    latest = quickly(lambda: vocabulary.retract(b"bb", with_dependents=True)["number"])
    tables[latest] = small
    assert quickly(lambda: vocabulary.download(latest)) == as_csv(small)

    # It can still be filled, and then retracting one merge makes room for just one.
    tables[vocabulary.retract(b"aa", with_dependents=True)["number"]] = []
    tables[vocabulary.publish(full)] = full
    assert vocabulary.propose([bb], status=409)["error"] == "over_quota"
    tables[vocabulary.retract(b"".join(full[-1]), with_dependents=True)["number"]] = full[:-1]
    assert vocabulary.propose([bb, cc], status=409)["error"] == "over_quota"
    tables[vocabulary.publish([bb])] = full[:-1] + [bb]

    assert list(tables) == list(range(1, vocabulary.get()["latest_version"] + 1))
    for number, table in tables.items():
        assert vocabulary.download(number) == as_csv(table)
