#!/usr/bin/env python3
"""Retracts 600,000 merges from a vocabulary, and checks that it's none the worse. It takes minutes.

It needs the same settings as largest.py.
"""
import pathlib
import sys
import time

sys.path.insert(0, str(pathlib.Path(__file__).parent.parent / "test"))
from real_size import as_csv, as_json, call, publish, server, tree


def retract(token):
    body = {"token": token.hex(), "with_dependents": True}
    return call(me, vocabulary + "/retractions", body, 201)["number"]


def propose(merges, status):
    return call(me, vocabulary + "/proposals", {"merges": as_json(merges)}, status)


def download(number):
    return call(me, f"{vocabulary}/versions/{number}/merges.csv")


def quickly(step):
    started = time.monotonic()
    result = step()
    assert time.monotonic() - started < 2
    return result


with server():
    me = call(None, "/accounts", {"name": "ann", "password": "a long password"})["token"]
    team = "/teams/" + call(me, "/teams", {"name": "lab"}, 201)["id"]
    call(me, team + "/vocabularies", {"name": "english"}, 201)
    vocabulary = team + "/vocabularies/english"

    full, small = tree(300_000, stem_size=10), tree(1_000, stem_size=2)
    bb, cc = (b"b", b"b"), (b"c", b"c")
    tables = {}
    for _ in range(2):
        tables[publish(me, vocabulary, full)] = full
        tables[retract(b"aa")] = []

    tables[publish(me, vocabulary, small)] = small
    approval = f"{vocabulary}/proposals/{quickly(lambda: propose([bb], 201))['number']}/approve"
    tables[quickly(lambda: call(me, approval, {}, 201))["number"]] = small + [bb]
    latest = quickly(lambda: retract(b"bb"))
    tables[latest] = small
    assert quickly(lambda: download(latest)) == as_csv(small)

    # It can still be filled, and then retracting one merge makes room for just one.
    tables[retract(b"aa")] = []
    tables[publish(me, vocabulary, full)] = full
    assert propose([bb], 409)["error"] == "over_quota"
    tables[retract(b"".join(full[-1]))] = full[:-1]
    assert propose([bb, cc], 409)["error"] == "over_quota"
    tables[publish(me, vocabulary, [bb])] = full[:-1] + [bb]

    assert list(tables) == list(range(1, call(me, vocabulary)["latest_version"] + 1))
    for number, table in tables.items():
        assert download(number) == as_csv(table)
