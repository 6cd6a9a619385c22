#!/usr/bin/env python3
"""Times a pruning of 1,000 merges, and makes the largest ones. It takes minutes.

It needs the same settings as largest.py.
"""
import pathlib
import sys

sys.path.insert(0, str(pathlib.Path(__file__).parent.parent / "test"))
from real_size import as_json, call, prune, prune_a_thousand, publish, server, tree


def new_vocabulary(name):
    print(name)
    call(me, team + "/vocabularies", {"name": name}, 201)
    return f"{team}/vocabularies/{name}"


with server():
    me = call(None, "/accounts", {"name": "pruner", "password": "a long password"})["token"]
    team = "/teams/" + call(me, "/teams", {"name": "lab"}, 201)["id"]
    _, seconds = prune_a_thousand(me, new_vocabulary("usual"))
    assert seconds < 3

    # A full vocabulary can swap one merge for one, and then lose them all by name.
    vocabulary, table = new_vocabulary("full"), tree(300_000, stem_size=10)
    publish(me, vocabulary, table)
    bb, cc = (b"b", b"b"), (b"c", b"c")
    too_many = {"retract": [b"".join(table[-1]).hex()], "merges": as_json([bb, cc])}
    assert call(me, vocabulary + "/proposals", too_many, 409)["error"] == "over_quota"
    table, _ = prune(me, vocabulary, table, table[-1:], [bb])
    assert len(table) == 300_000
    assert prune(me, vocabulary, table, table, [])[0] == []

    # This retracts the most merges and bytes, and adds as many merges as its body can hold.
    vocabulary, table = new_vocabulary("replaced"), tree(300_000, stem_size=25)
    publish(me, vocabulary, table, batch_size=150_000)
    refused = call(me, vocabulary + "/proposals", {"retract": [b"aa".hex()]}, 409)
    assert len(refused["dependents"]) == 299_999
    prune(me, vocabulary, table, table, tree(300_000, stem_size=13), named=table[:1])

    # This is the longest list that a body can hold.
    refused = call(me, vocabulary + "/proposals", {"retract": ["61"] * 3_355_000}, 409)
    assert (refused["error"], refused["field"]) == ("no_such_merge", "retract[0]")
