#!/usr/bin/env python3
"""Times a pruning of 1,000 merges, and makes the largest ones. It takes minutes.

It needs the settings that test/helpers/__init__.py lists.
"""
import pathlib
import sys

sys.path.insert(0, str(pathlib.Path(__file__).parent.parent / "test"))
from helpers.api import new_team, server, sign_up
from helpers.tables import tree
from helpers.workloads import prune, prune_a_thousand

with server():
    team = new_team(sign_up("pruner"))
    _, seconds = prune_a_thousand(team.new_vocabulary("usual"))
    assert seconds < 3

    # A full vocabulary can swap one merge for one, and then lose them all by name.
    vocabulary, table = team.new_vocabulary("full"), tree(300_000, stem_size=10)
    vocabulary.publish(table)
    bb, cc = (b"b", b"b"), (b"c", b"c")
    assert vocabulary.propose([bb, cc], retract=[b"".join(table[-1])], status=409)["error"] == "over_quota"
    table, _ = prune(vocabulary, table, table[-1:], [bb])
    assert len(table) == 300_000
    assert prune(vocabulary, table, table, [])[0] == []

    # This retracts the most merges and bytes, and adds as many merges as its body can hold.
    vocabulary, table = team.new_vocabulary("replaced"), tree(300_000, stem_size=25)
    vocabulary.publish(table, batch_size=150_000)
    refused = vocabulary.propose([], retract=[b"aa"], status=409)
    assert len(refused["dependents"]) == 299_999
    prune(vocabulary, table, table, tree(300_000, stem_size=13), named=table[:1])

    # This is the longest list that a body can hold.
    refused = vocabulary.propose([], retract=[b"a"] * 3_355_000, status=409)
    assert (refused["error"], refused["field"]) == ("no_such_merge", "retract[0]")
