#!/usr/bin/env python3
"""Fills vocabularies to their quotas, which takes minutes.

It needs the settings that test/helpers/__init__.py lists.
"""
import pathlib
import sys

sys.path.insert(0, str(pathlib.Path(__file__).parent.parent / "test"))
from helpers.api import server
from helpers.tables import tree
from helpers.workloads import publish_and_retract

with server():
    for name, merges, batch_size in [
        ("most_in_one_proposal", tree(300_000, stem_size=10), 300_000),
        ("most_merges_and_bytes", tree(300_000, stem_size=25), 150_000),
        ("longest_tokens", tree(8_702, stem_size=1_022), 5_000),
    ]:
        print(name)
        vocabulary = publish_and_retract(name, merges, batch_size)

        # All of them have been retracted, so they fit again, and then it's full.
        vocabulary.publish(merges, batch_size)
        more = [(left, bytes([byte])) for left in [b"b", b"bb"] for byte in range(256)]
        assert vocabulary.propose(more, status=409)["error"] == "over_quota"
