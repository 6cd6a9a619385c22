#!/usr/bin/env python3
"""Fills vocabularies to their quotas, which takes minutes.

PROGRAM names the built server, DATABASE_URL an empty database, and PORT and URL where it listens.
"""
import pathlib
import sys

sys.path.insert(0, str(pathlib.Path(__file__).parent.parent / "test"))
from real_size import call, go_through, publish, server, tree

with server():
    for name, merges, batch_size in [
        ("most_in_one_proposal", tree(300_000, stem_size=10), 300_000),
        ("most_merges_and_bytes", tree(300_000, stem_size=25), 150_000),
        ("longest_tokens", tree(8_702, stem_size=1_022), 5_000),
    ]:
        print(name)
        me, vocabulary = go_through(name, merges, batch_size)

        # All of them have been retracted, so they fit again, and then it's full.
        publish(me, vocabulary, merges, batch_size)
        more = [{"left": "62", "right": f"{byte:02x}"} for byte in range(256)]
        more += [{"left": "6262", "right": f"{byte:02x}"} for byte in range(256)]
        assert call(me, vocabulary + "/proposals", {"merges": more}, 409)["error"] == "over_quota"
