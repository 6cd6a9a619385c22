#!/usr/bin/env python3
"""Times the renaming of a full vocabulary.

It needs the same settings as largest.py. If OLD_PROGRAM names an older build, that one fills it.
"""
import os
import pathlib
import sys
import time

sys.path.insert(0, str(pathlib.Path(__file__).parent.parent / "test"))
from real_size import as_csv, call, publish, server, tree

table = tree(300_000, stem_size=10)
with server(os.environ.get("OLD_PROGRAM")):
    me = call(None, "/accounts", {"name": "renamer", "password": "a long password"})["token"]
    vocabularies = "/teams/" + call(me, "/teams", {"name": "lab"}, 201)["id"] + "/vocabularies"
    call(me, vocabularies, {"name": "big"}, 201)
    publish(me, vocabularies + "/big", table)
    pinned = call(me, vocabularies + "/big/versions/1/merges.csv")
    assert pinned == as_csv(table)

with server():
    started = time.monotonic()
    assert call(me, vocabularies + "/big/rename", {"name": "large"}) == {"name": "large", "latest_version": 1}
    assert time.monotonic() - started < 1

    for name in ["large", "big"]:
        assert call(me, f"{vocabularies}/{name}/versions/1/merges.csv") == pinned
