#!/usr/bin/env python3
"""Times the renaming of a full vocabulary.

It needs the settings that test/helpers/__init__.py lists. If OLD_PROGRAM names an older build, that one fills it.
"""
import os
import pathlib
import sys
import time

sys.path.insert(0, str(pathlib.Path(__file__).parent.parent / "test"))
from helpers.api import new_team, server, sign_up
from helpers.tables import as_csv, tree

table = tree(300_000, stem_size=10)
with server(os.environ.get("OLD_PROGRAM")):
    team = new_team(sign_up("renamer"))
    big = team.new_vocabulary("big")
    big.publish(table)
    pinned = big.download(1)
    assert pinned == as_csv(table)

with server():
    started = time.monotonic()
    assert big.rename("large") == {"name": "large", "latest_version": 1}
    assert time.monotonic() - started < 1

    for name in ["large", "big"]:
        assert team.vocabulary(name).download(1) == pinned
