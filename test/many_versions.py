#!/usr/bin/env python3
"""Checks that saving a merge, or listing it in the history, doesn't read every earlier version.

It counts the rows that Postgres reads, since times depend on the machine.
"""
from helpers.api import new_team, server, sign_up
from helpers.postgres import rows_read, sql
from helpers.tables import tree

VERSIONS = 300
MERGES = 1_000

with server():
    ann = sign_up("ann")

    # Among this many teams and names, Postgres expects any one vocabulary to have one version.
    for number in range(50):
        new_team(ann).new_vocabulary(f"other{number}").publish([(b"t", b"h")])

    vocabulary = new_team(ann).new_vocabulary("english")
    for number in range(VERSIONS):
        vocabulary.publish([(bytes([128 + number // 256]), bytes([number % 256]))])

sql("analyze")
before = rows_read("version")

with server():
    added_in = vocabulary.publish(tree(MERGES, stem_size=2))
    vocabulary.retract(b"aa", with_dependents=True)

    # Postgres may change its plan for a statement after the fifth use.
    for _ in range(10):
        assert len(vocabulary.get(f"/history?added_in={added_in}")["items"]) == MERGES

# Each of those 12 requests needs at most the two versions that each merge names, and a few
# passes over the list of versions.
read = rows_read("version") - before
assert 0 < read <= 12 * (2 * MERGES + 5 * VERSIONS), f"read {read} rows of the table of versions"
