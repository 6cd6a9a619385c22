#!/usr/bin/env python3
"""Checks that saving a merge, or listing it in the history, doesn't read every earlier version.

It counts the rows that Postgres reads, since times depend on the machine.
"""
import os
import subprocess
import time

from real_size import call, server, tree

VERSIONS = 300
MERGES = 1_000


def sql(statement):
    command = ["psql", os.environ["DATABASE_URL"], "-XAtc", statement]
    return subprocess.run(command, check=True, capture_output=True, text=True).stdout.strip()


def version_rows_read():
    """Call this with no server running, since a connection may only report its counts as it ends."""
    while sql("select count(*) from pg_stat_activity where datname = current_database() and usename = user") != "1":
        time.sleep(0.1)
    return int(sql("select seq_tup_read + idx_tup_fetch from pg_stat_user_tables where relname = 'version'"))


def new_vocabulary(name):
    team = "/teams/" + call(me, "/teams", {"name": "lab"}, 201)["id"]
    call(me, team + "/vocabularies", {"name": name}, 201)
    return f"{team}/vocabularies/{name}"


def publish(vocabulary, merges):
    body = {"merges": [{"left": left.hex(), "right": right.hex()} for left, right in merges]}
    number = call(me, vocabulary + "/proposals", body, 201)["number"]
    return call(me, f"{vocabulary}/proposals/{number}/approve", {}, 201)["number"]


with server():
    me = call(None, "/accounts", {"name": "ann", "password": "a long password"})["token"]

    # Among this many teams and names, Postgres expects any one vocabulary to have one version.
    for number in range(50):
        publish(new_vocabulary(f"other{number}"), [(b"t", b"h")])

    vocabulary = new_vocabulary("english")
    for number in range(VERSIONS):
        publish(vocabulary, [(bytes([128 + number // 256]), bytes([number % 256]))])

sql("analyze")
before = version_rows_read()

with server():
    added_in = publish(vocabulary, tree(MERGES, stem_size=2))
    call(me, vocabulary + "/retractions", {"token": b"aa".hex(), "with_dependents": True}, 201)

    # Postgres may change its plan for a statement after the fifth use.
    for _ in range(10):
        assert len(call(me, f"{vocabulary}/history?added_in={added_in}")["items"]) == MERGES

# Each of those 12 requests needs at most the two versions that each merge names, and a few passes
# over the list of versions.
read = version_rows_read() - before
assert 0 < read <= 12 * (2 * MERGES + 5 * VERSIONS), f"read {read} rows of the table of versions"
