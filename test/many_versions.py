#!/usr/bin/env python3
"""Checks that saving a merge, or listing it in the history, doesn't read every earlier version.

It counts the rows that Postgres reads, since times depend on the machine.
"""
import os
import subprocess
import time

from real_size import call, publish, server, tree

VERSIONS = 300
MERGES = 1_000


def sql(statement):
    command = ["psql", os.environ["DATABASE_URL"], "-XAtc", statement]
    return subprocess.run(command, check=True, capture_output=True, text=True).stdout.strip()


def rows_read(table):
    """Call this with no server running, since a connection may only report its counts as it ends."""
    while sql("select count(*) from pg_stat_activity where datname = current_database() and usename = user") != "1":
        time.sleep(0.1)
    return int(sql(f"select seq_tup_read + idx_tup_fetch from pg_stat_user_tables where relname = '{table}'"))


def new_vocabulary(me, name):
    team = "/teams/" + call(me, "/teams", {"name": "lab"}, 201)["id"]
    call(me, team + "/vocabularies", {"name": name}, 201)
    return f"{team}/vocabularies/{name}"


if __name__ == "__main__":
    with server():
        me = call(None, "/accounts", {"name": "ann", "password": "a long password"})["token"]

        # Among this many teams and names, Postgres expects any one vocabulary to have one version.
        for number in range(50):
            publish(me, new_vocabulary(me, f"other{number}"), [(b"t", b"h")])

        vocabulary = new_vocabulary(me, "english")
        for number in range(VERSIONS):
            publish(me, vocabulary, [(bytes([128 + number // 256]), bytes([number % 256]))])

    sql("analyze")
    before = rows_read("version")

    with server():
        added_in = publish(me, vocabulary, tree(MERGES, stem_size=2))
        call(me, vocabulary + "/retractions", {"token": b"aa".hex(), "with_dependents": True}, 201)

        # Postgres may change its plan for a statement after the fifth use.
        for _ in range(10):
            assert len(call(me, f"{vocabulary}/history?added_in={added_in}")["items"]) == MERGES

    # Each of those 12 requests needs at most the two versions that each merge names, and a few
    # passes over the list of versions.
    read = rows_read("version") - before
    assert 0 < read <= 12 * (2 * MERGES + 5 * VERSIONS), f"read {read} rows of the table of versions"
