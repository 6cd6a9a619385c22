#!/usr/bin/env python3
"""Checks that using a vocabulary doesn't read the merges that it retracted long ago.

It counts the rows that Postgres reads, since times depend on the machine. slow/long_past.py times
the same requests after a far longer past.
"""
from helpers.api import new_team, server, sign_up
from helpers.postgres import rows_read, sql
from helpers.tables import as_csv, tree
from helpers.workloads import prune

PAST = 20_000
table = tree(20, stem_size=2)


def use(vocabulary):
    """Sends each kind of request that loads merges, and returns how many rows they read."""
    before = rows_read("merge")
    with server():
        # Postgres may change its plan for a statement after the fifth use.
        for _ in range(10):
            added_in = vocabulary.publish(table)
            vocabulary.propose(table, status=409)
            vocabulary.retract(b"aa", status=409)
            vocabulary.retract(b"aa", with_dependents=True)
            assert vocabulary.download(added_in) == as_csv(table)
            assert vocabulary.download(added_in + 1) == as_csv([])

        vocabulary.publish(table)
        for _ in range(10):
            prune(vocabulary, table, table, table)
        prune(vocabulary, table, table, [])
    return rows_read("merge") - before


def expect_past_unread(vocabulary, when):
    read = use(vocabulary)
    assert 0 < read < PAST, f"read {read} rows of the table of merges, {when}"


def with_a_past(owner, name):
    with server():
        vocabulary = new_team(owner).new_vocabulary(name)
        for _ in range(4):
            vocabulary.publish(tree(PAST // 4, stem_size=2))
            vocabulary.retract(b"aa", with_dependents=True)
    return vocabulary


with server():
    sql("alter table merge set (autovacuum_enabled = false)")

    # Statistics list up to 100 teams and names. With more than that, Postgres expects a vocabulary
    # that isn't listed to have one row. With fewer it expects none, and may take any index.
    for name in ["ann", "bo"]:
        owner = sign_up(name)
        for number in range(60):
            new_team(owner).new_vocabulary(f"{name}{number}").publish(table)

# Its plans also depend on what it knows of the table.
english = with_a_past(owner, "english")
expect_past_unread(english, "with no statistics")
sql("analyze")
expect_past_unread(english, "with fresh statistics")
expect_past_unread(with_a_past(owner, "french"), "with statistics from before the vocabulary was made")
