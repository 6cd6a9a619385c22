#!/usr/bin/env python3
"""Checks that using a vocabulary doesn't read the merges that it retracted long ago.

It counts the rows that Postgres reads, since times depend on the machine. slow/long_past.py times
the same requests after a far longer past.
"""
from many_versions import new_vocabulary, rows_read, sql
from real_size import as_csv, as_json, call, prune, publish, server, tree

PAST = 20_000
table = tree(20, stem_size=2)


def use(vocabulary):
    """Sends each kind of request that loads merges, and returns how many rows they read."""
    before = rows_read("merge")
    with server():
        # Postgres may change its plan for a statement after the fifth use.
        for _ in range(10):
            added_in = publish(me, vocabulary, table)
            call(me, vocabulary + "/proposals", {"merges": as_json(table)}, 409)
            call(me, vocabulary + "/retractions", {"token": b"aa".hex()}, 409)
            call(me, vocabulary + "/retractions", {"token": b"aa".hex(), "with_dependents": True}, 201)
            assert call(me, f"{vocabulary}/versions/{added_in}/merges.csv") == as_csv(table)
            assert call(me, f"{vocabulary}/versions/{added_in + 1}/merges.csv") == as_csv([])

        publish(me, vocabulary, table)
        for _ in range(10):
            prune(me, vocabulary, table, table, table)
        prune(me, vocabulary, table, table, [])
    return rows_read("merge") - before


def expect_past_unread(vocabulary, when):
    read = use(vocabulary)
    assert 0 < read < PAST, f"read {read} rows of the table of merges, {when}"


def with_a_past(name):
    with server():
        vocabulary = new_vocabulary(me, name)
        for _ in range(4):
            publish(me, vocabulary, tree(PAST // 4, stem_size=2))
            call(me, vocabulary + "/retractions", {"token": b"aa".hex(), "with_dependents": True}, 201)
    return vocabulary


with server():
    sql("alter table merge set (autovacuum_enabled = false)")

    # Statistics list up to 100 teams and names. With more than that, Postgres expects a vocabulary
    # that isn't listed to have one row. With fewer it expects none, and may take any index.
    for name in ["ann", "bo"]:
        me = call(None, "/accounts", {"name": name, "password": "a long password"})["token"]
        for number in range(60):
            publish(me, new_vocabulary(me, f"{name}{number}"), table)

# Its plans also depend on what it knows of the table.
english = with_a_past("english")
expect_past_unread(english, "with no statistics")
sql("analyze")
expect_past_unread(english, "with fresh statistics")
expect_past_unread(with_a_past("french"), "with statistics from before the vocabulary was made")
