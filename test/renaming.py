#!/usr/bin/env python3
"""Checks that a rename reads and writes no merges, so that its time doesn't depend on them.

It counts rows, since times depend on the machine. slow/largest_rename.py times one.
"""
from many_versions import new_vocabulary, rows_read, sql
from real_size import as_csv, call, publish, server, tree


def merges_touched():
    read = rows_read("merge")
    return read + int(sql("select n_tup_ins + n_tup_upd + n_tup_del from pg_stat_user_tables where relname = 'merge'"))


table = tree(5_000, stem_size=4)
with server():
    me = call(None, "/accounts", {"name": "ann", "password": "a long password"})["token"]
    big = new_vocabulary(me, "big")
    publish(me, big, table)

before = merges_touched()
with server():
    assert call(me, big + "/rename", {"name": "large"}) == {"name": "large", "latest_version": 1}
assert merges_touched() == before > 0

with server():
    for vocabulary in [big, big.removesuffix("big") + "large"]:
        assert call(me, vocabulary + "/versions/1/merges.csv") == as_csv(table)
