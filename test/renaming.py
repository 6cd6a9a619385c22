#!/usr/bin/env python3
"""Checks that a rename reads and writes no merges, so that its time doesn't depend on them.

It counts rows, since times depend on the machine. slow/largest_rename.py times one.
"""
from helpers.api import new_team, server, sign_up
from helpers.postgres import rows_read, sql
from helpers.tables import as_csv, tree


def merges_touched():
    read = rows_read("merge")
    return read + int(sql("select n_tup_ins + n_tup_upd + n_tup_del from pg_stat_user_tables where relname = 'merge'"))


table = tree(5_000, stem_size=4)
with server():
    team = new_team(sign_up("ann"))
    big = team.new_vocabulary("big")
    big.publish(table)

before = merges_touched()
with server():
    assert big.rename("large") == {"name": "large", "latest_version": 1}
assert merges_touched() == before > 0

with server():
    for vocabulary in [big, team.vocabulary("large")]:
        assert vocabulary.download(1) == as_csv(table)
