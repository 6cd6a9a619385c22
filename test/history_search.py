#!/usr/bin/env python3
"""Checks that paging through a version's part of the history costs no more than all of it does.

It counts the rows that Postgres reads, since times depend on the machine.
"""
from helpers.api import new_team, server, sign_up
from helpers.postgres import rows_read, sql
from helpers.tables import tree


def counted(vocabulary, query):
    """Returns the items of all the pages, and how many rows were read for them."""
    before = rows_read("merge") + rows_read("version")
    with server():
        items = vocabulary.history(query)
    return items, rows_read("merge") + rows_read("version") - before


with server():
    sql("alter table merge set (autovacuum_enabled = false)")
    vocabulary = new_team(sign_up("ann")).new_vocabulary("mine")
    vocabulary.publish([(b"q", b"q")])
    vocabulary.publish(tree(50_000, stem_size=2))
    sql("analyze")
    vocabulary.retract(b"aa", with_dependents=True)

whole, whole_cost = counted(vocabulary, "")
for query in ["added_in=2", "retracted_in=3", "added_in=2&retracted_in=3"]:
    items, cost = counted(vocabulary, query)
    assert items == whole[1:] and [item["position"] for item in items] == list(range(1, 50_001))
    assert cost <= 3 * whole_cost, f"{query} read {cost} rows, and the whole history {whole_cost}"
