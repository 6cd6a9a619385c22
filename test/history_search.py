#!/usr/bin/env python3
"""Checks that paging through a version's part of the history costs no more than all of it does.

It counts the rows that Postgres reads, since times depend on the machine.
"""
from many_versions import new_vocabulary, rows_read, sql
from real_size import call, publish, server, tree


def listed(me, vocabulary, query):
    """Returns the items of all the pages."""
    page = call(me, f"{vocabulary}/history?{query}")
    items = page["items"]
    while page.get("next"):
        page = call(me, f"{vocabulary}/history?{query}&after={page['next']}")
        items += page["items"]
    return items


def retract_tree(me, vocabulary):
    call(me, vocabulary + "/retractions", {"token": b"aa".hex(), "with_dependents": True}, 201)


def counted(query):
    """Returns the items of all the pages, and how many rows were read for them."""
    before = rows_read("merge") + rows_read("version")
    with server():
        items = listed(me, vocabulary, query)
    return items, rows_read("merge") + rows_read("version") - before


if __name__ == "__main__":
    with server():
        sql("alter table merge set (autovacuum_enabled = false)")
        me = call(None, "/accounts", {"name": "ann", "password": "a long password"})["token"]
        vocabulary = new_vocabulary(me, "mine")
        publish(me, vocabulary, [(b"q", b"q")])
        publish(me, vocabulary, tree(50_000, stem_size=2))
        sql("analyze")
        retract_tree(me, vocabulary)

    whole, whole_cost = counted("")
    for query in ["added_in=2", "retracted_in=3", "added_in=2&retracted_in=3"]:
        items, cost = counted(query)
        assert items == whole[1:] and [item["position"] for item in items] == list(range(1, 50_001))
        assert cost <= 3 * whole_cost, f"{query} read {cost} rows, and the whole history {whole_cost}"
