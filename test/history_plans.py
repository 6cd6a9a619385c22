#!/usr/bin/env python3
"""Draws a history, and checks each search by version, whatever Postgres knows of the table.

A search has to list just its part of the history, and look up versions only for what it lists.
Passing over a merge costs far less than listing it, so all of a search's pages together may pass
over the history five times.
"""
import random

from helpers.api import new_team, server, sign_up
from helpers.postgres import rows_read, sql
from helpers.tables import tree

rng = random.Random(26)


def draw_history(vocabulary, analyze_after):
    """Publishes eight versions of very different sizes. Postgres last looks after one of them."""
    leaves = []
    sizes = [1, 40, 900, 3_000, 12_000]
    for letter, size in zip(b"bcdef", rng.sample(sizes, len(sizes))):
        merges = [(bytes([letter]) + a[1:], b) for a, b in tree(size, stem_size=2)]
        leaves += merges[size // 2 :]
        if vocabulary.publish(merges) == analyze_after:
            sql("analyze")

    # What one version retracts is scattered over what the others added.
    rng.shuffle(leaves)
    for size in rng.sample([2, 1_500, 5_000], 3):
        gone, leaves = leaves[:size], leaves[size:]
        proposal = vocabulary.propose([(b"z", bytes([size % 256]))], retract=[a + b for a, b in gone])
        if vocabulary.approve(proposal)["number"] == analyze_after:
            sql("analyze")


def work_so_far():
    merges = rows_read("merge")
    return merges, int(sql("select seq_scan + idx_scan from pg_stat_user_tables where relname = 'version'"))


def check_searches(vocabulary, analyzed_after):
    with server():
        whole = vocabulary.history()

    searches = [{}] + [{"added_in": number} for number in range(1, 6)]
    searches += [{"retracted_in": number} for number in range(5, 10)]
    searches += [{"added_in": rng.randint(1, 5), "retracted_in": rng.randint(6, 8)} for _ in range(3)]
    for search in searches:
        limit = rng.choice([100, 1_000])
        query = "&".join(f"{name}={value}" for name, value in {**search, "limit": limit}.items())
        before = work_so_far()
        with server():
            items = vocabulary.history(query)
        read, lookups = (now - then for now, then in zip(work_so_far(), before))

        assert items == [item for item in whole if all(item.get(name) == search[name] for name in search)]
        told = f"{query} read {read} merges and looked up {lookups} versions for {len(items)} items of {vocabulary}"
        assert read <= 5 * len(whole) and lookups <= 2 * len(items) + 10 * (1 + len(items) // limit), told

        # A small version is found without passing over the rest.
        if analyzed_after == 8 and any(sum(item.get(name) == search[name] for item in whole) < 100 for name in search):
            assert read < 200, told


with server():
    sql("alter table merge set (autovacuum_enabled = false)")
    ann = sign_up("ann")

# Each is in a team of its own, and has the earlier ones beside it. The first has no statistics.
for number in [None, 5, 2, 8]:
    with server():
        vocabulary = new_team(ann).new_vocabulary(f"analyzed-after-{number}".lower())
        draw_history(vocabulary, analyze_after=number)
    check_searches(vocabulary, analyzed_after=number)
