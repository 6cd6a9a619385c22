#!/usr/bin/env python3
"""Takes a table of GPT-2's size through the built server. slow/largest.py does so at the limits."""
from helpers.api import server
from helpers.tables import tree
from helpers.workloads import prune_a_thousand, publish_and_retract

with server():
    vocabulary = publish_and_retract("ann", tree(50_000, stem_size=4), batch_size=50_000)
    prune_a_thousand(vocabulary)
