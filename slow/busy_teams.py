#!/usr/bin/env python3
"""Times a job's download while seven other teams, and then twelve, each publish a full version.

It needs the same settings as largest.py.
"""
import pathlib
import sys
import time
from concurrent.futures import ThreadPoolExecutor

sys.path.insert(0, str(pathlib.Path(__file__).parent.parent / "test"))
from real_size import as_csv, as_json, call, publish, server, tree

PASSWORD = "a long password"


def new_team(name):
    me = call(None, "/accounts", {"name": name, "password": PASSWORD})["token"]
    team = "/teams/" + call(me, "/teams", {"name": "lab"}, 201)["id"]
    call(me, team + "/vocabularies", {"name": "english"}, 201)
    return me, team


def longest_download(writes):
    longest = 0
    while not all(write.done() for write in writes):
        started = time.monotonic()
        assert call(key, pinned) == as_csv(table)
        longest = max(longest, time.monotonic() - started)
        time.sleep(0.1)
    return longest


def make_vocabulary_later(me, team):
    time.sleep(1)
    call(me, team + "/vocabularies", {"name": "french"}, 201)


with server(), ThreadPoolExecutor(24) as pool:
    table, full = [(b"t", b"h")], {"merges": as_json(tree(300_000, stem_size=2))}
    ann, lab = new_team("ann")
    publish(ann, lab + "/vocabularies/english", table)
    key = call(ann, lab + "/keys", {"label": "job", "password": PASSWORD}, 201)["key"]
    pinned = lab + "/vocabularies/english/versions/1/merges.csv"

    for count in [7, 12]:
        busy = [new_team(f"busy{count}_{number}") for number in range(count)]
        for me, team in busy:
            call(me, team + "/vocabularies/english/proposals", full, 201)

        approval = "/vocabularies/english/proposals/1/approve"
        writes = [pool.submit(call, me, team + approval, {}, 201) for me, team in busy]
        writes += [pool.submit(make_vocabulary_later, me, team) for me, team in busy]
        longest = longest_download(writes)
        for write in writes:
            write.result()
        print(f"Beside {count} teams, the longest download took {longest:.2f} s.")
        assert longest < 2
