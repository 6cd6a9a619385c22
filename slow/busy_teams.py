#!/usr/bin/env python3
"""Times a job's download while seven other teams, and then twelve, each publish a full version.

It needs the settings that test/helpers/__init__.py lists.
"""
import pathlib
import sys
import time
from concurrent.futures import ThreadPoolExecutor

sys.path.insert(0, str(pathlib.Path(__file__).parent.parent / "test"))
from helpers.api import new_team, server, sign_up
from helpers.tables import as_csv, tree


def longest_download(pinned, table, writes):
    longest = 0
    while not all(write.done() for write in writes):
        started = time.monotonic()
        assert pinned.download(1) == as_csv(table)
        longest = max(longest, time.monotonic() - started)
        time.sleep(0.1)
    return longest


def make_vocabulary_later(team):
    time.sleep(1)
    team.new_vocabulary("french")


with server(), ThreadPoolExecutor(24) as pool:
    table, full = [(b"t", b"h")], tree(300_000, stem_size=2)
    lab = new_team(sign_up("ann"))
    english = lab.new_vocabulary("english")
    english.publish(table)
    job, _ = lab.new_key()

    for count in [7, 12]:
        busy = [new_team(sign_up(f"busy{count}_{number}")) for number in range(count)]
        vocabularies = [team.new_vocabulary("english") for team in busy]
        proposed = [(vocabulary, vocabulary.propose(full)) for vocabulary in vocabularies]

        writes = [pool.submit(vocabulary.approve, proposal) for vocabulary, proposal in proposed]
        writes += [pool.submit(make_vocabulary_later, team) for team in busy]
        longest = longest_download(english.used_by(job), table, writes)
        for write in writes:
            write.result()
        print(f"Beside {count} teams, the longest download took {longest:.2f} s.")
        assert longest < 2
