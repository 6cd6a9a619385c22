#!/usr/bin/env python3
"""Reaches a version's quotas of merges and of bytes, through the built server's routes."""
from helpers.api import new_team, server, sign_up
from helpers.tables import as_csv, tree

MAX_MERGES = 300_000
MAX_BYTES = 8 << 20


def size_of(merges):
    return sum(len(left + right) for left, right in merges)


def long_tokens(byte, total):
    """Returns merges whose tokens begin with `byte` and come to exactly `total` bytes."""
    merges = [(byte * size, byte) for size in range(1, 1_000)]
    others = [bytes([other]) for other in range(128, 256)]
    spare = total - size_of(merges)
    for stem_size in range(999, 0, -1):
        for other in others:
            # No token has just one byte, so never leave one over.
            if spare == stem_size + 1 or spare > stem_size + 2:
                merges.append((byte * stem_size, other))
                spare -= stem_size + 1
    assert size_of(merges) == total
    return merges


def fill(vocabulary, first, rest, one_too_many):
    """`first` and `rest` fill a quota exactly. Publishes `first`, and returns a proposal of `rest`."""
    # Each of these fits the empty vocabulary, but they're too much together.
    early, late = vocabulary.propose(first), vocabulary.propose(one_too_many)
    vocabulary.approve(early)
    assert vocabulary.approve(late, status=409)["error"] == "over_quota"
    assert vocabulary.show(late)["status"] == "open"
    assert vocabulary.get()["latest_version"] == 1

    assert vocabulary.propose(one_too_many, status=409)["error"] == "over_quota"
    return vocabulary.propose(rest)


with server():
    team = new_team(sign_up("ann"))

    # Saving merges is slow, so few are published here. slow/largest.py approves the full number.
    first = [(b"b", b"b"), (b"c", b"c")]
    vocabulary = team.new_vocabulary("merges")
    fill(vocabulary, first, tree(MAX_MERGES - 2, stem_size=2), tree(MAX_MERGES - 1, stem_size=2))

    half = MAX_BYTES // 2
    vocabulary = team.new_vocabulary("bytes")
    rest = fill(vocabulary, long_tokens(b"a", half), long_tokens(b"b", half), long_tokens(b"b", half + 1))
    assert vocabulary.approve(rest)["number"] == 2

    # A retraction makes just as much room as it takes out. With `bb`, `kept` comes to exactly 8 MiB.
    bb, cc, dd = (b"b", b"b"), (b"c", b"c"), (b"d", b"d")
    kept = long_tokens(b"a", half) + long_tokens(b"e", half - 2)
    vocabulary = team.new_vocabulary("pruned")
    vocabulary.approve(vocabulary.propose(kept[:4_000]))
    vocabulary.approve(vocabulary.propose(kept[4_000:] + [bb]))
    assert vocabulary.propose([cc], status=409)["error"] == "over_quota"
    vocabulary.retract(b"bb")
    assert vocabulary.propose([cc, dd], status=409)["error"] == "over_quota"

    early, late = vocabulary.propose([cc]), vocabulary.propose([dd])
    vocabulary.approve(early)
    assert vocabulary.approve(late, status=409)["error"] == "over_quota"
    assert vocabulary.show(late)["status"] == "open"
    vocabulary.retract(b"cc")
    assert vocabulary.download(vocabulary.approve(late)["number"]) == as_csv(kept + [dd])

    # It's full again, but can swap merges. Room is judged after dependents, and before inputs.
    assert vocabulary.propose([bb, cc], retract=[b"dd"], status=409)["error"] == "over_quota"
    assert vocabulary.propose([(b"xy", b"z")], retract=[b"dd"], status=409)["error"] == "over_quota"
    assert vocabulary.propose([bb, cc], retract=[b"aa"], status=409)["error"] == "has_dependents"
    swap = vocabulary.propose([bb], retract=[b"dd"])
    assert vocabulary.download(vocabulary.approve(swap)["number"]) == as_csv(kept + [bb])

    # A swap that needs the two spare bytes is refused while another merge has them.
    last = b"".join(kept[-1])
    vocabulary.retract(b"bb")
    swap = vocabulary.propose([kept[-1], cc], retract=[last])
    vocabulary.approve(vocabulary.propose([dd]))
    assert vocabulary.approve(swap, status=409)["error"] == "over_quota"
    vocabulary.retract(last)
    assert vocabulary.approve(swap, status=409)["error"] == "stale"

    # These rounds come to more than 8 MiB together.
    table = [(b"a" * 2**power,) * 2 for power in range(9)] + [(b"a" * 512, bytes([byte])) for byte in range(256)]
    assert size_of(table) == 132_350
    vocabulary = team.new_vocabulary("rounds")
    for _ in range(70):
        vocabulary.approve(vocabulary.propose(table))
        vocabulary.retract(b"aa", with_dependents=True)

    assert vocabulary.download(139) == vocabulary.download(1) == as_csv(table)
    assert vocabulary.download(140) == as_csv([])
    history = vocabulary.history()
    assert [item["position"] for item in history] == list(range(18_550))
    assert all(item["added_by"] == item["retracted_by"] == "ann" for item in history)
