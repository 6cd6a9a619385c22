#!/usr/bin/env python3
"""Reaches a version's quotas of merges and of bytes, through the built server's routes."""
from real_size import as_csv, as_json, call, server, tree

MAX_MERGES = 300_000
MAX_BYTES = 8 << 20


def size_of(merges):
    return sum(len(left + right) for left, right in merges)


def long_tokens(byte, total):
    """Returns merges whose tokens begin with `byte` and come to exactly `total` bytes."""
    merges = [(byte * size, byte) for size in range(1, 1_000)]
    others = [bytes([other]) for other in range(128, 256)]
    spare = total - size_of(merges)
    for stem_size in range(999, 0, -1):
        for other in others:
            # No token has just one byte, so never leave one over.
            if spare == stem_size + 1 or spare > stem_size + 2:
                merges.append((byte * stem_size, other))
                spare -= stem_size + 1
    assert size_of(merges) == total
    return merges


def propose(vocabulary, merges, status=201, retract=()):
    body = {"merges": as_json(merges), "retract": [token.hex() for token in retract]}
    return call(me, vocabulary + "/proposals", body, status)


def approve(vocabulary, proposal, status=201):
    return call(me, f"{vocabulary}/proposals/{proposal['number']}/approve", {}, status)


def retract(vocabulary, token, with_dependents=False):
    call(me, vocabulary + "/retractions", {"token": token.hex(), "with_dependents": with_dependents}, 201)


def download(vocabulary, number):
    return call(me, f"{vocabulary}/versions/{number}/merges.csv")


def new_vocabulary(name):
    call(me, team + "/vocabularies", {"name": name}, 201)
    return f"{team}/vocabularies/{name}"


def fill(name, first, rest, one_too_many):
    """`first` and `rest` fill a quota exactly. Publishes `first`, and returns a proposal of `rest`."""
    vocabulary = new_vocabulary(name)

    # Each of these fits the empty vocabulary, but they're too much together.
    early, late = propose(vocabulary, first), propose(vocabulary, one_too_many)
    approve(vocabulary, early)
    assert approve(vocabulary, late, 409)["error"] == "over_quota"
    assert call(me, f"{vocabulary}/proposals/{late['number']}")["status"] == "open"
    assert call(me, vocabulary)["latest_version"] == 1

    assert propose(vocabulary, one_too_many, 409)["error"] == "over_quota"
    return vocabulary, propose(vocabulary, rest)


with server():
    me = call(None, "/accounts", {"name": "ann", "password": "a long password"})["token"]
    team = "/teams/" + call(me, "/teams", {"name": "lab"}, 201)["id"]

    # Saving merges is slow, so few are published here. slow/largest.py approves the full number.
    first = [(b"b", b"b"), (b"c", b"c")]
    fill("merges", first, tree(MAX_MERGES - 2, stem_size=2), tree(MAX_MERGES - 1, stem_size=2))

    half = MAX_BYTES // 2
    vocabulary, rest = fill(
        "bytes", long_tokens(b"a", half), long_tokens(b"b", half), long_tokens(b"b", half + 1)
    )
    assert approve(vocabulary, rest)["number"] == 2

    # A retraction makes just as much room as it takes out. With `bb`, `kept` comes to exactly 8 MiB.
    bb, cc, dd = (b"b", b"b"), (b"c", b"c"), (b"d", b"d")
    kept = long_tokens(b"a", half) + long_tokens(b"e", half - 2)
    vocabulary = new_vocabulary("pruned")
    approve(vocabulary, propose(vocabulary, kept[:4_000]))
    approve(vocabulary, propose(vocabulary, kept[4_000:] + [bb]))
    assert propose(vocabulary, [cc], 409)["error"] == "over_quota"
    retract(vocabulary, b"bb")
    assert propose(vocabulary, [cc, dd], 409)["error"] == "over_quota"

    early, late = propose(vocabulary, [cc]), propose(vocabulary, [dd])
    approve(vocabulary, early)
    assert approve(vocabulary, late, 409)["error"] == "over_quota"
    assert call(me, f"{vocabulary}/proposals/{late['number']}")["status"] == "open"
    retract(vocabulary, b"cc")
    assert download(vocabulary, approve(vocabulary, late)["number"]) == as_csv(kept + [dd])

    # It's full again, but can swap merges. Room is judged after dependents, and before inputs.
    assert propose(vocabulary, [bb, cc], 409, retract=[b"dd"])["error"] == "over_quota"
    assert propose(vocabulary, [(b"xy", b"z")], 409, retract=[b"dd"])["error"] == "over_quota"
    assert propose(vocabulary, [bb, cc], 409, retract=[b"aa"])["error"] == "has_dependents"
    swap = propose(vocabulary, [bb], retract=[b"dd"])
    assert download(vocabulary, approve(vocabulary, swap)["number"]) == as_csv(kept + [bb])

    # A swap that needs the two spare bytes is refused while another merge has them.
    last = b"".join(kept[-1])
    retract(vocabulary, b"bb")
    swap = propose(vocabulary, [kept[-1], cc], retract=[last])
    approve(vocabulary, propose(vocabulary, [dd]))
    assert approve(vocabulary, swap, 409)["error"] == "over_quota"
    retract(vocabulary, last)
    assert approve(vocabulary, swap, 409)["error"] == "stale"

    # These rounds come to more than 8 MiB together.
    table = [(b"a" * 2**power,) * 2 for power in range(9)] + [(b"a" * 512, bytes([byte])) for byte in range(256)]
    assert size_of(table) == 132_350
    vocabulary = new_vocabulary("rounds")
    for _ in range(70):
        approve(vocabulary, propose(vocabulary, table))
        retract(vocabulary, b"aa", with_dependents=True)

    assert download(vocabulary, 139) == download(vocabulary, 1) == as_csv(table)
    assert download(vocabulary, 140) == as_csv([])
    page = call(me, vocabulary + "/history")
    history = page["items"]
    while page.get("next"):
        page = call(me, f"{vocabulary}/history?after={page['next']}")
        history += page["items"]
    assert [item["position"] for item in history] == list(range(18_550))
    assert all(item["added_by"] == item["retracted_by"] == "ann" for item in history)
