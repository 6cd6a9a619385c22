#!/usr/bin/env python3
"""Takes a table of GPT-2's size through the built server. slow/largest.py does so at the limits."""
import contextlib
import json
import os
import subprocess
import time
import urllib.error
import urllib.request


def call(token, path, body=None, status=200):
    headers = {"content-type": "application/json"}
    if token:
        headers["authorization"] = f"Bearer {token}"
    data = None if body is None else json.dumps(body, separators=(",", ":")).encode()
    started = time.monotonic()
    try:
        reply = urllib.request.urlopen(urllib.request.Request(os.environ["URL"] + path, data, headers))
    except urllib.error.HTTPError as refusal:
        reply = refusal
    content = reply.read()
    print(f"{time.monotonic() - started:6.2f} s  {reply.status}  {path.split('/english')[-1][:60]}", flush=True)
    assert reply.status == status, content[:300]
    return json.loads(content) if "json" in reply.headers["content-type"] else content.decode()


@contextlib.contextmanager
def server(program=None):
    process = subprocess.Popen([program or os.environ["PROGRAM"]])
    try:
        for _ in range(300):
            with contextlib.suppress(OSError):
                urllib.request.urlopen(os.environ["URL"] + "/healthz")
                break
            time.sleep(0.1)
        yield
    finally:
        process.terminate()
        process.wait()


def tree(count, stem_size):
    """Returns merges that all depend on the first: a stem, and then a tree that grows from it."""
    merges = [(b"a" * size, b"a") for size in range(1, stem_size)]
    tokens = [b"a" * stem_size]
    while len(merges) < count:
        parent, byte = divmod(len(tokens) - 1, 256)
        merges.append((tokens[parent], bytes([byte])))
        tokens.append(tokens[parent] + bytes([byte]))
    return merges


def as_csv(merges):
    rows = (f"{rank},{a.hex()},{b.hex()},{(a + b).hex()}\r\n" for rank, (a, b) in enumerate(merges))
    return "rank,left,right,token\r\n" + "".join(rows)


def as_json(merges):
    return [{"left": a.hex(), "right": b.hex()} for a, b in merges]


def publish(me, vocabulary, merges, batch_size=300_000):
    """Proposes and approves the merges, and returns the last version's number."""
    for start in range(0, len(merges), batch_size):
        batch = as_json(merges[start : start + batch_size])
        number = call(me, vocabulary + "/proposals", {"merges": batch}, 201)["number"]
        assert call(me, f"{vocabulary}/proposals/{number}")["merges"] == batch
        version = call(me, f"{vocabulary}/proposals/{number}/approve", {}, 201)["number"]
    return version


def go_through(name, merges, batch_size):
    """Publishes the merges, retracts one and then all, and returns the token and the vocabulary."""
    login = {"name": name, "password": "a long password"}
    me = call(None, "/accounts", login)["token"]
    team = "/teams/" + call(me, "/teams", {"name": "lab"}, 201)["id"]
    key = call(me, team + "/keys", {"label": "job", "password": login["password"]}, 201)["key"]
    call(me, team + "/vocabularies", {"name": "english"}, 201)
    vocabulary = team + "/vocabularies/english"
    full = publish(me, vocabulary, merges, batch_size)

    # Nothing depends on the merge in the middle, and everything does on the first.
    middle = len(merges) // 2
    rest = merges[:middle] + merges[middle + 1 :]
    leaf, root = b"".join(merges[middle]).hex(), b"".join(merges[0]).hex()
    call(me, vocabulary + "/retractions", {"token": leaf}, 201)
    dependents = call(me, vocabulary + "/retractions", {"token": root}, 409)["dependents"]
    assert [each["rank"] for each in dependents] == list(range(1, len(rest)))
    call(me, vocabulary + "/retractions", {"token": root, "with_dependents": True}, 201)

    for number, expected in [(full, merges), (full + 1, rest), (full + 2, [])]:
        assert call(key, f"{vocabulary}/versions/{number}/merges.csv") == as_csv(expected)
    assert len(call(me, vocabulary + "/history")["items"]) == 1000
    [item] = call(me, f"{vocabulary}/history?token={leaf}")["items"]
    assert item["retracted_in"] == full + 1 and item["retracted_by"] == name
    return me, vocabulary


def prune(me, vocabulary, table, gone, added, named=None):
    """Replaces `gone` by one proposal, which names all of them unless `named` lists fewer.

    Returns the new table, and the seconds that the slower of proposing and approving took.
    """
    body = {
        "retract": [(a + b).hex() for a, b in named or gone],
        "with_dependents": named is not None,
        "merges": as_json(added),
    }
    started = time.monotonic()
    proposal = f"{vocabulary}/proposals/{call(me, vocabulary + '/proposals', body, 201)['number']}"
    proposing = time.monotonic() - started

    gone, named = set(gone), set(named or gone)
    assert call(me, proposal)["retracts"] == [
        {"rank": rank, "left": a.hex(), "right": b.hex(), "token": (a + b).hex(), "named": (a, b) in named}
        for rank, (a, b) in enumerate(table)
        if (a, b) in gone
    ]

    started = time.monotonic()
    version = call(me, proposal + "/approve", {}, 201)
    approving = time.monotonic() - started

    after = [merge for merge in table if merge not in gone] + added
    assert (version["added"], version["retracted"]) == (len(added), len(gone))
    assert call(me, f"{vocabulary}/versions/{version['number']}/merges.csv") == as_csv(after)
    return after, max(proposing, approving)


def prune_a_thousand(me, vocabulary):
    """Fills an empty vocabulary with 32,000 merges, replaces 1,000 and returns what `prune` does."""
    table = tree(32_000, stem_size=4)
    publish(me, vocabulary, table)
    return prune(me, vocabulary, table, table[2_000::30], [(b"b", b"b"), (b"bb", b"c")])


if __name__ == "__main__":
    with server():
        me, vocabulary = go_through("ann", tree(50_000, stem_size=4), batch_size=50_000)
        prune_a_thousand(me, vocabulary)
