"""Runs of requests, with their checks, that test/ makes at a usual size and slow/ at the largest."""
import time

from .api import new_team, sign_up
from .tables import as_csv, tree


def publish_and_retract(name, merges, batch_size):
    """Has a new account publish the merges, and retract one and then all. Returns its vocabulary."""
    team = new_team(sign_up(name))
    job, _ = team.new_key()
    vocabulary = team.new_vocabulary("english")
    full = vocabulary.publish(merges, batch_size)

    # Nothing depends on the merge in the middle, and everything does on the first.
    middle = len(merges) // 2
    rest = merges[:middle] + merges[middle + 1 :]
    leaf, root = b"".join(merges[middle]), b"".join(merges[0])
    vocabulary.retract(leaf)
    dependents = vocabulary.retract(root, status=409)["dependents"]
    assert [each["rank"] for each in dependents] == list(range(1, len(rest)))
    vocabulary.retract(root, with_dependents=True)

    for number, expected in [(full, merges), (full + 1, rest), (full + 2, [])]:
        assert vocabulary.used_by(job).download(number) == as_csv(expected)
    assert len(vocabulary.get("/history")["items"]) == 1000
    [item] = vocabulary.get(f"/history?token={leaf.hex()}")["items"]
    assert item["retracted_in"] == full + 1 and item["retracted_by"] == name
    return vocabulary


def prune(vocabulary, table, gone, added, named=None):
    """Replaces `gone` by one proposal, which names all of them unless `named` lists fewer.

    Returns the new table, and the seconds that the slower of proposing and approving took.
    """
    tokens = [a + b for a, b in named or gone]
    started = time.monotonic()
    proposal = vocabulary.propose(added, retract=tokens, with_dependents=named is not None)
    proposing = time.monotonic() - started

    gone, named = set(gone), set(named or gone)
    assert vocabulary.show(proposal)["retracts"] == [
        {"rank": rank, "left": a.hex(), "right": b.hex(), "token": (a + b).hex(), "named": (a, b) in named}
        for rank, (a, b) in enumerate(table)
        if (a, b) in gone
    ]

    started = time.monotonic()
    version = vocabulary.approve(proposal)
    approving = time.monotonic() - started

    after = [merge for merge in table if merge not in gone] + added
    assert (version["added"], version["retracted"]) == (len(added), len(gone))
    assert vocabulary.download(version["number"]) == as_csv(after)
    return after, max(proposing, approving)


def prune_a_thousand(vocabulary):
    """Fills an empty vocabulary with 32,000 merges, replaces 1,000 and returns what `prune` does."""
    table = tree(32_000, stem_size=4)
    vocabulary.publish(table)
    return prune(vocabulary, table, table[2_000::30], [(b"b", b"b"), (b"bb", b"c")])
