"""Merge tables. A table is a list of merges, and a merge is a pair of byte strings."""


def tree(count, stem_size):
    """Returns merges that all depend on the first: a stem, and then a tree that grows from it."""
    merges = [(b"a" * size, b"a") for size in range(1, stem_size)]
    tokens = [b"a" * stem_size]
    while len(merges) < count:
        parent, byte = divmod(len(tokens) - 1, 256)
        merges.append((tokens[parent], bytes([byte])))
        tokens.append(tokens[parent] + bytes([byte]))
    return merges


def as_csv(merges):
    rows = (f"{rank},{a.hex()},{b.hex()},{(a + b).hex()}\r\n" for rank, (a, b) in enumerate(merges))
    return "rank,left,right,token\r\n" + "".join(rows)


def as_json(merges):
    return [{"left": a.hex(), "right": b.hex()} for a, b in merges]
