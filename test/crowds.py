#!/usr/bin/env python3
"""Judges races in which several writers rename files to one name."""
from helpers import conclusion, crowds

COUNT = 200_000

# Pairs of renames race, and only the inodes in the final tree say which won.
pairs = range(COUNT // 2)
start = [f"file {2 * n + side} {'ab'[side]}{n}" for n in pairs for side in (0, 1)]
log = [f"{n} {n + 50} rename {side}{n} z{n}" for n in pairs for side in "ab"]
final = [f"file {2 * n + n % 2} z{n}" for n in pairs]
assert conclusion(start, log, [f"z{n}" for n in pairs], final) == (0, ["legitimate"])

for count, writers in [(1000, 8), (30, 12), (100_000, 4)]:
    start, log, final = crowds(count, writers)
    assert conclusion(start, log, [f"z{n}" for n in range(count)], final, timeout=10) == (0, ["legitimate"]), writers
