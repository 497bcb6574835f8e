#!/usr/bin/env python3
"""Judges long or deep logs that can have happened in only one way, and so need no search."""
import random

from helpers import conclusion, paths_in

COUNT = 200_000

# A whole folder is made and renamed in one tick of the clock, and the log is backward.
files = [f"e/{n}" for n in range(COUNT)]
log = ["0 1 rename d e", *(f"0 1 create file d/{n}" for n in range(COUNT)), "0 1 create folder d"]
final = ["folder - e", *(f"file - {path}" for path in files)]
assert conclusion([], log, ["e", *files], final) == (0, ["legitimate"])
assert conclusion([], log, ["e", "d/0"], final) == (1, [f"not legitimate: {COUNT:,} omissions, 1 phantom, 0 repeats"])
assert conclusion([], log, files[1:], final, "--files-only") == (1, ["not legitimate: 1 omission, 0 phantoms, 0 repeats"])

# Each change needs the one before it, all in one tick. However they're listed, it takes one pass.
CHAINS = [
    (["file 1 {n}"], ["rename {n} {next}"]),
    (["folder 1 {n}", "file 2 {n}/{n}"], ["rename {n} {next}", "rename {next}/{n} {next}/{next}"]),
    (["file 1 {n}"], ["create folder d{n}", "rename {n} d{n}/x", "rename d{n}/x {next}", "delete d{n}"]),
]
for entries, calls in CHAINS:
    links = COUNT // len(calls)
    log = [f"0 1 {call}".format(n=n, next=n + 1) for n in range(links) for call in calls]
    start, final = ([entry.format(n=n) for entry in entries] for n in (0, links))
    for listed in [log, log[::-1], log[::2] + log[1::2], random.Random(1).sample(log, len(log))]:
        assert conclusion(start, listed, paths_in(final), final, "--effort", "0") == (0, ["legitimate"])

# A rename is carried down 2,000 levels.
start, final = ([f"folder - {top}{'/x' * depth}" for depth in range(2000)] for top in "de")
assert conclusion(start, ["1 2 rename d e"], paths_in(final), final) == (0, ["legitimate"])
