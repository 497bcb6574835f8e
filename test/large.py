#!/usr/bin/env python3
"""Runs the built program on logs that are long, deep or badly tangled."""
import random

from helpers import check, paths_in

COUNT = 200_000


def conclusion(*inputs, **settings):
    """Returns the exit code of a check, and the line that has its verdict."""
    code, lines = check(*inputs, **settings)
    return code, [line for line in lines if line.startswith(("legit", "no"))]


# A whole folder is made and renamed in one tick of the clock, and the log is backward.
files = [f"e/{n}" for n in range(COUNT)]
log = ["0 1 rename d e", *(f"0 1 create file d/{n}" for n in range(COUNT)), "0 1 create folder d"]
final = ["folder - e", *(f"file - {path}" for path in files)]
assert conclusion([], log, ["e", *files], final) == (0, ["legitimate"])
assert conclusion([], log, ["e", "d/0"], final) == (1, [f"not legitimate: {COUNT:,} omissions, 1 phantom, 0 repeats"])
assert conclusion([], log, files[1:], final, "--files-only") == (1, ["not legitimate: 1 omission, 0 phantoms, 0 repeats"])

# Each change needs the one before it, all in one tick. However they're listed, it takes one pass.
CHAINS = [
    (["file 1 {n}"], ["rename {n} {next}"]),
    (["folder 1 {n}", "file 2 {n}/{n}"], ["rename {n} {next}", "rename {next}/{n} {next}/{next}"]),
    (["file 1 {n}"], ["create folder d{n}", "rename {n} d{n}/x", "rename d{n}/x {next}", "delete d{n}"]),
]
for entries, calls in CHAINS:
    links = COUNT // len(calls)
    log = [f"0 1 {call}".format(n=n, next=n + 1) for n in range(links) for call in calls]
    start, final = ([entry.format(n=n) for entry in entries] for n in (0, links))
    for listed in [log, log[::-1], log[::2] + log[1::2], random.Random(1).sample(log, len(log))]:
        assert conclusion(start, listed, paths_in(final), final, "--effort", "0") == (0, ["legitimate"])

# Pairs of renames race, and only the inodes in the final tree say which won.
pairs = range(COUNT // 2)
start = [f"file {2 * n + side} {'ab'[side]}{n}" for n in pairs for side in (0, 1)]
log = [f"{n} {n + 50} rename {side}{n} z{n}" for n in pairs for side in "ab"]
final = [f"file {2 * n + n % 2} z{n}" for n in pairs]
assert conclusion(start, log, [f"z{n}" for n in pairs], final) == (0, ["legitimate"])


def crowds(count, writers):
    """Returns START, the log and FINAL for several files that race to each name, one name after another."""
    racers = [(n, writer) for n in range(count) for writer in range(writers)]
    start = [f"file {writers * n + writer} t{n}.{writer}" for n, writer in racers]
    log = [f"{n}0 {n}5 rename t{n}.{writer} z{n}" for n, writer in racers]
    return start, log, [f"file {writers * n} z{n}" for n in range(count)]


for count, writers in [(1000, 8), (30, 12), (100_000, 4)]:
    start, log, final = crowds(count, writers)
    assert conclusion(start, log, [f"z{n}" for n in range(count)], final, timeout=10) == (0, ["legitimate"]), writers

# Each round goes by way of names that every round uses, and each has a finding to trace through them.
ROUNDS = [
    ("create file t; rename t N", "file - N", ""),
    ("create file N; create file t; exchange t N; delete t", "file - N", ""),
    ("create folder t; create file t/x; rename t u; rename u N", "folder - N; file - N/x", "N"),
    ("create folder t; create file t/x; delete t/x; rename t N", "folder - N", "N; N/x"),
]
for round in ROUNDS:
    calls, final, reported = (
        [line for n in range(COUNT // 2) for line in part.replace("N", str(n)).split("; ") if line] for part in round
    )
    omissions, phantoms = ("0", f"{COUNT // 2:,}") if len(reported) > len(final) else (f"{COUNT // 2:,}", "0")
    expected = (1, [f"not legitimate: {omissions} omissions, {phantoms} phantoms, 0 repeats"])
    for width in (0, 1):
        log = [f"{time} {time + width} {call}" for time, call in enumerate(calls)]
        assert conclusion([], log, reported, final) == expected

    # With a known order, it's no more work if they're all in one tick.
    log = [f"0 0 {call}" for call in calls]
    assert conclusion([], log, reported, final, "--in-order") == expected

# A rename is carried down 2,000 levels.
start, final = ([f"folder - {top}{'/x' * depth}" for depth in range(2000)] for top in "de")
assert conclusion(start, ["1 2 rename d e"], paths_in(final), final) == (0, ["legitimate"])

# Each file may have been made before or after the round trip, which is 2^40 ways.
files = [f"d/{n}" for n in range(40)]
log = ["0 1 rename d e", "0 1 rename e d", *(f"0 1 create file {path}" for path in files)]
final = ["folder - d", *(f"file - {path}" for path in files)]
assert conclusion(["folder - d"], log, ["d", *files], final) == (
    3,
    ["no verdict: the log's changes overlap in too many ways to try them all"],
)
assert conclusion(["folder - d"], log, ["d", *files], final, "--in-order") == (0, ["legitimate"])

TOO_MANY = (3, ["no verdict: the log's changes overlap in too many ways to try them all"])

# One race may be too large to keep in memory, and so may many that each get a verdict alone.
for count, writers, expected in [(1, 300, (0, ["legitimate"])), (1, COUNT, TOO_MANY), (1000, 300, TOO_MANY)]:
    start, log, final = crowds(count, writers)
    assert conclusion(start, log, [f"z{n}" for n in range(count)], final, timeout=10) == expected, count


def races(time):
    """Returns the files, the races and their undoing for 2^24 outcomes that nothing rules out till the end."""
    pairs = [(n, side) for n in range(24) for side in "ab"]
    files = [f"file {inode} {side}{n}" for inode, (n, side) in enumerate(pairs)]
    log = [f"{time + n} {time + n} rename {side}{n} d/z{n}" for n, side in pairs]
    # These tie the races to each other, and to whatever uses d or f before they're undone.
    log += [f"{time + 150} {time + 150} rename d f", f"{time + 151} {time + 151} rename f d"]
    return files, log + [f"{time + 200} {time + 200} delete d/z{n}" for n in range(24)]


# The search has to give up in good time, whatever large job it repeats for each outcome.
start, log = races(COUNT)
tree = ["folder - d", "folder - e", *(f"file - e/{n}" for n in range(COUNT))]
soon = f"{COUNT + 160} {COUNT + 161}"
for job in [
    [f"{soon} rename e f", f"{soon} delete f/never"],  # a tangle that fails
    [f"{soon} rename e f", f"{soon} delete f/0"],  # one that has a single order
    [f"{soon} exchange e d", f"{soon} exchange d e"],  # one that has to be searched
    [f"{soon} create file d/x{n}" for n in range(COUNT)],  # many plain changes
]:
    assert conclusion(start + tree, log + job, [], tree, "--effort", "40000000") == TOO_MANY, job[:2]

# Here the races end a long tangle, which is compared with the final tree after each outcome.
files = [f"d/{n}" for n in range(COUNT)]
job = [f"0 {COUNT + 100} rename c d", *(f"{n} {n} create file {path}" for n, path in enumerate(files))]
final = ["folder - d", *(f"file - {path}" for path in files)]
assert conclusion([*start, "folder - c"], log + job, [], final, "--effort", "40000000") == TOO_MANY
