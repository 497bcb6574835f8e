#!/usr/bin/env python3
"""Checks that the search gives up in good time on logs that are too badly tangled."""
from helpers import conclusion, crowds

COUNT = 200_000
TOO_MANY = (3, ["no verdict: the log's changes overlap in too many ways to try them all"])

# Each file may have been made before or after the round trip, which is 2^40 ways.
files = [f"d/{n}" for n in range(40)]
log = ["0 1 rename d e", "0 1 rename e d", *(f"0 1 create file {path}" for path in files)]
final = ["folder - d", *(f"file - {path}" for path in files)]
assert conclusion(["folder - d"], log, ["d", *files], final) == TOO_MANY
assert conclusion(["folder - d"], log, ["d", *files], final, "--in-order") == (0, ["legitimate"])


def races(time):
    """Returns the files, the races and their undoing for 2^24 outcomes that nothing rules out till the end."""
    pairs = [(n, side) for n in range(24) for side in "ab"]
    files = [f"file {inode} {side}{n}" for inode, (n, side) in enumerate(pairs)]
    log = [f"{time + n} {time + n} rename {side}{n} d/z{n}" for n, side in pairs]
    # These tie the races to each other, and to whatever uses d or f before they're undone.
    log += [f"{time + 150} {time + 150} rename d f", f"{time + 151} {time + 151} rename f d"]
    return files, log + [f"{time + 200} {time + 200} delete d/z{n}" for n in range(24)]


# The search has to give up in good time, whatever large job it repeats for each outcome.
start, log = races(COUNT)
tree = ["folder - d", "folder - e", *(f"file - e/{n}" for n in range(COUNT))]
soon = f"{COUNT + 160} {COUNT + 161}"
for job in [
    [f"{soon} rename e f", f"{soon} delete f/never"],  # a tangle that fails
    [f"{soon} rename e f", f"{soon} delete f/0"],  # one that has a single order
    [f"{soon} exchange e d", f"{soon} exchange d e"],  # one that has to be searched
    [f"{soon} create file d/x{n}" for n in range(COUNT)],  # many plain changes
]:
    assert conclusion(start + tree, log + job, [], tree, "--effort", "40000000") == TOO_MANY, job[:2]

# Here the races end a long tangle, which is compared with the final tree after each outcome.
files = [f"d/{n}" for n in range(COUNT)]
job = [f"0 {COUNT + 100} rename c d", *(f"{n} {n} create file {path}" for n, path in enumerate(files))]
final = ["folder - d", *(f"file - {path}" for path in files)]
assert conclusion([*start, "folder - c"], log + job, [], final, "--effort", "40000000") == TOO_MANY

# One race may be too large to keep in memory, and so may many that each get a verdict alone.
# These come last, when the other scripts have left the machine free.
for count, writers, expected in [(1, 300, (0, ["legitimate"])), (1, COUNT, TOO_MANY), (1000, 300, TOO_MANY)]:
    start, log, final = crowds(count, writers)
    assert conclusion(start, log, [f"z{n}" for n in range(count)], final, timeout=10) == expected, count
