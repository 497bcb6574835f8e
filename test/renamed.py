#!/usr/bin/env python3
"""Judges walks of a folder of 51,000 paths that's renamed 12,500 times, each within ten seconds."""
import os
import subprocess

from helpers import check, output_of, paths_in, write

RENAMES = 12_500
INSIDE = [("folder", f"/{n}") for n in range(1000)] + [("file", f"/{n}/{m}") for n in range(1000) for m in range(50)]


def folder(name, first_inode=2):
    return [f"{kind} {first_inode + at} {name}{rest}" for at, (kind, rest) in enumerate([("folder", ""), *INSIDE])]


def judge(start, calls, walk, reported, final, *options):
    """The nth call is made at time n."""
    log = [f"{time} {time} {call}" for time, call in enumerate(calls)]
    return check(start, log, reported, final, "--in-order", *options, walk=walk, timeout=10)


TREE = ["file 1 a", *folder("d")]
THERE_AND_BACK = ["rename d e", "rename e d"] * (RENAMES // 2)
THROUGHOUT = (-1, RENAMES)

assert judge(TREE, THERE_AND_BACK, THROUGHOUT, paths_in(TREE + folder("e")), TREE) == (0, ["legitimate"])
assert judge(TREE, THERE_AND_BACK, THROUGHOUT, paths_in(folder("d")), TREE) == (1, [
    "omission a: it was there, untouched, for the whole walk, but it isn't in the report",
    "  the starting survey has a",
    f"  -1..{RENAMES}: the walk",
    "  nothing touches a after that",
    "not legitimate: 1 omission, 0 phantoms, 0 repeats",
])

# The folder may move in other ways, among other changes, and the walk may come at any time.
BOTH = [*TREE, *folder("e", 10**6)]
NESTED = [*TREE, "folder - w"]
for start, calls, final in [
    (TREE, THERE_AND_BACK, TREE),
    (TREE, ["rename d e", "rename e f", "rename f g", "rename g d"] * (RENAMES // 4), TREE),
    (TREE, ["rename d e", "create file e/7/n", "rename e d", "delete d/7/n"] * (RENAMES // 2), TREE),
    (TREE, [f"rename d{n or ''} d{n + 1}" for n in range(RENAMES)], ["file 1 a", *folder(f"d{RENAMES}")]),
    (BOTH, ["exchange d e"] * RENAMES, BOTH),
    (NESTED, ["rename d w/d", "rename w v", "rename v/d d", "rename v w"] * (RENAMES // 4), NESTED),
    ([f"{line.split()[0]} - {line.split()[2]}" for line in TREE], THERE_AND_BACK, TREE),
]:
    assert judge(start, calls, (-1, len(calls)), ["a"], final) == (0, ["legitimate"]), calls[:4]
    code, lines = judge(start, calls, (len(calls), len(calls)), paths_in(final)[1:], final)
    assert (code, lines[-1]) == (1, "not legitimate: 1 omission, 0 phantoms, 0 repeats"), calls[:4]

# Every path in it may have a finding, under a name that neither survey has, or a note.
calls = ["rename d e", "rename e f", "create file n", "delete n", "rename f d"] * (RENAMES // 3)
middle = len(calls) - 8
for options, omissions in [((), "51,001"), (("--files-only",), "50,000")]:
    code, lines = judge(TREE, calls, (middle, middle + 1), paths_in(TREE), TREE, *options)
    assert (code, lines[-1]) == (1, f"not legitimate: {omissions} omissions, 51,001 phantoms, 0 repeats")
code, lines = judge(TREE, calls, (middle, len(calls)), ["a", *paths_in(folder("e")) * 2], TREE)
assert (code, len(lines)) == (0, 51_001 + 1)

# Or the log may not explain it, and then each difference is listed.
code, lines = judge(TREE, THERE_AND_BACK, THROUGHOUT, ["a"], TREE[:-60])
lost = sorted(line.split()[::-1] for line in TREE[-60:])
assert (code, lines) == (3, ["no verdict: the log doesn't explain the final tree"] + [
    f"  {path}: the log leaves a file with inode {inode}, but the final tree has nothing" for path, inode, _ in lost
])

# A trial's walker waits until the plan has renamed the folder that often.
for kind, rest in [("folder", ""), *INSIDE]:
    os.makedirs(f"tree/d{rest}") if kind == "folder" else open(f"tree/d{rest}", "w").close()
write(plan=[*THERE_AND_BACK, "create file done"])
walker = "find . 2>/dev/null; until [ -e done ]; do sleep 0.01; done"
code, lines = output_of("trial", "tree", "plan", "out", "--", "sh", "-c", walker, timeout=10)
assert (code, lines[-1]) == (0, "legitimate")

# A smaller folder is renamed for as long as a slow walker lasts.
subprocess.run("rm -r out tree/done; mkdir tree/s; mv tree/d/? tree/d/1? tree/s; rm -r tree/d; mv tree/s tree/d; touch tree/a", shell=True, check=True)
write(plan=THERE_AND_BACK[:2])
words = ["trial", "tree", "plan", "out", "--rounds", "50000", "--", "sh", "-c", "echo a; sleep 1"]
assert output_of(*words, timeout=10) == (0, ["legitimate"])
