#!/usr/bin/env python3
"""Judges walks of a folder of 51,000 paths that's renamed 12,500 times, each within ten seconds."""
import os
import subprocess

RENAMES = 12_500
INSIDE = [("folder", f"/{n}") for n in range(1000)] + [("file", f"/{n}/{m}") for n in range(1000) for m in range(50)]


def run(*words):
    done = subprocess.run([os.environ["PROGRAM"], *words], capture_output=True, text=True, timeout=10)
    return done.returncode, done.stdout.splitlines()


def folder(name, first_inode=2):
    return [f"{kind} {first_inode + at} {name}{rest}" for at, (kind, rest) in enumerate([("folder", ""), *INSIDE])]


def names(survey):
    return [line.split()[2] for line in survey]


def check(start, calls, walk, reported, final, *options):
    """The nth call is made at time n."""
    log = [f"{time} {time} {call}" for time, call in enumerate(calls)]
    report = [f"begin {walk[0]}", *(f"{walk[1]} {path}" for path in reported), f"end {walk[1]}"]
    for name, lines in [("start", start), ("log", log), ("report", report), ("final", final)]:
        with open(name, "w") as file:
            file.writelines(f"{line}\n" for line in lines)
    return run("check", "--in-order", *options, "start", "log", "report", "final")


TREE = ["file 1 a", *folder("d")]
THERE_AND_BACK = ["rename d e", "rename e d"] * (RENAMES // 2)
THROUGHOUT = (-1, RENAMES)

assert check(TREE, THERE_AND_BACK, THROUGHOUT, names(TREE + folder("e")), TREE) == (0, ["legitimate"])
assert check(TREE, THERE_AND_BACK, THROUGHOUT, names(folder("d")), TREE) == (1, [
    "omission a: it was there, untouched, for the whole walk, but it isn't in the report",
    "  the starting survey has a",
    f"  -1..{RENAMES}: the walk",
    "  nothing touches a after that",
    "not legitimate: 1 omission, 0 phantoms, 0 repeats",
])

# A trial's walker waits until the plan has renamed the folder that often.
for kind, rest in [("folder", ""), *INSIDE]:
    os.makedirs(f"tree/d{rest}") if kind == "folder" else open(f"tree/d{rest}", "w").close()
with open("plan", "w") as file:
    file.write("rename d e\nrename e d\n" * (RENAMES // 2) + "create file done\n")
walker = "find . 2>/dev/null; until [ -e done ]; do sleep 0.01; done"
code, lines = run("trial", "tree", "plan", "out", "--", "sh", "-c", walker)
assert (code, lines[-1]) == (0, "legitimate")

# A smaller folder is renamed for as long as a slow walker lasts.
subprocess.run("rm -r out tree/done; mkdir tree/s; mv tree/d/? tree/d/1? tree/s; rm -r tree/d; mv tree/s tree/d; touch tree/a", shell=True, check=True)
with open("plan", "w") as file:
    file.write("rename d e\nrename e d\n")
assert run("trial", "tree", "plan", "out", "--rounds", "50000", "--", "sh", "-c", "echo a; sleep 1") == (0, ["legitimate"])
