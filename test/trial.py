#!/usr/bin/env python3
"""Runs trials that need real processes and a real tree, and checks their records from outside."""
import bisect
import os
import subprocess
import sys

import helpers

UNFINISHED = "no verdict: the walker didn't finish\n"


def stage(plan="", shell=""):
    """Starts afresh, with the files a and d/x in the tree and x outside it."""
    helpers.enter_new_folder()
    subprocess.run(["sh", "-ec", f"mkdir -p tree/d outside; touch tree/a tree/d/x outside/x; {shell}"], check=True)
    helpers.write(plan=plan.splitlines())


def trial(*walker, code=0, options=(), tree="tree", out="out", **settings):
    run = helpers.run("trial", *options, tree, "plan", out, "--", *walker, timeout=50, **settings)
    assert run.returncode == code, run
    return run


def rows(name):
    with open(f"out/{name}") as file:
        return [line.split() for line in file]


def listing(folder):
    return subprocess.run(["find", folder, "-printf", "%y %i %p\n"], capture_output=True, check=True).stdout


def is_running(pid_file):
    return os.path.exists(f"/proc/{int(open(pid_file).read())}")


# The walker is the user's, even if the tree has a program of that name. It starts in the tree, with
# its arguments as they were given and no input.
SCRIPTS = """mkdir bin tree/bin
printf '#!/bin/sh\\nfind .; cat; printf "[%%s]" "$@" | od -An -c -w99 | tr -d " " >&2' > bin/walk
printf '#!/bin/sh\\necho wrong' > tree/bin/walk
chmod +x bin/walk tree/bin/walk; cp bin/walk walk; cp tree/bin/walk tree/walk; ln -s tree alias"""
for name, first in [("bin/walk", ""), ("./walk", ""), ("walk", "bin:"), ("walk", ":"), ("walk", "gone:.:")]:
    stage(shell=SCRIPTS)
    env = os.environ | {"PATH": first + os.environ["PATH"]}
    run = trial(name, "", "--", "--null", "$x", b"\xff", tree="alias", env=env, input="phantom\n")
    assert run.stderr == "[][--][--null][$x][377]\n0 of 0 changes overlapped the walk\n", run

# A refusal runs nothing and changes nothing.
ODD = """mkdir taken; ln -s nowhere dangling; ln -s tree/d inner; ln -s ../outside tree/s
echo 'touch ran' | tee plain > no-line; echo '#!/nowhere' > no-interpreter; chmod +x no-line no-interpreter"""
stage("create file n", ODD)
before = listing(".")
for out in "taken plain dangling dangling/ tree tree/out inner/out taken/../tree/d/out gone/out tree/s/out".split():
    assert trial("touch", "ran", out=out, code=2).stdout == ""
for walker in ["no-such-walker", "", "./gone", "./plain", "./taken", "./no-line", "./no-interpreter"]:
    assert trial(walker, code=2).stdout == ""
for words in [["out", "touch", "ran"], ["--", "env", "touch", "ran"], ["out", "--"]]:
    assert helpers.run("trial", "tree", "plan", *words).returncode == 2
assert listing(".") == before

# Nothing outlives a walker, even in another session, however the walker ends.
DAEMON = """find .; setsid sh -c 'trap "" TERM; echo $$ > ../pid; exec sleep 40' &
until [ -s ../pid ]; do sleep 0.01; done; """
for plan, ending, timeout, code, output, error in [
    ("", "exit", 30, 3, UNFINISHED, "left processes running"),
    ("", "kill -KILL $(cat ../pid); wait", 30, 0, "legitimate\n", "0 of 0"),
    ("", "kill -SEGV $$", 30, 3, UNFINISHED, "signal 11"),
    ("", "trap '' TERM; sleep 40", 2, 3, UNFINISHED, "out of time"),
    ("", "kill -STOP $$", 2, 3, UNFINISHED, "out of time"),
    ("", "exec >&-; sleep 40", 2, 3, UNFINISHED, "out of time"),
    ("after z\ndelete a", "rm a; echo z; sleep 40", 30, 2, "", "line 2"),
]:
    stage(plan)
    run = trial("sh", "-c", DAEMON + ending, code=code, options=["--timeout", str(timeout)])
    assert run.stdout == output and error in run.stderr and not is_running("pid"), run
    assert (rows("report")[-1][0] == "end") == (code == 0) and len(rows("final")) >= 2

# A child that has ended isn't left running, even if nobody waited for it.
stage()
UNREAPED = "import os; os.waitid(os.P_PID, os.spawnlp(os.P_NOWAIT, 'find', 'find'), os.WEXITED | os.WNOWAIT)"
assert trial(sys.executable, "-c", UNREAPED).stdout == "legitimate\n"

# A file that the user names may be a link, but the limits refuse one that leads out of the tree.
for link, target, code in [("../l", "empty", 0), ("l", "a", 0), ("l", "../empty", 2)]:
    stage(shell=f"touch empty; cd tree; ln -s {target} {link}; $PROGRAM survey . > ../start")
    for words in [["trial", ".", link, "../out", "--", "find"], ["timeline", "../start", link, "."]]:
        run = helpers.run(*words, cwd="tree")
        assert (run.returncode, "access is denied" in run.stderr) == (code, code == 2), run
    assert os.path.exists("out") == (code == 0)

# A code that a shell gives for a signal is still an exit.
stage()
assert "code 137" in trial("sh", "-c", "find .; exit 137").stderr

# Neither endless output nor endless rounds hold off the timeout, or each other.
stage("create file t\ndelete t")
run = trial("yes", "", code=3, options=["--timeout", "1", "--rounds", "1000000000"])
assert run.stdout == UNFINISHED and len(rows("log")) > 2 and len(rows("log")) % 2 == 0

# A bad path is saved, and refused as `check` refuses it.
for path in ["/a", "d/../a", "a\\0"]:
    stage()
    assert "report\", line 2" in trial("printf", path, code=2).stderr

# A link that takes a folder's place isn't followed, and the log stops at the change that failed.
for change in ["create file d/n", "create folder d/n", "delete d/x", "rename a d/x", "rename d/x n",
               "exchange a d/x", "link d/x n", "link a d/n"]:
    stage(f"create file made\nafter d\n{change}\ncreate file unmade")
    before = listing("outside")
    assert "line 3" in trial("sh", "-c", "rm -r d; ln -s ../outside d; echo d", code=2).stderr
    assert listing("outside") == before and [row[2:] for row in rows("log")] == [["create", "file", "made"]]

# Nor is one that takes the place of the tree, of OUT or of a file in it.
for sabotage, code in [
    ("mv ../tree ../moved; ln -s outside ../tree", 0),
    ("mv ../out ../moved; ln -s outside ../out", 2),
    ("ln -s ../outside/new ../out/final", 2),
]:
    stage("after never\ncreate file n")
    before = listing("outside")
    trial("sh", "-c", f"find .; {sabotage}", code=code)
    assert listing("outside") == before

# A link is itself changed like any file, and so is an odd name, or a path that's over PATH_MAX.
deep = "/".join(["x" * 50] * 100)
plan = f"link s {deep}/%FF\nexchange p {deep}/%FF\nrename s a\ndelete a\n"
plan += f"create folder {deep}/e\ncreate file {deep}/e/f\nrename {deep}/e/f {deep}/f\ndelete {deep}/e"
stage(f"after never\n{plan}", f"cd tree; ln -s ../outside/x s; mkfifo p; mkdir -p {deep}")
trial("find", ".")
assert [" ".join(row[2:]) for row in rows("log")] == plan.splitlines()
assert os.readlink("tree/p") == "../outside/x" and os.stat("outside/x").st_nlink == 1

# The walker reads the trial's clock as it begins and ends, and around each look at a name.
WATCHER = """
import os, time
now = lambda: time.clock_gettime_ns(time.CLOCK_BOOTTIME)
looks = []

def watch(changes):
    while changes > 0:
        looks.append((now(), os.path.exists("t"), now()))
        changes -= len(looks) > 1 and looks[-1][1] != looks[-2][1]
        time.sleep(0.001)

watch(25)
printed = now()
print("a\\nd\\nd/x", flush=True)
watch(25)
open("../looks", "w").write(repr((looks, printed, now())))
"""
stage("create file t\ndelete t")
run = trial(sys.executable, "-c", WATCHER, options=["--rounds", "1000000000"])
looks, printed, last = eval(open("looks").read())
log, report = [(int(row[0]), int(row[1])) for row in rows("log")], rows("report")
begin, end = int(report[0][1]), int(report[-1][1])
assert begin <= looks[0][0] and last <= end
for earliest, is_there, latest in looks:
    surely = bisect.bisect_left(log, earliest, key=lambda each: each[1])
    possibly = bisect.bisect(log, latest, key=lambda each: each[0])
    assert is_there in [count % 2 == 1 for count in range(surely, possibly + 1)]

# Its output was timed while the changes went on, and they stopped at the end of that round.
assert printed <= int(report[1][0]) < looks[-1][2] and log[-2][0] <= end and len(log) % 2 == 0
assert run.stderr == f"{sum(earliest <= end for earliest, _ in log)} of {len(log)} changes overlapped the walk\n"

# A walk of a large tree goes on beside a long plan.
COUNT = 50_000
plan = "".join(f"create file d/t{n}\nrename d/t{n} d/x\n" for n in range(COUNT // 2))
stage(plan, f"cd tree; mkdir many; cd many; seq {COUNT} | xargs touch")
assert trial("find", ".", "-print0", options=["--null"]).stdout.endswith("legitimate\n")
assert len(rows("log")) == COUNT and len(rows("report")) > COUNT

# A file that's lost from such a tree is the one finding, among any number of folders, links and pipes.
stage(shell=f"cd tree; ln -s a l; mkfifo p; seq 1100 | xargs mkdir; seq {COUNT} | awk '{{print $1 % 1100 + 1 \"/\" $1}}' | xargs touch")
lines = trial("find", ".", "-type", "f", "!", "-name", "x", code=1, options=["--files-only"]).stdout.splitlines()
assert lines[0].startswith("omission d/x:") and lines[4:] == ["not legitimate: 1 omission, 0 phantoms, 0 repeats"]
