#!/usr/bin/env python3
"""Walks a real tree while several threads change it, and has the built program judge the walk.

The threads use few names, so their system calls race, and nothing records which came first.
"""
import contextlib
import os
import random
import threading
import time

from helpers import create_file, exchange, link, output_of, report, survey_lines, write

WRITERS = 4
CHANGES_EACH = 1500
now = time.monotonic_ns

# A folder mustn't move while it's being listed, or the walker could report a new entry under the
# folder's old name, which would be a real phantom.
folders_hold_still = threading.Lock()


def guard(path):
    return folders_hold_still if path.startswith("own") else contextlib.nullcontext()


CALLS = {
    "create file": create_file,
    "create link": lambda path: os.symlink("nowhere", path),
    "create folder": os.mkdir,
    "delete": os.remove,
    "rename": os.rename,
    "exchange": exchange,
    "link": link,
}


def make_changes(number, log, halfway):
    """Changes files in busy/, where the writers meet, and folders in a place of its own."""
    rng = random.Random(number)
    for count in range(CHANGES_EACH):
        if count == CHANGES_EACH // 2:
            halfway.set()
        if rng.random() < 0.7:
            action = rng.choice(["create file", "create link", "delete", "rename", "exchange", "link"])
            names = [f"busy/{rng.randrange(8)}" for _ in range(2)]
            if action == "link":
                # Linux looks up a link's source before it makes the link, so no other thread may move it.
                names[0] = f"still/deep/{rng.randrange(3)}"
        else:
            action = rng.choice(list(CALLS))
            names = ["/".join([f"own{number}"] + rng.choices("abc", k=rng.randint(1, 2))) for _ in range(2)]
        names = names[: 2 if action in ("rename", "exchange", "link") else 1]
        earliest = now()
        try:
            with guard(names[0]):
                CALLS[action](*[f"tree/{name}" for name in names])
        except OSError:
            continue
        log.append(f"{earliest} {now()} {action} {' '.join(names)}")


def walk(folder=""):
    """Lists each folder, and only then goes into those that it holds."""
    try:
        with guard(folder):
            entries = [(entry.name, entry.is_dir(follow_symlinks=False)) for entry in os.scandir(f"tree/{folder}")]
    except OSError:
        return
    for name, is_folder in entries:
        yield now(), folder + name
        if is_folder:
            yield from walk(f"{folder}{name}/")


def judge(log, sightings):
    write(log=log, report=report(begin, sightings, end))
    code, lines = output_of("check", "start", "log", "report", "tree")
    return code, [line.split(":")[0] for line in lines if not line.startswith((" ", "note "))]


for name in ["busy", "still/deep"] + [f"own{number}/a" for number in range(WRITERS)]:
    os.makedirs(f"tree/{name}")
for name in [f"still/deep/{n}" for n in range(200)] + [f"busy/{n}" for n in range(4)]:
    open(f"tree/{name}", "w").close()
write(start=survey_lines("tree"))

logs = [[] for _ in range(WRITERS)]
halfway = threading.Event()
threads = [threading.Thread(target=make_changes, args=(n, logs[n], halfway)) for n in range(WRITERS)]
for thread in threads:
    thread.start()
halfway.wait()
begin = now()
sightings = list(walk())
end = now()
for thread in threads:
    thread.join()
log = [line for each in logs for line in each]

outcome = judge(log, sightings)
assert outcome == (0, ["legitimate"]), outcome

spoiled = [each for each in sightings if each[1] != "still/deep/7"] + [(end, "still/deep/9"), (end, "busy/8")]
outcome = judge(log, spoiled)
assert outcome == (1, ["phantom busy/8", "omission still/deep/7", "repeat still/deep/9", "not legitimate"]), outcome

# A file that was replaced behind the log's back is only given away by its inode.
open("other", "w").close()
os.rename("other", "tree/still/deep/7")
outcome = judge(log, spoiled)
assert outcome == (3, ["no verdict"]), outcome
