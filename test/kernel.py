#!/usr/bin/env python3
"""Tries every action on a small real tree, to check the program's idea of Linux's rules.

The proofs and the model both rest on someone's account of those rules. This asks the kernel.
"""
import itertools
import os
import shutil

from helpers import create_file, exchange, link, output_of, survey_lines, write

THERE = ["d", "d/s", "d/s/x", "empty", "file", "hard", "link", "pipe"]
NOT_THERE = ["new", "d/s/new", "empty/new", "file/new", "gone/new"]


def make_tree():
    shutil.rmtree("tree", ignore_errors=True)
    os.makedirs("tree/d/s")
    os.mkdir("tree/empty")
    for name in ["d/s/x", "file"]:
        create_file(f"tree/{name}")
    os.link("tree/file", "tree/hard")
    os.symlink("d", "tree/link")
    os.mkfifo("tree/pipe")


def delete(path):
    is_folder = os.path.isdir(path) and not os.path.islink(path)
    (os.rmdir if is_folder else os.remove)(path)


def inodes():
    paths = [f"{folder}/{name}" for folder, folders, files in os.walk("tree") for name in folders + files]
    return {path.removeprefix("tree/"): os.lstat(path).st_ino for path in paths}


CALLS = [
    ("create file", create_file, 1),
    ("create folder", os.mkdir, 1),
    ("delete", delete, 1),
    ("rename", os.rename, 2),
    ("exchange", exchange, 2),
    ("link", link, 2),
]

# Either START shows the hard link by its inode, or it has no inodes and the log makes the link.
for (action, call, count), is_link_logged in itertools.product(CALLS, [False, True]):
    for names in itertools.product(THERE + NOT_THERE, repeat=count):
        line = f"5 5 {action} {' '.join(names)}"
        make_tree()
        start = survey_lines("tree")
        if is_link_logged:
            start = [f"{kind} - {path}" for kind, _, path in map(str.split, start) if path != "hard"]
        write(start=start, log=[line] + ["1 1 link file hard"] * is_link_logged)
        before = inodes()
        try:
            call(*[f"tree/{name}" for name in names])
        except OSError:
            code, lines = output_of("timeline", "start", "log", "tree")
            assert code == 3 and "can't have happened" in lines[0], (line, code, lines)
            continue

        # A path is touched just if it now names another inode, or none.
        after, expected = inodes(), []
        for path in sorted(before | after):
            since = ""
            if is_link_logged and path == "hard":
                expected.append("hard possible 1..1 (log line 2)")
                since = "2"
            if before.get(path) == after.get(path):
                expected.append(f"{path} certain {since}..")
                continue
            expected += [f"{path} certain {since}..4"] * (path in before)
            expected.append(f"{path} possible 5..5 (log line 1)")
            expected += [f"{path} certain 6.."] * (path in after)
        result = output_of("timeline", "start", "log", "tree")
        assert result == (0, expected), (line, result)
