#!/usr/bin/env python3
"""Surveys real trees that a simulated disk can't hold, and compares the result with lstat's."""
import os
import socket
import subprocess
import threading
from urllib.parse import unquote_to_bytes

from helpers import survey_lines


def survey(tree):
    lines = survey_lines(tree)
    assert all(line.isascii() for line in lines), lines
    rows = map(str.split, lines)
    return {unquote_to_bytes(path): (kind, int(inode)) for kind, inode, path in rows}


# Every kind that needs no privilege, awkward names, and links that mustn't be followed.
os.makedirs("odd/folder")
os.makedirs("outside/secret")
names = [b"new\nline", b"sp ace", b"100%", b"\xff\xfe", "café".encode(), b"#", b".hidden", b"cr\r"]
for name in names:
    open(b"odd/" + name, "w").close()
os.symlink("../outside", "odd/out")
os.symlink("loop", "odd/loop")
os.link("odd/#", "odd/folder/hard")
os.mkfifo("odd/pipe")
socket.socket(socket.AF_UNIX).bind("odd/socket")
kinds = {name: "file" for name in names + [b"folder/hard"]}
kinds |= {b"folder": "folder", b"out": "link", b"loop": "link", b"pipe": "pipe", b"socket": "socket"}
expected = {name: (kind, os.lstat(b"odd/" + name).st_ino) for name, kind in kinds.items()}
assert survey("odd") == expected, survey("odd")

# The top itself may be named by a link.
os.symlink("odd", "alias")
assert survey("alias") == expected

# A path may be longer than PATH_MAX.
os.mkdir("deep")
folder = os.open("deep", os.O_RDONLY)
for _ in range(300):
    os.mkdir("x" * 50, dir_fd=folder)
    inner = os.open("x" * 50, os.O_RDONLY, dir_fd=folder)
    os.close(folder)
    folder = inner
assert list(survey("deep")) == [b"/".join([b"x" * 50] * depth) for depth in range(1, 301)]
subprocess.run(["rm", "-r", "deep"], check=True)


def check_moving_file(tree, places, crowded):
    """One pass can miss a file that keeps moving, or see it twice. No such survey may be printed."""
    for place in places:
        os.makedirs(f"{tree}/{place}", exist_ok=True)
    for name in [f"{crowded}/m{n}" for n in range(5000)] + [f"{places[0]}/x0"]:
        open(f"{tree}/{name}", "w").close()
    is_done = threading.Event()

    def keep_moving():
        count = 0
        while not is_done.is_set():
            os.rename(f"{tree}/{places[count % 2]}/x{count}", f"{tree}/{places[1 - count % 2]}/x{count + 1}")
            count += 1

    threading.Thread(target=keep_moving, daemon=True).start()
    refusals = 0
    for _ in range(60):
        try:
            assert sum(b"x" in path for path in survey(tree)) == 1
        except subprocess.CalledProcessError as refusal:
            assert (refusal.returncode, refusal.stdout) == (2, "") and "chang" in refusal.stderr, refusal.stderr
            refusals += 1
    is_done.set()
    assert refusals > 0


check_moving_file("between", ["a", "z"], crowded=".")
check_moving_file("at-top", [".", "."], crowded=".")
check_moving_file("below", ["d", "d"], crowded="d")
check_moving_file("far-below", ["d/e/f", "d/e/f"], crowded="d/e/f")
