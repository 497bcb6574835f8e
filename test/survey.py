#!/usr/bin/env python3
"""Surveys real trees that a simulated disk can't hold, and compares the result with lstat's."""
import os
import socket
import subprocess
from urllib.parse import unquote_to_bytes


def survey(tree):
    output = subprocess.run([os.environ["PROGRAM"], "survey", tree], capture_output=True, check=True)
    rows = [line.split() for line in output.stdout.decode("ascii").splitlines()]
    return {unquote_to_bytes(path): (kind, int(inode)) for kind, inode, path in rows}


# Every kind that needs no privilege, awkward names, and links that mustn't be followed.
os.makedirs("odd/folder")
os.makedirs("outside/secret")
names = [b"new\nline", b"sp ace", b"100%", b"\xff\xfe", "café".encode(), b"#", b".hidden", b"cr\r"]
for name in names:
    open(b"odd/" + name, "w").close()
os.symlink("../outside", "odd/out")
os.symlink("loop", "odd/loop")
os.link("odd/#", "odd/folder/hard")
os.mkfifo("odd/pipe")
socket.socket(socket.AF_UNIX).bind("odd/socket")
kinds = {name: "file" for name in names + [b"folder/hard"]}
kinds |= {b"folder": "folder", b"out": "link", b"loop": "link", b"pipe": "pipe", b"socket": "socket"}
expected = {name: (kind, os.lstat(b"odd/" + name).st_ino) for name, kind in kinds.items()}
assert survey("odd") == expected, survey("odd")

# The top itself may be named by a link.
os.symlink("odd", "alias")
assert survey("alias") == expected

# A path may be longer than PATH_MAX.
os.mkdir("deep")
folder = os.open("deep", os.O_RDONLY)
for _ in range(300):
    os.mkdir("x" * 50, dir_fd=folder)
    inner = os.open("x" * 50, os.O_RDONLY, dir_fd=folder)
    os.close(folder)
    folder = inner
assert list(survey("deep")) == [b"/".join([b"x" * 50] * depth) for depth in range(1, 301)]
subprocess.run(["rm", "-r", "deep"], check=True)
