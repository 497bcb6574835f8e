#!/usr/bin/env python3
"""Runs the worked examples of a trial, with real walkers."""
import os

from helpers import enter_new_folder, run


def stage(files):
    enter_new_folder()
    for name, text in files.items():
        os.makedirs(os.path.dirname(name) or ".", exist_ok=True)
        with open(name, "w") as file:
            file.write(text)


def expect(words, code, output, error=""):
    done = run(*words, timeout=25)
    assert (done.returncode, done.stdout) == (code, output) and error in done.stderr, done


TRIAL = ["trial", "tree", "plan", "out"]

plan = "# Save a file by rename.\ncreate file d/t\nrename d/t d/n%20m\n"
stage({"tree/a b": "", "tree/100%41": "", "tree/#c": "", "tree/d/x": "", "plan": plan})
expect([*TRIAL, "--", "find", "."], 0, "legitimate\n")
expect(["check", "out/start", "out/log", "out/report", "out/final", "--in-order"], 0, "legitimate\n")

plan = "after d/x\nlink a d/y\nexchange b d/x\ncreate folder e\nrename d e\ndelete b\ncreate file done\n"
stage({"tree/a": "", "tree/b": "", "tree/d/x": "", "plan": plan})
walker = "echo ./a; echo d; echo d/x; until [ -e done ]; do sleep 0.01; done; echo e/y; echo; printf e/y"
note = "note e/y: it's on report lines 5, 6, which is allowed because it may have been changing\n"
expect([*TRIAL, "--", "sh", "-c", walker], 0, note + "legitimate\n", "6 of 6 changes overlapped the walk")

stage({"tree/a": "", "tree/x\ny": "", "plan": "create folder t\ncreate file t/f\ndelete t/f\ndelete t\n"})
expect([*TRIAL, "--null", "--rounds", "1000000000", "--", "printf", "a\\0x\\ny\\0"], 0, "legitimate\n")

stage({"tree/d/x": "", "plan": "create file n\ndelete d\n", "nothing": ""})
expect([*TRIAL, "--", "find", "."], 2, "", "line 2")
words = ["trial", "tree", "nothing", "out", "--", "sh", "-c", "echo d; echo d/x; exit 1"]
expect(words, 0, "legitimate\n", "0 of 0 changes overlapped the walk")

stage({"tree/a": "", "plan": "after never\ncreate file n\n"})
expect([*TRIAL, "--timeout", "1", "--", "sh", "-c", "echo a; sleep 30"], 3, "no verdict: the walker didn't finish\n")

stage({"tree/d/x": "", "outside/x": "keep me\n", "plan": "after d\ndelete d/x\n"})
expect([*TRIAL, "--", "sh", "-c", "rm -r d; ln -s ../outside d; echo d"], 2, "", "line 2")
assert open("outside/x").read() == "keep me\n"

plan = "create folder n\ncreate file n/t\nrename n/t d/z\n"
stage({"tree/a": "", "tree/d/x": "", "tree/d/s/y": "", "plan": plan})
expect([*TRIAL, "--files-only", "--", "find", ".", "-type", "f"], 0, "legitimate\n")

stage({"tree/a": "", "plan": ""})
words = [*TRIAL, "--", "sh", "-c", "echo a; sleep 30 & exit 0"]
expect(words, 3, "no verdict: the walker didn't finish\n", "left processes running")
expect(["check", "out/start", "out/log", "out/report", "out/final"], 2, "", "end")
