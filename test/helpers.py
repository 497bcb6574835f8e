"""What the scripts share: running the built program, writing its inputs, and changing a real tree."""
import ctypes
import os
import subprocess
import tempfile

HOME = os.getcwd()
AT_FDCWD, RENAME_EXCHANGE = -100, 2
libc = ctypes.CDLL(None, use_errno=True)


def run(*words, timeout=60, **settings):
    command = [os.environ["PROGRAM"], *words]
    return subprocess.run(command, capture_output=True, text=True, errors="replace", timeout=timeout, **settings)


def output_of(*words, timeout=60):
    """Returns the exit code, and the lines that were printed."""
    done = run(*words, timeout=timeout)
    return done.returncode, done.stdout.splitlines()


def write(**files):
    """Writes each file's lines."""
    for name, lines in files.items():
        with open(name, "w") as file:
            file.writelines(f"{line}\n" for line in lines)


def survey_lines(tree):
    done = run("survey", tree)
    done.check_returncode()
    return done.stdout.splitlines()


def paths_in(survey):
    return [line.split()[2] for line in survey]


def report(begin, sightings, end):
    """Each sighting is a time and a path."""
    return [f"begin {begin}", *(f"{time} {path}" for time, path in sightings), f"end {end}"]


def check(start, log, reported, final, *options, walk=(10**9, 10**9), timeout=60):
    """Judges a walk that reports the paths as it ends, which by default is after every change."""
    begin, end = walk
    write(start=start, log=log, report=report(begin, ((end, path) for path in reported), end), final=final)
    return output_of("check", *options, "start", "log", "report", "final", timeout=timeout)


def conclusion(*inputs, **settings):
    """Returns the exit code of a check, and the line that has its verdict."""
    code, lines = check(*inputs, **settings)
    return code, [line for line in lines if line.startswith(("legit", "no"))]


def crowds(count, writers):
    """Returns START, the log and FINAL for several files that race to each name, one name after another."""
    racers = [(n, writer) for n in range(count) for writer in range(writers)]
    start = [f"file {writers * n + writer} t{n}.{writer}" for n, writer in racers]
    log = [f"{n}0 {n}5 rename t{n}.{writer} z{n}" for n, writer in racers]
    return start, log, [f"file {writers * n} z{n}" for n in range(count)]


def enter_new_folder():
    os.chdir(tempfile.mkdtemp(dir=HOME))


def create_file(path):
    os.close(os.open(path, os.O_CREAT | os.O_EXCL))


def exchange(one, other):
    if libc.renameat2(AT_FDCWD, one.encode(), AT_FDCWD, other.encode(), RENAME_EXCHANGE) != 0:
        raise OSError(ctypes.get_errno(), "renameat2")


def link(source, path):
    os.link(source, path, follow_symlinks=False)
