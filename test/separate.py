#!/usr/bin/env python3
"""Stages a thousand races that share no path, in many ways, for the built program.

Each way has to get its timelines within ten seconds, and each race those that it gets alone.
"""
from helpers import output_of, write

COUNT = 1000
PAIR = "file 1N w/aN; file 2N w/bN"
RACE = "T0 T5 rename w/aN w/zN; T0 T5 rename w/bN w/zN"
AT_ONCE = "0 5 rename w/aN w/zN; 1 6 rename w/bN w/zN"
LOST = "T0 T5 rename w/aN w/zN; T0 T5 delete w/zN"  # Here the order decides whether z is left.
CLEANUP = "1T0 1T1 delete w/zN"
MADE = "-9 -8 create file w/aN; -9 -8 create file w/bN"
LINKED = f"{MADE}; -5 -4 link w/aN w/tN"
LINK_RACE = RACE.replace("w/aN", "w/tN")

# START, the log and FINAL. A line with N or T is there for each race. They stand for its number.
WAYS = [
    (f"folder - w; {PAIR}", RACE, "folder - w; file - w/zN"),
    (f"folder - w; {PAIR}", AT_ONCE, "folder - w; file - w/zN"),
    ("folder - w; file 1N w/aN; file - w/bN", RACE, "folder - w; file 1N w/zN"),
    (f"folder - w; {PAIR}", f"{RACE}; {CLEANUP}", "folder - w"),
    (f"folder - w; {PAIR}", f"{RACE}; 1T0 1T1 rename w/zN yN", "folder - w; file - yN"),
    (f"folder - w; {PAIR}", f"{RACE}; 1T0 1T1 link w/zN yN", "folder - w; file - w/zN; file - yN"),
    (f"folder - w; {PAIR}; file 3N cN", f"{RACE}; 1T0 1T5 rename w/zN yN; 1T0 1T5 rename cN yN", "folder - w; file - yN"),
    ("folder - w", f"{MADE}; -5 -4 link w/aN kN; {RACE}", "folder - w; file 1N kN; file 1N w/zN"),
    ("folder - w", f"{MADE}; -5 -4 link w/aN kN; {RACE}", "folder - w; file 1N kN; file 2N w/zN"),
    ("folder - w; file - t; file 2N w/bN", f"-5 -4 link t w/aN; {RACE}", "folder - w; file 7 t; file - w/zN"),
    ("folder - w; file - t; file - w/bN", f"-5 -4 link t w/aN; {RACE}", "folder - w; file 7 t; file 2N w/zN"),
    ("folder - w", f"{LINKED}; {AT_ONCE.replace('w/aN', 'w/tN')}; 20 21 delete w/aN", "folder - w; file 1N w/zN"),
    ("folder - w", f"{LINKED}; {LINK_RACE}; 1T0 1T1 delete w/aN", "folder - w; file 1N w/zN"),
    ("folder - w", f"{LINKED}; {LINK_RACE}; 1T0 1T1 rename w/aN kN", "folder - w; file 1N w/zN; file 1N kN"),
    ("folder - w", f"{LINKED}; {LINK_RACE}; 1T0 1T1 rename w/aN kN", "folder - w; file 2N w/zN; file 1N kN"),
    ("folder - v", f"{LINKED.replace('w/', 'v/')}; -3 -2 rename v w; {LINK_RACE}; 1T0 1T1 delete w/aN", "folder - w; file 1N w/zN"),
    (
        "folder - w; file - cN",
        f"{LINKED}; -3 -2 link w/bN uN; {LINK_RACE}; 1T0 1T5 rename w/aN yN; 1T0 1T5 rename cN yN; 2T0 2T1 delete uN",
        "folder - w; file 1N w/zN; file 2N yN",
    ),
    (
        "folder - w; file - w/bN; folder - dN; file - dN/a",
        f"T0 T1 link dN/a w/tN; {LINK_RACE.replace('T', '1T')}; 2T0 2T1 rename dN eN; 3T0 3T1 rename eN fN",
        "folder - w; file 1N w/zN; folder - fN; file 1N fN/a",
    ),
    ("folder - v; file 1N v/aN; file 2N v/bN", f"-5 -4 rename v w; {RACE}; {CLEANUP}", "folder - w"),
    (
        "folder - w; file 2N w/bN",
        "T0 T1 create file t; T1 T2 rename t w/aN; 1T0 1T5 rename w/aN w/zN; 1T0 1T5 rename w/bN w/zN; 2T0 2T1 delete w/zN",
        "folder - w",
    ),
    (f"folder - w; {PAIR}", f"{RACE}; {CLEANUP}; 200000 200001 delete w", ""),
    (f"folder - w; {PAIR}", f"{RACE}; {CLEANUP}; 0 200001 delete w", ""),
    (f"folder - w; {PAIR}", f"{RACE}; 20000 20001 delete w/zN; 20000 20001 delete w", ""),
    (f"folder - w; {PAIR}", f"{AT_ONCE}; 2 7 delete w/zN; 3 8 delete w", ""),
    ("folder - w; file 1N w/aN; file 2N w/zN", f"{LOST}; 200000 200001 delete w", ""),
    ("folder - w; file 1N w/aN; file 2N w/zN", f"{LOST}; {CLEANUP}; 200000 200001 delete w", ""),
    ("folder - w; file 1N w/aN; file 2N bN", "0 5 rename w/aN zN; 1 6 rename bN zN; 0 9 delete w", "file - zN"),
    ("folder - dN; file 1N dN/z; file 2N aN", "0 5 rename aN dN/z; 0 5 delete dN/z; 1T0 1T1 rename dN eN", "folder - eN; file - eN/z"),
    (PAIR.replace("w/", ""), "0 1 create folder w; 0 1 rename aN w/zN; 0 1 rename bN w/zN; 0 1 delete w/zN; 0 1 delete w", ""),
    (
        f"folder - w; {PAIR}",
        f"{RACE}; {CLEANUP}; 200000 200001 delete w; 200002 200003 create folder w; 200004 200005 create file w/aN; "
        "200004 200005 create pipe w/bN; 3T0 3T5 rename w/aN w/zN; 3T0 3T5 rename w/bN w/zN; 4T0 4T1 delete w/zN",
        "folder - w",
    ),
]


def copies(lines, numbers):
    return [
        line.replace("N", f"{n:04}").replace("T", f"{n:04}")
        for line in lines.split("; ")
        for n in (numbers if "N" in line or "T" in line else [0])
    ]


def timelines(way, numbers, unlogged=""):
    """Returns the exit code, and the lines of the output without the log's line numbers."""
    start, log, final = (copies(lines, numbers) for lines in way)
    write(start=start, log=log, final=[*final, unlogged])
    code, lines = output_of("timeline", "start", "log", "final", timeout=10)
    return code, [line.split(" (log line")[0] for line in lines]


for way in WAYS:
    code, lines = timelines(way, range(COUNT))
    assert code == 0, (way, lines)
    for n in [1, COUNT // 2, COUNT - 1]:
        together, alone = ([line for line in each if line.split()[0].endswith(f"{n:04}")] for each in (lines, timelines(way, [n])[1]))
        assert together == alone != [], (way, together, alone)

    assert timelines(way, range(COUNT), "pipe - p") == (
        3,
        ["no verdict: the log doesn't explain the final tree", "  p: the log leaves nothing, but the final tree has a pipe"],
    ), way
