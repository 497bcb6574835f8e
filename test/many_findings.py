#!/usr/bin/env python3
"""Traces 100,000 findings through names that the log uses again and again."""
from helpers import conclusion

COUNT = 200_000

# Each round goes by way of names that every round uses, and each has a finding to trace through them.
ROUNDS = [
    ("create file t; rename t N", "file - N", ""),
    ("create file N; create file t; exchange t N; delete t", "file - N", ""),
    ("create folder t; create file t/x; rename t u; rename u N", "folder - N; file - N/x", "N"),
    ("create folder t; create file t/x; delete t/x; rename t N", "folder - N", "N; N/x"),
]
for round in ROUNDS:
    calls, final, reported = (
        [line for n in range(COUNT // 2) for line in part.replace("N", str(n)).split("; ") if line] for part in round
    )
    omissions, phantoms = ("0", f"{COUNT // 2:,}") if len(reported) > len(final) else (f"{COUNT // 2:,}", "0")
    expected = (1, [f"not legitimate: {omissions} omissions, {phantoms} phantoms, 0 repeats"])
    for width in (0, 1):
        log = [f"{time} {time + width} {call}" for time, call in enumerate(calls)]
        assert conclusion([], log, reported, final) == expected

    # With a known order, it's no more work if they're all in one tick.
    log = [f"0 0 {call}" for call in calls]
    assert conclusion([], log, reported, final, "--in-order") == expected
