#!/usr/bin/env python3
"""Kills the built program while it flips a chain of 10,000 moves, at a range of moments."""
import os
import subprocess
import time

from helpers import CAMP, rows, run

LENGTH = 10_000


def bed(n):
    """These names are long enough that the report, of 2 MB, can't fit in a pipe."""
    return f"b{n:0100}"


def placements():
    return {guest: own for guest, _, own, _ in rows("guests")}


# Each guest could move one bed along, and only the last bed is free.
run("init")
run("batch", lines=(
    [f"add-bed {bed(n)}" for n in range(LENGTH + 1)]
    + [f"add-guest g{n} {bed(n)} {bed(n + 1)}" for n in range(LENGTH)]
))
with open("camp/pages", "rb") as file:
    original = file.read()
before = {f"g{n}": bed(n) for n in range(LENGTH)}
after = {f"g{n}": bed(n + 1) for n in range(LENGTH)} | {"Cleo": bed(0)}
assert placements() == before

for waits_for_log in [False, True]:
    for delay_ms in [0, 0.5, 1, 2, 3, 5, 10, 20, 40]:
        with open("camp/pages", "wb") as file:
            file.write(original)

        # Nobody reads the long report, so the program can't get as far as removing its log.
        with subprocess.Popen(
            [*CAMP, "add-guest", "Cleo", bed(0)], stdout=subprocess.PIPE
        ) as process:
            while waits_for_log and not os.path.exists("camp/log"):
                assert process.poll() is None
            time.sleep(delay_ms / 1000)
            process.kill()

        was_logged = os.path.exists("camp/log")
        assert was_logged or not waits_for_log
        expected = after if was_logged else before
        assert placements() == expected
        run("check")

        # Any edit finishes the chain, and says who moved.
        report = run("release", "g0")
        assert report.count(" moves from ") == (LENGTH if was_logged else 0)
        assert not os.path.exists("camp/log") and placements() == expected
        run("check")
