#!/usr/bin/env python3
"""Leaves each long output unread in a real pipe, as a pager does, while another command edits."""
import functools
import re
import select
import subprocess

import helpers

GUESTS = 2_000
PATIENCE_SECONDS = 30

# A command that's held up fails the test, and doesn't hang it.
run = functools.partial(helpers.run, timeout=PATIENCE_SECONDS)

# Everyone wants the attic, so each listing and the one group name them all. That's 2 MB, which
# can't fit in a pipe.
run("init")
run("add-bed", "attic")
run("batch", lines=(f"add-guest visitor{n:01000} attic" for n in range(GUESTS)))

for command in ["guests", "beds", "waiting", "batch", "add-bed loft", "add-guest Cleo loft"]:
    with subprocess.Popen(
        [*helpers.CAMP, *command.split()],
        stdin=subprocess.DEVNULL, stdout=subprocess.PIPE, text=True,
    ) as paged:
        has_begun, _, _ = select.select([paged.stdout], [], [], PATIENCE_SECONDS)
        assert has_begun, command
        run("add-bed", "shed")
        run("remove-bed", "shed")

        assert paged.poll() is None, f"{command} wasn't held up by its reader"
        assert len(set(re.findall(r"visitor\d+", paged.stdout.read()))) == GUESTS, command
        assert paged.wait() == 0, command
