#!/usr/bin/env python3
"""Replaces the camp, in each way, while the built program is in a batch of 100,000 guests."""
import pathlib
import signal
import subprocess
import time

from helpers import CAMP

GUESTS = 100_000


def shell(script):
    subprocess.run(["sh", "-ec", f'placements() {{ "$PROGRAM" "$@"; }}; {script}'], check=True)


def files():
    return {path.name: path.read_bytes() for path in pathlib.Path("camp").iterdir()}


def is_locked():
    return subprocess.run(["flock", "-n", "camp", "true"]).returncode != 0


def ticks_used(process):
    """Its processor time, which shows that it has got on even if the machine is busy."""
    return int(pathlib.Path(f"/proc/{process.pid}/stat").read_text().rpartition(")")[2].split()[11])


pathlib.Path("list").write_text(
    "".join(f"add-bed b{n}\nadd-guest g{n} b{n}\n" for n in range(GUESTS))
)
shell("placements backup init; placements backup add-bed attic; placements backup add-guest Ada attic")

for setup, restore in [
    ("mv first camp", """
        mv camp old; cp -r backup camp
        placements camp add-bed barn; placements camp add-guest Bo barn; placements camp confirm Bo barn
    """),
    ("mv first camp", "cp backup/pages camp/"),
    ("ln -s first camp", "cp -r backup other; ln -sfn other camp"),
]:
    shell(f"rm -rf camp first; placements first init; {setup}")
    with open("list") as lines, subprocess.Popen(
        [*CAMP, "batch"],
        stdin=lines, stdout=subprocess.DEVNULL, stderr=subprocess.PIPE, text=True,
    ) as batch:
        while not is_locked():
            assert batch.poll() is None
        under_way = ticks_used(batch) + 5
        while ticks_used(batch) < under_way:
            assert batch.poll() is None
            time.sleep(0.005)
        batch.send_signal(signal.SIGSTOP)  # So it can't finish first, however slow the rest is.
        try:
            shell(restore)
            restored = files()
        finally:
            batch.send_signal(signal.SIGCONT)
        complaint = batch.stderr.read()

    assert files() == restored, restore
    assert batch.returncode == 3 and "was replaced" in complaint, restore
    shell("placements camp check; placements camp guests | grep Ada")
