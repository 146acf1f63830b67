"""What the scripts share. This has no #! line, so it isn't run as one of them."""
import os
import subprocess

CAMP = [os.environ["PROGRAM"], "camp"]


def run(*words, lines=(), timeout=None):
    """Runs a command that has to succeed, with these lines as its input. Returns what it prints."""
    return subprocess.run(
        [*CAMP, *words],
        input="".join(f"{line}\n" for line in lines),
        text=True, stdout=subprocess.PIPE, check=True, timeout=timeout,
    ).stdout


def rows(listing):
    return [line.split("\t") for line in run(listing).splitlines()]


def checked_placements(accepts, confirmed):
    """Returns each housed guest's bed and each taken bed's guest, if `guests` lists just these
    pairings, and its placements keep to them and to the confirmations."""
    guests = rows("guests")
    assert {guest: beds.split(", ") if beds else [] for guest, _, _, beds in guests} == accepts
    bed_of = {guest: bed for guest, _, bed, _ in guests if bed}
    guest_in = {bed: guest for guest, bed in bed_of.items()}
    assert len(guest_in) == len(bed_of)
    assert all(bed in accepts[guest] for guest, bed in bed_of.items())
    assert all(bed_of[guest] == bed for guest, bed in confirmed.items())
    return bed_of, guest_in
