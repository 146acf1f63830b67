#!/usr/bin/env python3
"""Runs a camp of 20,000 guests through the built program, and checks the placements from outside."""
import os
import random

from helpers import checked_placements, run

GUESTS, BEDS, CHOICES = 20_000, 19_500, 4


def check(accepts, confirmed):
    """Returns the placements, if they keep the rules."""
    bed_of, guest_in = checked_placements(accepts, confirmed)

    # By Berge's lemma, the most guests are housed if no chain leads from a waiting one to a free bed.
    reached = [guest for guest in accepts if guest not in bed_of]
    assert reached
    seen = set(confirmed.values())
    for guest in reached:
        for bed in accepts[guest]:
            if bed not in seen:
                seen.add(bed)
                assert bed in guest_in
                reached.append(guest_in[bed])

    run("check")
    return bed_of


rng = random.Random(1)
beds = [f"b{n}" for n in range(BEDS)]
accepts = {f"g{n}": rng.sample(beds, CHOICES) for n in range(GUESTS)}
run("init")
run("batch", lines=(
    [f"add-bed {bed}" for bed in beds]
    + [f"add-guest {guest} {' '.join(choices)}" for guest, choices in accepts.items()]
))
bed_of = check(accepts, {})

# A busy day: a tenth of the guests confirm, a twentieth leave, and some hosts drop out.
confirmed = dict(rng.sample(sorted(bed_of.items()), GUESTS // 10))
leaving = set(rng.sample(sorted(accepts.keys() - confirmed.keys()), GUESTS // 20))
closing = set(rng.sample(sorted(set(beds) - set(confirmed.values())), BEDS // 20))
run("batch", lines=(
    [f"confirm {guest} {bed}" for guest, bed in confirmed.items()]
    + [f"remove-guest {guest}" for guest in sorted(leaving)]
    + [f"remove-bed {bed}" for bed in sorted(closing)]
))
accepts = {
    guest: [bed for bed in choices if bed not in closing]
    for guest, choices in accepts.items()
    if guest not in leaving
}
bed_of = check(accepts, confirmed)

# Single edits, which reuse the records that were freed.
size = os.path.getsize("camp/pages")
for n, guest in enumerate(rng.sample(sorted(accepts), 10)):
    run("add-bed", f"sofa{n}", guest)
    accepts[guest].append(f"sofa{n}")
assert bed_of.keys() < check(accepts, confirmed).keys()
assert os.path.getsize("camp/pages") == size
