#!/usr/bin/env python3
"""Runs 20,000 guests and 9,001 hosts through the built program, and checks them from outside."""
import random

from helpers import checked_placements, rows, run

GUESTS, HOMES, HALL_BEDS = 20_000, 9_000, 2_000


def check(confirmed):
    """Returns the placements, if they keep the rules."""
    bed_of, guest_in = checked_placements(accepts, confirmed)

    staying = {host: [guest_in[bed] for bed in beds_at[host] if bed in guest_in] for host in limits}
    assert all(len(staying[host]) <= limit for host, limit in limits.items())
    assert {row[0]: row[1:4] for row in rows("hosts")} == {
        host: [str(len(staying[host])), str(limit), ", ".join(beds_at[host])]
        for host, limit in limits.items()
    }

    # This is a flow, so it's the largest if no chain leads from a waiting guest to a host with room.
    reached = [guest for guest in accepts if guest not in bed_of]
    assert reached
    seen = set(reached) | confirmed.keys()
    for guest in reached:
        for bed in accepts[guest]:
            if bed in guest_in:
                in_the_way = [guest_in[bed]]
            elif host_of[bed] in staying:
                in_the_way = staying.pop(host_of[bed])
                assert len(in_the_way) == limits[host_of[bed]]
            else:
                continue
            reached.extend(other for other in in_the_way if other not in seen)
            seen.update(in_the_way)

    run("check")
    return bed_of


rng = random.Random(1)
homes = [f"h{n}" for n in range(HOMES)]
beds_at = {host: [f"{host}-{n}" for n in range(3)] for host in homes}
beds_at["hall"] = [f"hall-{n}" for n in range(HALL_BEDS)]
limits = {host: rng.choice([1, 2, 2, 3]) for host in homes} | {"hall": HALL_BEDS // 2}
all_beds = [bed for beds in beds_at.values() for bed in beds]
host_of = {bed: host for host, beds in beds_at.items() for bed in beds}
accepts = {f"g{n}": rng.sample(all_beds, 3) for n in range(GUESTS)}
run("init")
run("batch", lines=(
    [f"add-bed {bed}" for bed in all_beds]
    + [f"add-host {host} {' '.join(beds)}" for host, beds in beds_at.items()]
    + [f"limit {host} {limit}" for host, limit in limits.items()]
    + [f"add-guest {guest} {' '.join(choices)}" for guest, choices in accepts.items()]
))
bed_of = check({})

# A busy day: a tenth of the guests confirm, some are welcomed, and the hall takes half as many.
confirmed = dict(rng.sample(sorted(bed_of.items()), GUESTS // 10))
welcomes = [(rng.choice(homes), guest) for guest in rng.sample(sorted(accepts), GUESTS // 10)]
limits["hall"] //= 2
run("batch", lines=(
    [f"confirm {guest} {bed}" for guest, bed in confirmed.items()]
    + [f"welcome {host} {guest}" for host, guest in welcomes]
    + [f"limit hall {limits['hall']}"]
))
for host, guest in welcomes:
    accepts[guest] += [bed for bed in beds_at[host] if bed not in accepts[guest]]
bed_of = check(confirmed)

# Every unconfirmed guest asks for each of their beds in turn, and gets it if the rules allow.
guest_in = {bed: guest for guest, bed in bed_of.items()}
moves = []
for guest in sorted(bed_of.keys() - confirmed.keys()):
    for wanted in accepts[guest]:
        own, other, host = bed_of[guest], guest_in.get(wanted), host_of[wanted]
        if other and (other in confirmed or own not in accepts[other]):
            continue
        if sum(bed in guest_in for bed in beds_at[host] if bed not in (own, wanted)) == limits[host]:
            continue
        del guest_in[own]
        bed_of[guest], guest_in[wanted] = wanted, guest
        if other:
            bed_of[other], guest_in[own] = own, other
        moves.append(f"move {guest} {wanted}")
assert " moves from " in run("batch", lines=moves)
assert check(confirmed) == bed_of
