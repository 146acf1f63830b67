// The proof that a finished plan houses as many guests as possible. None of this is compiled.
part of plan

// No other way to place the guests leaves fewer of them without a bed than a finished plan does.
// The rival has to keep the limits. It may move anyone but the confirmed guests, and may give any
// bed to a guest who wasn't read.
pub proof fn houses_the_most(plan: Plan, rival: Map<Guest, Bed>) {
  require is_finished(plan)
  require every guest, bed in rival {
    every other, other_bed in rival { guest == other or bed != other_bed }
  }

  require every guest, bed in rival {
    if plan.acceptable.get(guest) is some(beds) { beds.has(bed) }
  }

  require every guest in plan.confirmed { rival.get(guest) == plan.bed_of.get(guest) }
  require every _, home in plan.homes { keeps_limit(rival, home) }
  claim plan.stuck.keys().count(guest => not rival.has(guest))
    >= plan.waiting.keys().count(guest => not plan.bed_of.has(guest))

  // Whichever stuck guest the rival houses takes the place of a stuck guest whom the plan houses.
  stuck = plan.stuck.keys()
  housed_by_plan = stuck.filter(guest => plan.bed_of.has(guest))
  housed_by_rival = stuck.filter(guest => rival.has(guest))
  prove every guest in housed_by_rival {
    housed_by_plan.has(displaced(plan, rival, guest))
      and replaced_by(plan, rival, displaced(plan, rival, guest)) == rival.get(guest)
  } by {
    prove plan.stuck.has(guest) and rival.has(guest)
    displaces_a_stuck_guest(plan, rival, guest)
    prove stuck.has(displaced(plan, rival, guest))
  }

  prove housed_by_rival.all_distinct(guest => guest)
  pigeonhole(housed_by_rival, guest => displaced(plan, rival, guest), housed_by_plan)

  // Everyone whom the plan leaves waiting is stuck.
  left_waiting = plan.waiting.keys().filter(guest => not plan.bed_of.has(guest))
  stuck_waiting = stuck.filter(guest => not plan.bed_of.has(guest))
  prove left_waiting.all_distinct(guest => guest) by {
    filtered_keys_differ(plan.waiting, guest => not plan.bed_of.has(guest))
  }

  prove every guest in left_waiting { stuck_waiting.has(guest) } by {
    prove plan.waiting.has(guest) and not plan.bed_of.has(guest)
    prove plan.stuck.has(guest)
    prove stuck.has(guest)
  }

  pigeonhole(left_waiting, guest => guest, stuck_waiting)
}

proof fn filtered_keys_differ(guests: Set<Guest>, keep: fn(Guest) -> Bool) {
  claim guests.keys().filter(keep).all_distinct(guest => guest)
}

pub spec fn keeps_limit(rival: Map<Guest, Bed>, home: Home) -> Bool {
  home.beds.count(bed => fills(rival, bed)) <= home.limit
}

pub spec fn fills(rival: Map<Guest, Bed>, bed: Bed) -> Bool {
  opaque
  any _, taken in rival { taken == bed }
}

// The beds in a home that only the rival fills, and those that only the plan does.
spec fn gained(plan: Plan, rival: Map<Guest, Bed>, home: Home) -> [Bed] {
  home.beds.filter(bed => fills(rival, bed) and not plan.guest_in.has(bed))
}

spec fn lost(plan: Plan, rival: Map<Guest, Bed>, home: Home) -> [Bed] {
  home.beds.filter(bed => plan.guest_in.has(bed) and not fills(rival, bed))
}

// The bed that has the same position in `to` as this one has in `from`.
spec fn counterpart(bed: Bed, from: [Bed], to: [Bed]) -> Bed? { to.get(try from.find(bed)) }

spec fn home_with(plan: Plan, bed: Bed) -> Home? { plan.homes.get(try plan.host_of.get(bed)) }

// The guest that the plan has in the bed that the rival gives to `guest`. If the plan leaves that
// free, its host is full, so each bed that the rival gains there is paired with one that it loses.
spec fn displaced(plan: Plan, rival: Map<Guest, Bed>, guest: Guest) -> Guest {
  opaque
  bed = rival.get(guest) else return guest
  if plan.guest_in.get(bed) is some(holder) { return holder }
  home = home_with(plan, bed) else return guest
  left = counterpart(bed, gained(plan, rival, home), lost(plan, rival, home)) else return guest
  plan.guest_in.get(left) else guest
}

// This leads back from a displaced guest to the rival's bed, so nobody is displaced twice.
spec fn replaced_by(plan: Plan, rival: Map<Guest, Bed>, holder: Guest) -> Bed? {
  opaque
  bed = try plan.bed_of.get(holder)
  if fills(rival, bed) { return bed }
  home = try home_with(plan, bed)
  counterpart(bed, lost(plan, rival, home), gained(plan, rival, home))
}

proof fn displaces_a_stuck_guest(plan: Plan, rival: Map<Guest, Bed>, guest: Guest) {
  require plan.stuck.has(guest)
    and rival.get(guest) is some(bed)
    and plan.acceptable[guest].has(bed)
  require every other, bed in rival { other == guest or rival.get(guest) != bed }
  require every fixed in plan.confirmed { rival.get(fixed) == plan.bed_of.get(fixed) }
  require every _, home in plan.homes { keeps_limit(rival, home) }
  claim plan.stuck.has(displaced(plan, rival, guest))
    and plan.bed_of.has(displaced(plan, rival, guest))
  claim replaced_by(plan, rival, displaced(plan, rival, guest)) == rival.get(guest)

  bed = rival[guest]
  prove fills(rival, bed)
  if not plan.guest_in.has(bed) {
    host = plan.host_of[bed]
    prove plan.stuck_hosts.has(host)
    home = plan.homes[host]
    (new, gone) = (gained(plan, rival, home), lost(plan, rival, home))

    // The plan fills this host, so the rival loses at least as many beds there as it gains.
    prove guests_in(home, plan.guest_in) == home.limit
    counts_differ(home.beds, other => fills(rival, other), other => plan.guest_in.has(other))
    prove new.size <= gone.size
    filtered_beds_differ(home.beds, other => plan.guest_in.has(other) and not fills(rival, other))
    has_a_counterpart(bed, new, gone)
    left = counterpart(bed, new, gone) else bed
    prove home.beds.has(left) and plan.guest_in.has(left) and not fills(rival, left)
    prove plan.host_of.get(left) == host
    holder = plan.guest_in[left]
    prove plan.bed_of.get(holder) == left

    // The rival moves that guest, so they aren't confirmed.
    prove rival.get(holder) != left
    prove plan.stuck.has(holder)
    prove displaced(plan, rival, guest) == holder
  }
}

proof fn counts_differ(beds: [Bed], one: fn(Bed) -> Bool, other: fn(Bed) -> Bool) {
  claim beds.count(one) - beds.count(other)
    == beds.filter(bed => one(bed) and not other(bed)).size
      - beds.filter(bed => other(bed) and not one(bed)).size
}

proof fn filtered_beds_differ(beds: [Bed], keep: fn(Bed) -> Bool) {
  require beds.all_distinct(bed => bed)
  claim beds.filter(keep).all_distinct(bed => bed)
}

proof fn has_a_counterpart(bed: Bed, from: [Bed], to: [Bed]) {
  require from.has(bed) and from.size <= to.size and to.all_distinct(other => other)
  claim counterpart(bed, from, to) is some(found)
    and to.has(found)
    and counterpart(found, to, from) == bed
}
