// The proof that a finished plan houses as many guests as possible. None of this is compiled.
part of plan

// No other way to place the guests leaves fewer of them without a bed than a finished plan does.
// The rival may move anyone but the confirmed guests, and may give any bed to a guest who wasn't
// read.
pub proof fn houses_the_most(plan: Plan, rival: Map<Guest, Bed>) {
  require is_finished(plan)
  require every guest, bed in rival {
    every other, other_bed in rival { guest == other or bed != other_bed }
  }

  require every guest, bed in rival {
    if plan.acceptable.get(guest) is some(beds) { beds.has(bed) }
  }

  require every guest in plan.confirmed { rival.get(guest) == plan.bed_of.get(guest) }
  claim plan.stuck.keys().count(guest => not rival.has(guest))
    >= plan.waiting.keys().count(guest => not plan.bed_of.has(guest))

  // Whichever stuck guest the rival houses takes the bed of a stuck guest whom the plan houses.
  stuck = plan.stuck.keys()
  housed_by_plan = stuck.filter(guest => plan.bed_of.has(guest))
  housed_by_rival = stuck.filter(guest => rival.has(guest))
  prove every guest in housed_by_rival {
    housed_by_plan.has(displaced(plan, rival, guest))
      and plan.bed_of.get(displaced(plan, rival, guest)) == rival.get(guest)
  } by {
    prove plan.stuck.has(guest) and rival.has(guest)
    bed = rival[guest]
    prove plan.acceptable[guest].has(bed)
    prove plan.guest_in.has(bed)
    holder = plan.guest_in[bed]
    prove plan.bed_of.get(holder) == bed
    prove if plan.confirmed.has(holder) { rival.get(holder) == bed and holder == guest }
    prove plan.stuck.has(holder)
    prove stuck.has(holder)
  }

  prove housed_by_rival.all_distinct(guest => guest)
  pigeonhole(housed_by_rival, guest => displaced(plan, rival, guest), housed_by_plan)

  // Everyone whom the plan leaves waiting is stuck.
  left_waiting = plan.waiting.keys().filter(guest => not plan.bed_of.has(guest))
  stuck_waiting = stuck.filter(guest => not plan.bed_of.has(guest))
  prove left_waiting.all_distinct(guest => guest) by {
    filtered_keys_differ(plan.waiting, guest => not plan.bed_of.has(guest))
  }

  prove every guest in left_waiting { stuck_waiting.has(guest) } by {
    prove plan.waiting.has(guest) and not plan.bed_of.has(guest)
    prove plan.stuck.has(guest)
    prove stuck.has(guest)
  }

  pigeonhole(left_waiting, guest => guest, stuck_waiting)
}

proof fn filtered_keys_differ(guests: Set<Guest>, keep: fn(Guest) -> Bool) {
  claim guests.keys().filter(keep).all_distinct(guest => guest)
}

// The guest that the plan has in the bed that the rival gives to `guest`.
spec fn displaced(plan: Plan, rival: Map<Guest, Bed>, guest: Guest) -> Guest {
  if rival.get(guest) is some(bed) and plan.guest_in.get(bed) is some(holder) {
    holder
  } else {
    guest
  }
}
