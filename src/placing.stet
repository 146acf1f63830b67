// The placements. A housed guest and their bed link to each other, and only `link` and `unlink`
// change those links.
part of camp

// A guest whose bed isn't the one that they had before the edit.
pub data Move { guest: Name, from: Name?, to: Destination }
pub type Destination = bed(Name) | waiting_list | gone

pub fn Camp.bed_of(edit self, guest: Guest) -> Bed? {
  Bed(try @records.link(Id(guest), :guest_bed))
}

pub fn Camp.holder_of(edit self, bed: Bed) -> Holder? {
  claim if succeeds { has_holder(@records, bed, result) }
  claim only_read(old @records, @records)

  Holder { guest: Guest(try @records.link(Id(bed), :bed_guest)), is_confirmed: @is_confirmed(bed) }
}

pub fn Camp.is_confirmed(edit self, bed: Bed) -> Bool {
  @records.get(Id(bed), :bed_is_confirmed) != 0
}

pub fn Camp.waiting(edit self) -> List<Guest> {
  Ring.waiting_list.members(edit @records, root).map(id => Guest(id))
}

// Fixes a guest in a bed. If someone else has it, they're displaced.
pub fn Camp.confirm(edit self, guest: Guest, bed: Bed) {
  if not @beds_for(guest).has(bed) {
    fail Refusal.not_acceptable(@guest_name(guest), @bed_name(bed))
  }

  if @bed_of(guest) != bed {
    @pick_up(guest)
    if @holder_of(bed) is some(holder) { @displace(holder.guest) }
    @link(guest, bed)
  }

  @records.set(Id(bed), :bed_is_confirmed, 1)
}

// The guest keeps their bed, but chains may move them again.
pub fn Camp.release(edit self, guest: Guest) {
  if @bed_of(guest) is some(bed) { @records.set(Id(bed), :bed_is_confirmed, 0) }
}

// Searches for chains, and changes nothing.
pub fn Camp.search(edit self) -> Plan {
  plan.house(@waiting(), edit self) catch plan.InTwoPlaces(wrong) {
    fail Damaged { what: "the guest in record {wrong.guest} is in two places" }
  }
}

// Flips the links of the chains that `search` found. Returns everyone whom the edit or its chains
// have moved, from the bed that they had at first to the one that they have now.
pub fn Camp.carry_out(edit self, chains: Plan) -> List<Move> {
  displaced = @origins.keys().filter(guest => not chains.moved.has(guest))
  for guest in chains.moved { @pick_up(guest) }
  for guest in chains.moved { @link(guest, chains.bed_of[guest]) }

  moves = (displaced + chains.moved.keys()).filter_map(guest => @move_of(guest))
  @origins.clear()
  replace(edit @departures, []) + moves
}

// Returns none if the guest has ended up where they began.
fn Camp.move_of(edit self, guest: Guest) -> Move? {
  from = copy @origins[guest]
  now = @bed_of(guest).map(bed => @bed_name(bed))
  if now == from { return none }
  Move {
    guest: @guest_name(guest),
    from,
    to: if now is some(bed) { :bed(bed) } else { :waiting_list },
  }
}

// A guest who loses a bed goes to the front of the waiting list.
fn Camp.displace(edit self, guest: Guest) {
  @pick_up(guest)
  Ring.waiting_list.push_front(edit @records, root, Id(guest))
}

// Takes a guest out of their bed, or off the waiting list, and notes where they were.
fn Camp.pick_up(edit self, guest: Guest) {
  bed = @bed_of(guest)
  if not @origins.has(guest) { @origins[guest] = bed.map(had => @bed_name(had)) }
  if bed is some(had) {
    @unlink(guest, had)
  } else {
    Ring.waiting_list.remove(edit @records, root, Id(guest))
  }
}

Camp is plan.Store {
  spec fn has_pairings(self, guest: Guest, beds: [Bed]) -> Bool {
    has_pairings(@records, guest, beds)
  }

  spec fn has_holder(self, bed: Bed, holder: Holder?) -> Bool { has_holder(@records, bed, holder) }
  spec fn is_unchanged_since(self, earlier: Camp) -> Bool { only_read(earlier.records, @records) }

  fn choices_for(edit self, guest: Guest) -> List<Choice> fails Damaged | io.Error {
    beds = @beds_for(guest)
    var choices = List<Choice>()
    choices.reserve(beds.size)
    for at, bed in beds {
      invariant only_read(old @records, @records) and has_pairings(@records, guest, beds)
      invariant choices.map(choice => choice.bed) == beds[..at]
      invariant every choice in choices { has_holder(@records, choice.bed, choice.holder) }

      choices.push(Choice { bed, holder: @holder_of(bed) })
    }

    choices
  }
}

spec fn has_holder(stored: Records, bed: Bed, held: Holder?) -> Bool {
  if held is some(holder) {
    Id(holder.guest) != root
      and stored.known(Id(bed), :bed_guest) == Id(holder.guest)
      and stored.known(Id(bed), :bed_is_confirmed) is some(mark)
      and holder.is_confirmed == (mark != 0)
  } else {
    stored.known(Id(bed), :bed_guest) == root
  }
}

proof fn reads_keep_pairings(before: Records, after: Records, guest: Guest, beds: [Bed]) {
  about only_read(before, after), has_pairings(before, guest, beds)
  claim if only_read(before, after) and has_pairings(before, guest, beds) {
    has_pairings(after, guest, beds)
  }

  prove every pairings: List<Id> {
    if only_read(before, after) and are_pairings(before, guest, pairings, beds) {
      are_pairings(after, guest, pairings, beds)
    }
  }
}

fn Camp.link(edit self, guest: Guest, bed: Bed) {
  if @holder_of(bed) is not none or @bed_of(guest) is not none {
    panic("a guest and a bed are only linked while both are free")
  }

  @records.set_link(Id(guest), :guest_bed, Id(bed))
  @records.set_link(Id(bed), :bed_guest, Id(guest))
}

// No placement ends in any other way, so this protects the confirmed ones from every edit.
fn Camp.unlink(edit self, guest: Guest, bed: Bed) {
  if @holder_of(bed)?.guest != guest {
    fail Damaged { what: "record {bed} doesn't link back to record {guest}" }
  }

  if @is_confirmed(bed) { fail Refusal.confirmed(@guest_name(guest), @bed_name(bed)) }
  @records.set_link(Id(guest), :guest_bed, none)
  @records.set_link(Id(bed), :bed_guest, none)
}
