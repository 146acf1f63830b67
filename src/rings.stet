// Circular, doubly linked lists of records. A ring's owner links to its first member, so either end
// can be added to, and any member removed, by changing a few links.
import ./pages { Damaged }
import ./records { Field, Id, Records, is_kept, keeps_beds, only_read, root }

// The root owns the waiting list. Each other ring is named for its owner, and then its members.
pub table Ring   | first: Field    | next: Field         | previous: Field {
  waiting_list   | :first_waiting  | :next_waiting       | :previous_waiting
  guest_pairings | :guest_pairings | :next_guest_pairing | :previous_guest_pairing
  bed_pairings   | :bed_pairings   | :next_bed_pairing   | :previous_bed_pairing
  host_beds      | :host_beds      | :next_host_bed      | :previous_host_bed
  guest_welcomes | :guest_welcomes | :next_guest_welcome | :previous_guest_welcome
  host_welcomes  | :host_welcomes  | :next_host_welcome  | :previous_host_welcome
}

// Whether these are all the members that the links lead through, in order.
pub spec fn Ring.lists(self, records: Records, owner: Id, members: [Id]) -> Bool {
  if members.last() is some(last) {
    @begins_with(records, owner, members) and records.known(last, @next) == members[0]
  } else {
    records.known(owner, @first) == root
  }
}

// Only one list fits, so a proof about `lists` can't be met by a part of a ring.
pub proof fn has_one_list(ring: Ring, records: Records, owner: Id, one: [Id], other: [Id]) {
  require ring.lists(records, owner, one) and ring.lists(records, owner, other)
  claim one == other

  prove every at in 0..min(one.size, other.size) { one[at] == other[at] }
}

spec fn Ring.begins_with(self, records: Records, owner: Id, members: [Id]) -> Bool {
  members.first() is some(first)
    and first != root
    and records.known(owner, @first) == first
    and every at in 1..members.size {
      records.known(members[at - 1], @next) == members[at] and members[at] != first
    }
}

pub spec fn Ring.has_link(self, field: Field) -> Bool {
  field == @first or field == @next or field == @previous
}

pub fn Ring.push_back(self, edit records: Records, owner: Id, member: Id) {
  claim if succeeds { keeps_beds(old records, records) }

  if records.link(owner, @first) is some(first) {
    @join(edit records, records.get(first, @previous), member)
    @join(edit records, member, first)
  } else {
    @join(edit records, member, member)
    records.set_link(owner, @first, member)
  }
}

pub fn Ring.push_front(self, edit records: Records, owner: Id, member: Id) {
  @push_back(edit records, owner, member)
  records.set_link(owner, @first, member)
}

pub fn Ring.remove(self, edit records: Records, owner: Id, member: Id) {
  // Only this ring's links change.
  claim every id: Id {
    every field: Field { @has_link(field) or is_kept(old records, records, id, field) }
  }

  claim keeps_beds(old records, records)

  next = @after(edit records, member)
  @join(edit records, records.get(member, @previous), next)
  if records.link(owner, @first) == member {
    records.set_link(owner, @first, if next == member { none } else { next })
  }

  records.set_link(member, @next, none)
  records.set_link(member, @previous, none)
}

pub fn Ring.members(self, edit records: Records, owner: Id) -> List<Id> {
  claim if succeeds { @lists(records, owner, result) }
  claim only_read(old records, records)

  first = records.link(owner, @first) else return []
  var members = List<Id>(), member = first
  loop {
    invariant only_read(old records, records) and @begins_with(records, owner, members + [member])
    invariant records.known(owner, @first) == first

    members.push(member)
    member = @after(edit records, member)
    if member == first { return members }
  }
}

// Checking the link back also means that a walk always returns to where it began.
fn Ring.after(self, edit records: Records, member: Id) -> Id {
  claim if succeeds { records.known(member, @next) == result }
  claim only_read(old records, records)

  next = records.get(member, @next)
  if records.link(next, @previous) != member {
    fail Damaged { what: "record {next} doesn't link back to record {member}" }
  }

  next
}

fn Ring.join(self, edit records: Records, left: Id, right: Id) {
  records.set_link(left, @next, right)
  records.set_link(right, @previous, left)
}
