// The placements. A housed guest and their bed link to each other, and only `link` and `unlink`
// change those links.
part of camp

spec fn has_holder(stored: Records, bed: Bed, held: Holder?) -> Bool {
  if held is some(holder) {
    Id(holder.guest) != root
      and Id(bed) != root
      and are_linked(stored, holder.guest, bed)
      and stored.known(Id(bed), :bed_is_confirmed) is some(mark)
      and holder.is_confirmed == (mark != 0)
  } else {
    stored.known(Id(bed), :bed_guest) == root
  }
}

spec fn are_linked(stored: Records, guest: Guest, bed: Bed) -> Bool {
  stored.known(Id(guest), :guest_bed) == Id(bed) and stored.known(Id(bed), :bed_guest) == Id(guest)
}

// Whether each bed that was confirmed for a guest still is, and for the same one.
pub spec fn keeps_confirmed(before: Camp, after: Camp) -> Bool {
  every bed: Id {
    if before.records.known(bed, :bed_is_confirmed) is some(mark)
        and mark != 0
        and before.records.known(bed, :bed_guest) is some(guest)
        and guest != root {
      after.records.known(bed, :bed_guest) == guest
        and after.records.known(bed, :bed_is_confirmed) is some(now)
        and now != 0
    }
  }
}

// Whether this guest has no confirmed bed now, and nothing else in any record has changed.
pub spec fn releases_only(before: Camp, after: Camp, guest: Guest) -> Bool {
  bed = after.records.known(Id(guest), :guest_bed) else return false
  if bed == root { return only_read(before.records, after.records) }
  are_linked(after.records, guest, Bed(bed))
    and after.records.known(bed, :bed_is_confirmed) == 0
    and only_set(before.records, after.records, bed, :bed_is_confirmed)
}

// Whether each guest who had a bed still has one.
pub spec fn keeps_housed(before: Camp, after: Camp) -> Bool {
  every guest: Guest {
    if Id(guest) != root and is_housed(before.records, guest) { is_housed(after.records, guest) }
  }
}

spec fn is_housed(stored: Records, guest: Guest) -> Bool {
  stored.known(Id(guest), :guest_bed) is some(bed) and are_linked(stored, guest, Bed(bed))
}

// Whether this guest has this bed now, and their old one has whoever had this, or else nobody.
pub spec fn has_moved(before: Camp, after: Camp, guest: Guest, bed: Bed) -> Bool {
  are_linked(after.records, guest, bed)
    and if before.records.known(Id(guest), :guest_bed) is some(from)
        and before.records.known(Id(bed), :bed_guest) is some(other) {
          after.records.known(from, :bed_guest) == other
            and (other == root or after.records.known(other, :guest_bed) == from)
        }
}

// Whether nothing in any record has changed but this guest's placement and this bed's.
pub spec fn moves_only(before: Camp, after: Camp, guest: Guest, bed: Bed) -> Bool {
  every id: Id {
    every field: Field {
      is_kept(before.records, after.records, id, field)
        or (field is :guest_bed and (id == Id(guest) or before.records.known(id, field) == Id(bed)))
        or (field is :bed_guest and (id == Id(bed) or before.records.known(id, field) == Id(guest)))
    }
  }
}

spec fn has_waiting_list(stored: Records, guests: [Guest]) -> Bool {
  Ring.waiting_list.lists(stored, root, guests.map(guest => Id(guest)))
}

pub fn Camp.bed_of(edit self, guest: Guest) -> Bed? {
  claim if succeeds {
    @records.known(Id(guest), :guest_bed) == if result is some(bed) { Id(bed) } else { root }
  }

  // Whatever the file holds, no two guests are read as having one bed.
  claim if succeeds and result is some(bed) {
    Id(guest) != root and are_linked(@records, guest, bed)
  }

  claim only_read(old @records, @records)

  Bed(try @records.mutual_link(Id(guest), :guest_bed, back: :bed_guest))
}

pub fn Camp.holder_of(edit self, bed: Bed) -> Holder? {
  claim if succeeds { has_holder(@records, bed, result) }

  // Nor are two beds read as having one guest.
  claim if succeeds and result is some(holder) { are_linked(@records, holder.guest, bed) }
  claim only_read(old @records, @records)

  guest = Guest(try @records.mutual_link(Id(bed), :bed_guest, back: :guest_bed))
  Holder { guest, is_confirmed: @is_confirmed(bed) }
}

pub fn Camp.is_confirmed(edit self, bed: Bed) -> Bool {
  @records.get(Id(bed), :bed_is_confirmed) != 0
}

pub fn Camp.waiting(edit self) -> List<Guest> {
  claim if succeeds { has_waiting_list(@records, result) }
  claim only_read(old @records, @records)

  Ring.waiting_list.members(edit @records, root).map(id => Guest(id))
}

// Fixes a guest in a bed. If someone else has it, they're displaced, as is anyone for whom its
// host then has no room.
pub fn Camp.confirm(edit self, guest: Guest, bed: Bed) {
  claim if succeeds { keeps_confirmed(old self, self) }

  @check_acceptable(guest, bed)
  if @bed_of(guest) != bed {
    @pick_up(guest)
    if @holder_of(bed) is some(holder) { @displace(holder.guest) }
    @link(guest, bed)
  }

  @records.set(Id(bed), :bed_is_confirmed, 1)
  if @host_of(bed) is some(host) { @keep_limit(host) }
}

// The guest keeps their bed, but chains may move them again.
pub fn Camp.release(edit self, guest: Guest) {
  claim if succeeds { releases_only(old self, self, guest) }

  if @bed_of(guest) is some(bed) { @records.set(Id(bed), :bed_is_confirmed, 0) }
}

// Gives a housed guest another bed. Whoever has it gets theirs in return.
pub fn Camp.move(edit self, guest: Guest, bed: Bed) {
  claim if succeeds { keeps_confirmed(old self, self) }
  claim if succeeds { keeps_housed(old self, self) }
  claim if succeeds { has_moved(old self, self, guest, bed) }
  claim if succeeds { moves_only(old self, self, guest, bed) }

  from = @bed_of(guest) else fail Refusal.has_no_bed(@guest_name(guest))
  if from == bed { return }
  @check_move(guest, from, bed)
  holder = @holder_of(bed)
  spec checked = self
  prove only_read(old @records, checked.records) and are_linked(checked.records, guest, from)
  if holder is some(other) {
    @trade(guest, from, other.guest, bed)
  } else {
    @pick_up(guest)
    @link(guest, bed)
  }

  prove has_moved(checked, self, guest, bed)
  prove moves_only(checked, self, guest, bed)
  prove keeps_housed(checked, self)
}

// Fails with the first reason why this guest can't go from one bed to the other.
fn Camp.check_move(edit self, guest: Guest, from: Bed, to: Bed) {
  claim only_read(old @records, @records)

  @check_unconfirmed(guest, from)
  if @holder_of(to) is some(holder) {
    @check_unconfirmed(holder.guest, to)
    @check_acceptable(guest, to)
    @check_acceptable(holder.guest, from)
  } else {
    @check_acceptable(guest, to)
    if @host_of(to) is some(host) and @host_of(from) != host { @check_room(host) }
  }
}

fn Camp.trade(edit self, named: Guest, from: Bed, other: Guest, to: Bed) {
  proved require are_linked(@records, named, from) and are_linked(@records, other, to)
  proved require from != to and Id(from) != root and Id(to) != root
  claim if succeeds {
    are_linked(@records, named, to) and are_linked(@records, other, from)
  }

  claim if succeeds { keeps_confirmed(old self, self) }
  claim if succeeds { only_traded(old @records, @records, named, from, other, to) }

  @movers.note_trade(named, other)
  @pick_up(named)
  prove are_linked(@records, other, to)
  @pick_up(other)
  prove only_traded(old @records, @records, named, from, other, to)
  @link(named, to)
  prove only_traded(old @records, @records, named, from, other, to)
  @link(other, from)
}

// Whether nothing has changed but the links between these two guests and these two beds.
spec fn only_traded(
  before: Records,
  after: Records,
  named: Guest,
  from: Bed,
  other: Guest,
  to: Bed,
) -> Bool {
  every id: Id {
    every field: Field {
      is_kept(before, after, id, field)
        or (field is :guest_bed and (id == Id(named) or id == Id(other)))
        or (field is :bed_guest and (id == Id(from) or id == Id(to)))
    }
  }
}

fn Camp.check_acceptable(edit self, guest: Guest, bed: Bed) {
  claim only_read(old @records, @records)

  if not @beds_for(guest).has(bed) {
    fail Refusal.not_acceptable(@guest_name(guest), @bed_name(bed))
  }
}

fn Camp.check_unconfirmed(edit self, guest: Guest, bed: Bed) {
  claim if succeeds { @records.known(Id(bed), :bed_is_confirmed) == 0 }
  claim only_read(old @records, @records)

  if @is_confirmed(bed) { fail Refusal.confirmed(@guest_name(guest), @bed_name(bed)) }
}

// A guest who loses a bed goes to the front of the waiting list.
fn Camp.displace(edit self, guest: Guest) {
  claim if succeeds { keeps_confirmed(old self, self) }

  @pick_up(guest)
  Ring.waiting_list.push_front(edit @records, root, Id(guest))
}

// Takes a guest out of their bed, or off the waiting list, and notes where they were.
fn Camp.pick_up(edit self, guest: Guest) {
  claim if succeeds { keeps_confirmed(old self, self) }
  claim every id: Id {
    every field: Field {
      is_kept(old @records, @records, id, field)
        or Ring.waiting_list.has_link(field)
        or (field is :guest_bed and id == Id(guest))
        or (field is :bed_guest
          and (old @records).known(id, field) == Id(guest)
          and Id(guest) != root)
    }
  }

  claim if succeeds and (old @records).known(Id(guest), :guest_bed) is some(had) and had != root {
    @records.known(had, :bed_guest) == root and every id: Id {
      every field: Field {
        is_kept(old @records, @records, id, field)
          or (field is :guest_bed and id == Id(guest))
          or (field is :bed_guest and id == had)
      }
    }
  }

  bed = @bed_of(guest)
  @note_pick_up(guest, bed)
  if bed is some(had) {
    @unlink(guest, had)
  } else {
    Ring.waiting_list.remove(edit @records, root, Id(guest))
  }
}

fn Camp.link(edit self, guest: Guest, bed: Bed) {
  claim if succeeds { are_linked(@records, guest, bed) }

  // Only those two links change, and only if they were empty.
  claim every id: Id {
    every field: Field {
      is_kept(old @records, @records, id, field)
        or ((old @records).known(id, field) == root
          and ((field is :guest_bed and id == Id(guest))
            or (field is :bed_guest and id == Id(bed))))
    }
  }

  if @holder_of(bed) is not none or @bed_of(guest) is not none {
    panic("a guest and a bed are only linked while both are free")
  }

  @records.set_link(Id(guest), :guest_bed, Id(bed))
  @records.set_link(Id(bed), :bed_guest, Id(guest))
  @adjust_guest_count(bed, 1)
}

// No placement ends in any other way, so this protects the confirmed ones from every edit.
fn Camp.unlink(edit self, guest: Guest, bed: Bed) {
  @check_unconfirmed(guest, bed)
  @records.set_link(Id(guest), :guest_bed, none)
  @records.set_link(Id(bed), :bed_guest, none)
  @adjust_guest_count(bed, -1)
}
