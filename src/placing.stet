// The placements. A housed guest and their bed link to each other, and only `link` and `unlink`
// change those links.
part of camp

// A guest whose bed isn't the one that they had before the edit.
pub data Move { guest: Name, from: Name?, to: Name? }

pub fn Camp.bed_of(edit self, guest: Guest) -> Bed? {
  Bed(try @records.link(Id(guest), :guest_bed))
}

pub fn Camp.holder_of(edit self, bed: Bed) -> Holder? {
  Holder { guest: Guest(try @records.link(Id(bed), :bed_guest)), is_confirmed: false }
}

pub fn Camp.waiting(edit self) -> List<Guest> {
  Ring.waiting_list.members(edit @records, root).map(id => Guest(id))
}

// Searches for chains, and changes nothing.
pub fn Camp.search(edit self) -> Plan {
  plan.house(@waiting(), guest => @choices_for(guest)) catch plan.InTwoPlaces(wrong) {
    fail Damaged { what: "the guest in record {wrong.guest} is in two places" }
  }
}

// Flips the links of the chains that `search` found, and returns who moved.
pub fn Camp.carry_out(edit self, chains: Plan) -> List<Move> {
  var moves = List<Move>()
  for guest in chains.moved {
    from = @bed_of(guest).map(bed => @bed_name(bed))
    moves.push(Move { guest: @guest_name(guest), from, to: @bed_name(chains.bed_of[guest]) })
    if @bed_of(guest) is none {
      Ring.waiting_list.remove(edit @records, root, Id(guest))
    } else {
      @unlink(guest)
    }
  }

  for guest in chains.moved { @link(guest, chains.bed_of[guest]) }
  moves
}

fn Camp.choices_for(edit self, guest: Guest) -> List<Choice> {
  @beds_for(guest).map(bed => Choice { bed, holder: @holder_of(bed) })
}

fn Camp.link(edit self, guest: Guest, bed: Bed) {
  if @holder_of(bed) is not none or @bed_of(guest) is not none {
    panic("a guest and a bed are only linked while both are free")
  }

  @records.set_link(Id(guest), :guest_bed, Id(bed))
  @records.set_link(Id(bed), :bed_guest, Id(guest))
}

fn Camp.unlink(edit self, guest: Guest) {
  bed = @bed_of(guest) else panic("only a housed guest is unlinked")
  if @holder_of(bed)?.guest != guest {
    fail Damaged { what: "record {bed} doesn't link back to record {guest}" }
  }

  @records.set_link(Id(guest), :guest_bed, none)
  @records.set_link(Id(bed), :bed_guest, none)
}
