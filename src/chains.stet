// Joins the search to the records. It reads them for a plan, and writes the plan's chains back.
part of camp

// Searches for chains, and changes nothing.
pub fn Camp.search(edit self) -> Plan {
  claim if succeeds { is_plan_for(result, self) }
  claim only_read(old @records, @records)

  plan.house(@waiting(), edit self) catch plan.Unsound(wrong) {
    fail Damaged {
      what: match wrong {
        :in_two_places(guest) => "the guest in record {guest} is in two places"
        :over_limit(host) => "the host in record {host} is over their limit"
        :beds_disagree(host) => "the host in record {host} and their beds don't agree"
      },
    }
  }
}

// Whether this is a finished search of the camp as it is now, from its whole waiting list.
spec fn is_plan_for(chains: Plan, camp: Camp) -> Bool {
  plan.is_finished(chains)
    and plan.is_read_from(chains, camp)
    and plan.empties_no_bed(chains)
    and any waiting: List<Guest> {
      has_waiting_list(camp.records, waiting) and chains.waiting == Set.of(waiting)
    }
}

// Completes the edit, by flipping the links of the chains that `search` found. Returns everyone
// whom the edit or its chains have moved, from their first bed to the one that they have now.
pub fn Camp.carry_out(edit self, chains: Plan) -> List<Move> {
  proved require is_plan_for(chains, self)
  claim if succeeds { has_placements_of(@records, chains) }
  claim only_moved(old @records, @records, chains)

  turns = @movers.turns(chains.moved)
  @flip_links(chains)
  @records.stamp()
  @take_moves(turns)
}

fn Camp.flip_links(edit self, chains: Plan) {
  proved require plan.is_read_from(chains, self) and plan.empties_no_bed(chains)
  claim if succeeds { has_placements_of(@records, chains) }
  claim only_moved(old @records, @records, chains)

  for guest in chains.moved {
    invariant only_moved(old @records, @records, chains)
    invariant every bed, held in chains.stored {
      if held is some(holder) and (_rest.has(holder.guest) or not chains.moved.has(holder.guest)) {
        Id(holder.guest) != root and Id(bed) != root and are_linked(@records, holder.guest, bed)
      } else {
        @records.known(Id(bed), :bed_guest) == root
      }
    }

    spec before = @records
    @pick_up(guest)
    prove every bed: Bed {
      if Id(bed) != root and are_linked(before, guest, bed) {
        @records.known(Id(bed), :bed_guest) == root
      }
    }
  }

  for guest in chains.moved {
    invariant only_moved(old @records, @records, chains)
    invariant every done in chains.moved {
      _rest.has(done) or are_linked(@records, done, chains.bed_of[done])
    }

    invariant every bed, _ in chains.stored {
      @records.known(Id(bed), :bed_guest)
        == if chains.guest_in.get(bed) is some(done) and not _rest.has(done) {
          Id(done)
        } else {
          root
        }
    }

    @link(guest, chains.bed_of[guest])
  }
}

// Whether each guest who moves is linked with their new bed, and each bed that the search read has
// the plan's guest, or nobody if the plan leaves it free.
spec fn has_placements_of(stored: Records, chains: Plan) -> Bool {
  (every guest in chains.moved { are_linked(stored, guest, chains.bed_of[guest]) })
    and every bed, _ in chains.stored {
      stored.known(Id(bed), :bed_guest)
        == if chains.guest_in.get(bed) is some(guest) { Id(guest) } else { root }
    }
}

// Whether nothing has changed but the waiting list, and the links between the guests who move and
// the beds that they leave or take. So each pairing, name and confirmation is as it was.
spec fn only_moved(before: Records, after: Records, chains: Plan) -> Bool {
  every id: Id {
    every field: Field {
      is_kept(before, after, id, field)
        or Ring.waiting_list.has_link(field)
        or (field is :guest_bed and chains.moved.has(Guest(id)))
        or (field is :bed_guest
          and before.known(id, field) is some(had)
          and if had == root { chains.guest_in.has(Bed(id)) } else { chains.moved.has(Guest(had)) })
    }
  }
}

// Once a plan is carried out, each bed that a guest moved to has no limit, or else the records have
// its host within theirs.
pub proof fn no_chain_overfills_a_host(before: Camp, after: Records, chains: Plan, guest: Guest) {
  require is_plan_for(chains, before) and chains.moved.has(guest)
  require has_placements_of(after, chains) and only_moved(before.records, after, chains)
  claim is_unlimited(after, chains.bed_of[guest]) or any _, home in chains.homes {
    has_home(after, home)
      and home.beds.has(chains.bed_of[guest])
      and home.beds.count(bed => after.known(Id(bed), :bed_guest) != root) <= home.limit
  }

  prove chains.stored.has(chains.bed_of[guest])

  if chains.host_of.get(chains.bed_of[guest]) is some(host) {
    home = chains.homes[host]
    prove has_home(before.records, home)
    prove has_home(after, home)
    prove every bed in home.beds { chains.stored.has(bed) }
    prove home.beds.count(bed => after.known(Id(bed), :bed_guest) != root)
      <= home.beds.count(bed => chains.guest_in.has(bed))
  }
}

// No placement that the records allow leaves fewer guests without a bed. However many of the
// waiting list the plan leaves out, the rival leaves out as many of the stuck guests.
pub proof fn no_placement_houses_more(camp: Camp, chains: Plan, rival: Map<Guest, Bed>) {
  require is_plan_for(chains, camp)
  require every guest, bed in rival {
    every other, other_bed in rival { guest == other or bed != other_bed }
  }

  require every guest, bed in rival {
    every beds: List<Bed> {
      if has_pairings(camp.records, guest, beds) { beds.has(bed) }
    }
  }

  require every bed: Bed {
    every holder: Holder {
      if has_holder(camp.records, bed, holder) and holder.is_confirmed {
        rival.get(holder.guest) == bed
      }
    }
  }

  require every home: Home {
    if has_home(camp.records, home) { plan.keeps_limit(rival, home) }
  }

  claim chains.stuck.keys().count(guest => not rival.has(guest))
    >= chains.waiting.keys().count(guest => not chains.bed_of.has(guest))

  plan.houses_the_most(chains, rival)
}

Camp is plan.Store {
  spec fn has_pairings(self, guest: Guest, beds: [Bed]) -> Bool {
    has_pairings(@records, guest, beds)
  }

  spec fn has_holder(self, bed: Bed, holder: Holder?) -> Bool { has_holder(@records, bed, holder) }
  spec fn has_home(self, home: Home) -> Bool { has_home(@records, home) }
  spec fn is_unlimited(self, bed: Bed) -> Bool { is_unlimited(@records, bed) }
  spec fn is_unchanged_since(self, earlier: Camp) -> Bool { only_read(earlier.records, @records) }

  fn read_pairings(edit self, guest: Guest) -> List<Bed> fails Damaged | Replaced | io.Error {
    @beds_for(guest)
  }

  fn read_holder(edit self, bed: Bed) -> Holder? fails Damaged | Replaced | io.Error {
    @holder_of(bed)
  }

  fn read_home(edit self, bed: Bed) -> Home? fails Damaged | Replaced | io.Error { @home_of(bed) }
}

proof fn reads_keep_pairings(before: Records, after: Records, guest: Guest, beds: [Bed]) {
  about only_read(before, after), has_pairings(before, guest, beds)
  claim if only_read(before, after) and has_pairings(before, guest, beds) {
    has_pairings(after, guest, beds)
  }

  prove every pairings: List<Id> {
    if only_read(before, after) and are_pairings(before, guest, pairings, beds) {
      are_pairings(after, guest, pairings, beds)
    }
  }
}
