// Reads every page, and checks all that the other modules take for granted about the records.
part of camp

pub data Census { guests: Int, housed: Int, confirmed: Int, beds: Int, pairings: Int }

// Fails with `Damaged` at the first thing that's wrong.
pub fn Camp.audit(edit self) -> Census {
  guests = @guests()
  beds = @beds()
  hosts = @hosts()
  var used: List<Id> = [root] + guests.map(guest => Id(guest)) + beds.map(bed => Id(bed))
  used.append(@audit_names(:guests, :guest_name))
  used.append(@audit_names(:beds, :bed_name))
  used.append(hosts.map(host => Id(host)) + @audit_names(:hosts, :host_name))
  pairings = @audit_pairings(guests, beds)
  @records.audit(used + pairings + @audit_welcomes(guests, hosts))

  @audit_placements(guests, beds)
  @audit_hosts(hosts, beds)
  @audit_chains(hosts, beds)
  Census {
    guests: guests.size,
    housed: guests.count(guest => @bed_of(guest) is not none),
    confirmed: beds.count(bed => @is_confirmed(bed)),
    beds: beds.size,
    pairings: pairings.size,
  }
}

fn insist(is_true: Bool, otherwise: Str) {
  if not is_true { fail Damaged { what: otherwise } }
}

// Returns the records that the index and its names take up.
fn Camp.audit_names(edit self, index: Index, name_field: records.Field) -> List<Id> {
  var used = List<Id>()
  for node in index.nodes(edit @records) {
    owner = @records.get(node, :name_owner)
    name = names.read(edit @records, node)
    insist(@records.link(owner, name_field) == node, "{name} isn't its record's name")
    insist(index.find(edit @records, name) == owner, "{name} can't be found by name")
    used.push(node)
    used.append(names.pieces(edit @records, node))
  }

  used
}

// Returns the pairings' records.
fn Camp.audit_pairings(edit self, guests: [Guest], beds: [Bed]) -> List<Id> {
  var of_guests = List<Id>(), of_beds = List<Id>()
  for guest in guests {
    ring = Ring.guest_pairings.members(edit @records, Id(guest))
    insist(ring.all(id => @paired_guest(id) == guest), "a guest has another's pairing")
    insist(Set.of(@beds_for(guest)).size == ring.size, "a pairing is there twice")
    of_guests.append(ring)
  }

  for bed in beds {
    ring = Ring.bed_pairings.members(edit @records, Id(bed))
    insist(ring.all(id => @paired_bed(id) == bed), "a bed has another's pairing")
    of_beds.append(ring)
  }

  insist(of_guests.sorted() == of_beds.sorted(), "the guests and the beds have different pairings")
  of_guests
}

// Returns the welcomes' records.
fn Camp.audit_welcomes(edit self, guests: [Guest], hosts: [Host]) -> List<Id> {
  var for_guests = List<Id>(), by_hosts = List<Id>()
  for guest in guests {
    ring = Ring.guest_welcomes.members(edit @records, Id(guest))
    insist(ring.all(id => @welcomed_guest(id) == guest), "a guest has another's welcome")
    for_guests.append(ring)
  }

  for host in hosts {
    ring = Ring.host_welcomes.members(edit @records, Id(host))
    insist(ring.all(id => @welcoming_host(id) == host), "a host has another's welcome")
    insist(Set.of(@welcome_guests(host)).size == ring.size, "a welcome is there twice")
    by_hosts.append(ring)
  }

  insist(for_guests.sorted() == by_hosts.sorted(), "the guests and hosts have different welcomes")
  for_guests
}

// This reads the links itself, so that it can name whoever has one that goes only one way.
fn Camp.audit_placements(edit self, guests: [Guest], beds: [Bed]) {
  for guest in guests {
    bed = Bed(@records.link(Id(guest), :guest_bed) else continue)
    name = @guest_name(guest)
    insist(@records.link(Id(bed), :bed_guest) == Id(guest), "{name} is in a bed that isn't theirs")
    insist(@beds_for(guest).has(bed), "{name} is in a bed that isn't acceptable")
  }

  for bed in beds {
    if @records.link(Id(bed), :bed_guest) is some(guest) {
      is_in_it = @records.link(guest, :guest_bed) == Id(bed)
      insist(is_in_it, "{@bed_name(bed)} has a guest who isn't in it")
    } else {
      insist(not @is_confirmed(bed), "{@bed_name(bed)} is confirmed for nobody")
    }
  }

  unhoused = guests.filter(guest => @bed_of(guest) is none)
  insist(Set.of(@waiting()) == Set.of(unhoused), "the waiting list isn't the guests with no bed")
}

fn Camp.audit_hosts(edit self, hosts: [Host], beds: [Bed]) {
  listed = hosts.sum(host => @beds_at(host).size)
  insist(listed == beds.count(bed => @host_of(bed) is not none), "a bed's host doesn't have it")
  for host in hosts {
    limit = @limit_of(host) else continue
    insist(@guest_count(host) <= limit, "{@host_name(host)} has more guests than their limit")
  }
}

// This doesn't ask the search, whose mistakes it has to catch. It goes the other way, from the free
// beds to every bed that a chain could empty, and it reads the beds' rings and not the guests'.
fn Camp.audit_chains(edit self, hosts: [Host], beds: [Bed]) {
  var full = Set.of(hosts.filter(host => @limit_of(host) == @guest_count(host)))
  var unvisited = beds.filter(bed => @holder_of(bed) is none)
  unvisited.retain(bed => not (@host_of(bed) is some(host) and full.has(host)))
  var can_be_emptied = Set.of(unvisited)
  while unvisited.pop() is some(bed) {
    for guest in @guests_for(bed) {
      own = @bed_of(guest) else fail Damaged { what: "a chain of moves would house another guest" }
      if @is_confirmed(own) or not can_be_emptied.add(own) { continue }
      unvisited.push(own)

      // Once a guest can leave a full host, any free bed there can be taken.
      if @host_of(own) is some(host) and full.swap_remove(host) {
        unvisited.append(@beds_at(host).filter(other => @holder_of(other) is none))
      }
    }
  }
}
