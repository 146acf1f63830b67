// Reads every page, and checks all that the other modules take for granted about the records.
part of camp

pub data Census { guests: Int, housed: Int, confirmed: Int, beds: Int, pairings: Int }

// Fails with `Damaged` at the first thing that's wrong.
pub fn Camp.audit(edit self) -> Census {
  guests = @guests()
  beds = @beds()
  hosts = @hosts()
  guest_ids = guests.map(guest => Id(guest))
  bed_ids = beds.map(bed => Id(bed))
  host_ids = hosts.map(host => Id(host))

  var used: List<Id> = [root] + guest_ids + bed_ids + host_ids
  used.append(@audit_names(:guests, :guest_name))
  used.append(@audit_names(:beds, :bed_name))
  used.append(@audit_names(:hosts, :host_name))
  pairings = @audit_pairings(guest_ids, bed_ids)
  @records.audit(used + pairings + @audit_welcomes(guest_ids, host_ids))

  @audit_placements(guests, beds)
  @audit_hosts(hosts, beds)
  @audit_chains(hosts, beds)
  Census {
    guests: guests.size,
    housed: guests.count(guest => @bed_of(guest) is not none),
    confirmed: beds.count(bed => @is_confirmed(bed)),
    beds: beds.size,
    pairings: pairings.size,
  }
}

fn insist(is_true: Bool, otherwise: Str) {
  if not is_true { fail Damaged { what: otherwise } }
}

// Returns the records that the index and its names take up.
fn Camp.audit_names(edit self, index: Index, name_field: records.Field) -> List<Id> {
  var used = List<Id>()
  for node in index.nodes(edit @records) {
    owner = @records.get(node, :name_owner)
    name = names.read(edit @records, node)
    insist(@records.link(owner, name_field) == node, "{name} isn't its record's name")
    insist(index.find(edit @records, name) == owner, "{name} can't be found by name")
    used.push(node)
    used.append(names.pieces(edit @records, node))
  }

  used
}

// Returns the pairings' records.
fn Camp.audit_pairings(edit self, guests: [Id], beds: [Id]) -> List<Id> {
  of_guests = @audit_rings(:guest_pairings, guests, back: :pairing_guest, key: :pairing_bed)
  of_beds = @audit_rings(:bed_pairings, beds, back: :pairing_bed)
  insist(of_guests == of_beds, "the guests and the beds have different pairings")
  of_guests
}

// Returns the welcomes' records.
fn Camp.audit_welcomes(edit self, guests: [Id], hosts: [Id]) -> List<Id> {
  of_guests = @audit_rings(:guest_welcomes, guests, back: :welcome_guest)
  of_hosts = @audit_rings(:host_welcomes, hosts, back: :welcome_host, key: :welcome_guest)
  insist(of_guests == of_hosts, "the guests and hosts have different welcomes")
  of_guests
}

// Checks that the members of each owner's ring link `back` to that owner, and that no two in a ring
// have the same `key`, if one is given. Returns the members of all the rings, sorted.
fn Camp.audit_rings(
  edit self,
  ring: Ring,
  owners: [Id],
  back: Field,
  key: Field? = none,
) -> List<Id> {
  stray = "a {ring.first.kind.name} has another's {back.kind.name}"
  repeated = "a {back.kind.name} is there twice"
  var found = List<Id>()
  for owner in owners {
    members = ring.members(edit @records, owner)
    insist(members.all(id => @records.get(id, back) == owner), stray)
    if key is some(field) {
      insist(Set.of(members.map(id => @records.get(id, field))).size == members.size, repeated)
    }

    found.append(members)
  }

  found.sort()
  found
}

// This reads the links itself, so that it can name whoever has one that goes only one way.
fn Camp.audit_placements(edit self, guests: [Guest], beds: [Bed]) {
  for guest in guests {
    bed = Bed(@records.link(Id(guest), :guest_bed) else continue)
    name = @guest_name(guest)
    insist(@records.link(Id(bed), :bed_guest) == Id(guest), "{name} is in a bed that isn't theirs")
    insist(@beds_for(guest).has(bed), "{name} is in a bed that isn't acceptable")
  }

  for bed in beds {
    if @records.link(Id(bed), :bed_guest) is some(guest) {
      is_in_it = @records.link(guest, :guest_bed) == Id(bed)
      insist(is_in_it, "{@bed_name(bed)} has a guest who isn't in it")
    } else {
      insist(not @is_confirmed(bed), "{@bed_name(bed)} is confirmed for nobody")
    }
  }

  unhoused = guests.filter(guest => @bed_of(guest) is none)
  insist(Set.of(@waiting()) == Set.of(unhoused), "the waiting list isn't the guests with no bed")
}

fn Camp.audit_hosts(edit self, hosts: [Host], beds: [Bed]) {
  listed = hosts.sum(host => @beds_at(host).size)
  insist(listed == beds.count(bed => @host_of(bed) is not none), "a bed's host doesn't have it")
  for host in hosts {
    limit = @limit_of(host) else continue
    insist(@guest_count(host) <= limit, "{@host_name(host)} has more guests than their limit")
  }
}

// This doesn't ask the search, whose mistakes it has to catch. It goes the other way, from the free
// beds to every bed that a chain could empty, and it reads the beds' rings and not the guests'.
fn Camp.audit_chains(edit self, hosts: [Host], beds: [Bed]) {
  var full = Set.of(hosts.filter(host => @limit_of(host) == @guest_count(host)))
  var unvisited = beds.filter(bed => @holder_of(bed) is none)
  unvisited.retain(bed => not (@host_of(bed) is some(host) and full.has(host)))
  var can_be_emptied = Set.of(unvisited)
  while unvisited.pop() is some(bed) {
    for guest in @guests_for(bed) {
      own = @bed_of(guest) else fail Damaged { what: "a chain of moves would house another guest" }
      if @is_confirmed(own) or not can_be_emptied.add(own) { continue }
      unvisited.push(own)

      // Once a guest can leave a full host, any free bed there can be taken.
      if @host_of(own) is some(host) and full.swap_remove(host) {
        unvisited.append(@beds_at(host).filter(other => @holder_of(other) is none))
      }
    }
  }
}
