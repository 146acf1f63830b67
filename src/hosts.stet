// The hosts. Each has a ring of beds, which link back to them.
part of camp

pub fn Camp.find_host(edit self, name: Name) -> Host {
  Host(Index.hosts.find(edit @records, name) else fail Refusal.unknown(:hosts, name))
}

pub fn Camp.host_name(edit self, host: Host) -> Name {
  claim only_read(old @records, @records)

  names.read(edit @records, @records.get(Id(host), :host_name))
}

pub fn Camp.hosts(edit self) -> List<Host> { Index.hosts.owners(edit @records).map(id => Host(id)) }

fn Camp.host_of(edit self, bed: Bed) -> Host? { Host(try @records.link(Id(bed), :bed_host)) }

// The host's beds, in the order they were given.
pub fn Camp.beds_at(edit self, host: Host) -> List<Bed> {
  claim only_read(old @records, @records)

  beds = Ring.of_host.members(edit @records, Id(host)).map(id => Bed(id))
  for bed in beds {
    if @host_of(bed) != host {
      fail Damaged { what: "record {bed} doesn't link back to record {host}" }
    }
  }

  beds
}

pub fn Camp.guest_count(edit self, host: Host) -> Int {
  @beds_at(host).count(bed => @holder_of(bed) is not none)
}

pub fn Camp.add_host(edit self, name: Name, beds: [Bed]) {
  claim if succeeds { keeps_confirmed(old self, self) }

  id = @records.add(:host)
  @records.set_link(id, :host_name, @add_name(:hosts, name, id))
  @records.mark_format()
  @host_beds(Host(id), beds)
}

// Gives the host those of the beds that aren't theirs yet.
pub fn Camp.host_beds(edit self, host: Host, beds: [Bed]) {
  claim if succeeds { keeps_confirmed(old self, self) }

  for bed in beds {
    match @host_of(bed) {
      none => @give_bed(host, bed)
      some(owner) if owner == host => {}
      some(owner) => fail Refusal.has_other_host(@bed_name(bed), @host_name(owner))
    }
  }
}

pub fn Camp.remove_host(edit self, host: Host) {
  claim if succeeds { keeps_confirmed(old self, self) }

  id = Id(host)
  for bed in @beds_at(host) { @remove_bed(bed) }
  Index.hosts.remove(edit @records, @records.get(id, :host_name))
  @records.free(id, :host)
  @records.mark_format()
}

fn Camp.give_bed(edit self, host: Host, bed: Bed) {
  claim if succeeds { keeps_confirmed(old self, self) }

  @records.set_link(Id(bed), :bed_host, Id(host))
  Ring.of_host.push_back(edit @records, Id(host), Id(bed))
}
