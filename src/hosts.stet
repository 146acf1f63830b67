// The hosts. Each has a ring of beds, which link back to them. Each welcome is in two rings, its
// guest's and its host's.
part of camp

const max_limit = 1_000_000

// The most guests that a host takes.
pub type Limit = Int where 0 <= it <= max_limit

// Whether the records give this host this limit and just these beds, which link back to them.
spec fn has_home(stored: Records, home: Home) -> Bool {
  has_limit(stored, home.host, home.limit) and has_beds(stored, home.host, home.beds)
}

spec fn has_limit(stored: Records, host: Host, limit: Int) -> Bool {
  stored.known(Id(host), :host_has_limit) is some(mark)
    and mark != 0
    and stored.known(Id(host), :host_limit) is some(most)
    and most == limit
}

spec fn has_beds(stored: Records, host: Host, beds: [Bed]) -> Bool {
  Ring.host_beds.lists(stored, Id(host), beds.map(bed => Id(bed)))
    and every bed in beds { stored.known(Id(bed), :bed_host) == Id(host) }
}

spec fn is_unlimited(stored: Records, bed: Bed) -> Bool {
  stored.known(Id(bed), :bed_host) is some(host)
    and (host == root or stored.known(host, :host_has_limit) == 0)
}

pub fn Camp.find_host(edit self, name: Name) -> Host {
  claim only_read(old @records, @records)

  Host(Index.hosts.find(edit @records, name) else fail Refusal.unknown(:hosts, name))
}

pub fn Camp.host_name(edit self, host: Host) -> Name {
  claim only_read(old @records, @records)

  names.read(edit @records, @records.get(Id(host), :host_name))
}

pub fn Camp.hosts(edit self) -> List<Host> { Index.hosts.owners(edit @records).map(id => Host(id)) }

fn Camp.host_of(edit self, bed: Bed) -> Host? {
  claim if succeeds {
    @records.known(Id(bed), :bed_host) == if result is some(host) { Id(host) } else { root }
  }

  claim only_read(old @records, @records)

  Host(try @records.link(Id(bed), :bed_host))
}

fn Camp.host_name_of(edit self, bed: Bed) -> Name? {
  claim only_read(old @records, @records)

  @host_name(try @host_of(bed))
}

// The host's beds, in the order they were given.
pub fn Camp.beds_at(edit self, host: Host) -> List<Bed> {
  claim if succeeds { has_beds(@records, host, result) }
  claim only_read(old @records, @records)

  beds = Ring.host_beds.members(edit @records, Id(host)).map(id => Bed(id))
  for bed in beds {
    if @host_of(bed) != host {
      fail Damaged { what: "record {bed} doesn't link back to record {host}" }
    }
  }

  beds
}

pub fn Camp.limit_of(edit self, host: Host) -> Limit? {
  if @records.get(Id(host), :host_has_limit) == 0 { return none }
  Limit.of(@records.get(Id(host), :host_limit))
    else fail Damaged { what: "record {host} has a limit that's too high" }
}

fn Camp.home_of(edit self, bed: Bed) -> Home? {
  claim if succeeds {
    if result is some(home) {
      has_home(@records, home) and home.beds.has(bed)
    } else {
      is_unlimited(@records, bed)
    }
  }

  claim only_read(old @records, @records)

  host = try @host_of(bed)
  limit = try @limit_of(host)
  beds = @beds_at(host)
  if not beds.has(bed) {
    fail Damaged { what: "record {host} doesn't link back to record {bed}" }
  }

  Home { host, limit, beds }
}

// In the order they were welcomed.
pub fn Camp.welcome_guests(edit self, host: Host) -> List<Guest> {
  claim only_read(old @records, @records)

  Ring.host_welcomes.members(edit @records, Id(host)).map(welcome => @welcomed_guest(welcome))
}

pub fn Camp.guest_count(edit self, host: Host) -> Int {
  claim only_read(old @records, @records)

  if not @guest_counts.has(host) {
    @guest_counts[host] = @beds_at(host).count(bed => @holder_of(bed) is not none)
  }

  @guest_counts[host]
}

fn Camp.adjust_guest_count(edit self, bed: Bed, change: Int) {
  claim only_read(old @records, @records)

  if @host_of(bed) is some(host) and @guest_counts.has(host) { @guest_counts[host] += change }
}

pub fn Camp.add_host(edit self, name: Name, beds: [Bed]) {
  claim if succeeds { keeps_confirmed(old self, self) }

  id = @records.add(:host)
  @records.set_link(id, :host_name, @add_name(:hosts, name, id))
  @records.mark_format()
  @host_beds(Host(id), beds)
}

// Gives the host those of the beds that aren't theirs yet.
pub fn Camp.host_beds(edit self, host: Host, beds: [Bed]) {
  claim if succeeds { keeps_confirmed(old self, self) }

  for bed in beds {
    match @host_of(bed) {
      none => @give_bed(host, bed)
      some(owner) if owner == host => {}
      some(owner) => fail Refusal.has_other_host(@bed_name(bed), @host_name(owner))
    }
  }

  @keep_limit(host)
}

pub fn Camp.remove_host(edit self, host: Host) {
  claim if succeeds { keeps_confirmed(old self, self) }

  id = Id(host)
  for bed in @beds_at(host) { @remove_bed(bed) }
  prove keeps_confirmed(old self, self)
  for welcome in Ring.host_welcomes.members(edit @records, id) { @remove_welcome(welcome) }
  Index.hosts.remove(edit @records, @records.get(id, :host_name))
  _ = @guest_counts.swap_remove(host)
  prove keeps_confirmed(old self, self)
  @records.free(id, :host)
  @records.mark_format()
}

// A guest who's welcome already is skipped, so a bed that was forbidden since then stays so.
pub fn Camp.welcome(edit self, host: Host, guests: [Guest]) {
  claim if succeeds { keeps_confirmed(old self, self) }

  beds = @beds_at(host)
  for guest in guests {
    if @find_welcome(host, guest) is none {
      @add_welcome(host, guest)
      @allow(guest, beds)
    }
  }
}

pub fn Camp.unwelcome(edit self, host: Host, guests: [Guest]) {
  claim if succeeds { keeps_confirmed(old self, self) }

  beds = @beds_at(host)
  for guest in guests {
    if @find_welcome(host, guest) is some(welcome) { @remove_welcome(welcome) }
    @forbid(guest, beds)
  }
}

pub fn Camp.set_limit(edit self, host: Host, limit: Limit?) {
  claim if succeeds { keeps_confirmed(old self, self) }

  @records.set(Id(host), :host_has_limit, u32(limit is not none))
  @records.set(Id(host), :host_limit, u32(limit else 0))
  @keep_limit(host)
}

// Takes beds from a host's unconfirmed guests, from the last bed back, until the limit is kept.
fn Camp.keep_limit(edit self, host: Host) {
  claim if succeeds { keeps_confirmed(old self, self) }

  limit = @limit_of(host) else return
  if @guest_count(host) <= limit { return }
  for bed in reverse @beds_at(host) {
    invariant keeps_confirmed(old self, self)

    if @holder_of(bed) is some(holder) and not holder.is_confirmed {
      @displace(holder.guest)
      if @guest_count(host) <= limit { return }
    }
  }

  fail Refusal.too_many_confirmed(@host_name(host), @guest_count(host), limit)
}

// Fails unless the host can take one more guest.
fn Camp.check_room(edit self, host: Host) {
  claim only_read(old @records, @records)

  if @limit_of(host) is some(limit) and @guest_count(host) >= limit {
    fail Refusal.host_is_full(@host_name(host), limit)
  }
}

fn Camp.give_bed(edit self, host: Host, bed: Bed) {
  claim if succeeds { keeps_confirmed(old self, self) }

  @records.set_link(Id(bed), :bed_host, Id(host))
  Ring.host_beds.push_back(edit @records, Id(host), Id(bed))
  if @holder_of(bed) is not none { @adjust_guest_count(bed, 1) }

  paired = Set.of(@guests_for(bed))
  for guest in @welcome_guests(host) {
    if not paired.has(guest) { @add_pairing(guest, bed) }
  }
}

fn Camp.find_welcome(edit self, host: Host, guest: Guest) -> Id? {
  claim only_read(old @records, @records)

  for welcome in Ring.guest_welcomes.members(edit @records, Id(guest)) {
    if @welcoming_host(welcome) == host { return welcome }
  }

  none
}

fn Camp.add_welcome(edit self, host: Host, guest: Guest) {
  claim if succeeds { keeps_confirmed(old self, self) }

  welcome = @records.add(:welcome)
  @records.set_link(welcome, :welcome_guest, Id(guest))
  @records.set_link(welcome, :welcome_host, Id(host))
  Ring.guest_welcomes.push_back(edit @records, Id(guest), welcome)
  Ring.host_welcomes.push_back(edit @records, Id(host), welcome)
}

fn Camp.remove_welcome(edit self, welcome: Id) {
  claim if succeeds { keeps_confirmed(old self, self) }

  Ring.guest_welcomes.remove(edit @records, Id(@welcomed_guest(welcome)), welcome)
  Ring.host_welcomes.remove(edit @records, Id(@welcoming_host(welcome)), welcome)
  prove keeps_confirmed(old self, self)
  @records.free(welcome, :welcome)
}

fn Camp.welcomed_guest(edit self, welcome: Id) -> Guest {
  Guest(@records.get(welcome, :welcome_guest))
}

fn Camp.welcoming_host(edit self, welcome: Id) -> Host {
  Host(@records.get(welcome, :welcome_host))
}
