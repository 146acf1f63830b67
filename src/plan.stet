// Decides who moves. It searches for chains of moves that house waiting guests, and asks the store
// only about the guests that a search reaches.
part optimality

pub type Guest = distinct u32
pub type Bed = distinct u32
pub type Host = distinct u32

// The guest that the store has in a bed.
pub data Holder { guest: Guest, is_confirmed: Bool }

// A host who has a limit, and all of their beds in order. The search ignores any other host.
pub data Home { host: Host, limit: Size, beds: List<Bed> }

// What the search may find wrong with a store.
pub type Unsound =
  | in_two_places(Guest)  // in two beds, or both in a bed and on the waiting list
  | over_limit(Host)
  | beds_disagree(Host)  // with what the store has said of them before

// What the search reads. It's edited because a read may bring a page into memory.
pub trait Store {
  type Failure

  // Whether these are all of the guest's acceptable beds, in order.
  spec has_pairings(self, guest: Guest, beds: [Bed]) -> Bool

  // Whether this is who has the bed.
  spec has_holder(self, bed: Bed, holder: Holder?) -> Bool
  spec has_home(self, home: Home) -> Bool

  // Whether the bed has no host, or one with no limit.
  spec is_unlimited(self, bed: Bed) -> Bool
  spec is_unchanged_since(self, earlier: Self) -> Bool

  read_pairings(edit self, guest: Guest) -> List<Bed> fails Self.Failure
    claim if succeeds { @has_pairings(guest, result) }
    claim @is_unchanged_since(old self) and keeps_answers(old self, self)

  read_holder(edit self, bed: Bed) -> Holder? fails Self.Failure
    claim if succeeds { @has_holder(bed, result) }
    claim @is_unchanged_since(old self) and keeps_answers(old self, self)

  read_home(edit self, bed: Bed) -> Home? fails Self.Failure
    claim if succeeds {
      if result is some(home) { @has_home(home) and home.beds.has(bed) } else { @is_unlimited(bed) }
    }
    claim @is_unchanged_since(old self) and keeps_answers(old self, self)
}

// Whether all that the store had said is still true.
pub spec fn keeps_answers<S: Store>(before: S, after: S) -> Bool {
  (every guest: Guest {
    every beds: List<Bed> {
      if before.has_pairings(guest, beds) { after.has_pairings(guest, beds) }
    }
  })
    and (every bed: Bed {
      every holder: Holder? {
        if before.has_holder(bed, holder) { after.has_holder(bed, holder) }
      }
    })
    and (every home: Home {
      if before.has_home(home) { after.has_home(home) }
    })
    and every bed: Bed {
      if before.is_unlimited(bed) { after.is_unlimited(bed) }
    }
}

// The part of the camp that has been read, and where its guests should now sleep.
pub type Plan {
  // What the store said: who was waiting, which beds each guest accepts, and who was in those.
  pub readonly waiting: Set<Guest>,
  pub readonly acceptable: Map<Guest, List<Bed>> = Map(),
  pub readonly stored: Map<Bed, Holder?> = Map(),
  pub readonly confirmed: Set<Guest> = Set(),
  // The homes that those beds are in. A home is read whole, with the guest in each of its beds.
  pub readonly homes: Map<Host, Home> = Map(),
  pub readonly host_of: Map<Bed, Host> = Map(),
  // The placements after the chains, and how many more guests each host could take.
  pub readonly bed_of: Map<Guest, Bed> = Map(),
  pub readonly guest_in: Map<Bed, Guest> = Map(),
  pub readonly room: Map<Host, Int> = Map(),
  // The guests in the chains. Each chain starts with the guest who takes the free bed.
  pub readonly moved: Set<Guest> = Set(),
  // The guests that a failed search reached. No chain leads from any of them to a free bed, and
  // later chains can't change that, so later searches skip them.
  pub readonly stuck: Set<Guest> = Set(),
  // The full hosts who have a free bed that a stuck guest accepts. They're skipped in the same way.
  pub readonly stuck_hosts: Set<Host> = Set(),
}
  // No bed has two guests, and no guest has two beds.
  claim every guest, bed in @bed_of { @guest_in.get(bed) == guest }
  claim every bed, guest in @guest_in { @bed_of.get(guest) == bed and @stored.has(bed) }
  // Nobody who had a bed is left without one, and it's the same one unless they're listed as moved.
  claim every bed, held in @stored {
    if held is some(holder) {
      @bed_of.has(holder.guest)
        and (@moved.has(holder.guest) or @bed_of.get(holder.guest) == bed)
        and holder.is_confirmed == @confirmed.has(holder.guest)
    }
  }
  // A confirmed guest never moves.
  claim every guest in @confirmed { @bed_of.has(guest) and not @moved.has(guest) }
  claim every guest in @waiting { not @confirmed.has(guest) }
  // A guest who moves gets an acceptable bed, and any other is where the store has them.
  claim every guest in @moved { @bed_of.has(guest) }
  claim every guest, bed in @bed_of {
    if @moved.has(guest) {
      @acceptable.get(guest) is some(beds) and beds.has(bed)
    } else {
      @stored.get(bed) is some(some(holder)) and holder.guest == guest
    }
  }
  claim every _, beds in @acceptable {
    every bed in beds { @stored.has(bed) }
  }
  // The homes and their beds agree.
  claim every bed, host in @host_of {
    @stored.has(bed) and @homes.get(host) is some(home) and home.beds.has(bed)
  }
  claim every host, home in @homes {
    home.beds.all_distinct(bed => bed) and every bed in home.beds { @host_of.get(bed) == host }
  }
  // No host has more guests than their limit.
  claim every host, home in @homes {
    @room.get(host) is some(room) and room >= 0 and room == home.limit - guests_in(home, @guest_in)
  }
  // Each bed that a stuck guest accepts has a stuck or a confirmed guest in it, or a stuck host.
  claim every guest in @stuck {
    @acceptable.get(guest) is some(beds) and every bed in beds {
      if @guest_in.get(bed) is some(holder) {
        @stuck.has(holder) or @confirmed.has(holder)
      } else {
        @host_of.get(bed) is some(host) and @stuck_hosts.has(host)
      }
    }
  }
  // A stuck host is full, and each of their guests is stuck or confirmed.
  claim every host in @stuck_hosts { @homes.has(host) and @room.get(host) == 0 }
  claim every bed, host in @host_of {
    if @stuck_hosts.has(host) and @guest_in.get(bed) is some(holder) {
      @stuck.has(holder) or @confirmed.has(holder)
    }
  }

pub spec fn guests_in(home: Home, guest_in: Map<Bed, Guest>) -> Int {
  home.beds.count(bed => guest_in.has(bed))
}

// Houses as many of the waiting guests as possible, and tries them in order.
pub fn house<S: Store>(waiting: [Guest], edit store: S) -> Plan {
  claim if succeeds { result.waiting == Set.of(waiting) and is_finished(result) }
  claim if succeeds { is_read_from(result, store) and empties_no_bed(result) }
  claim store.is_unchanged_since(old store)

  var plan = Plan { waiting: Set.of(waiting) }
  for at, guest in waiting {
    invariant every done in waiting[..at] { plan.bed_of.has(done) or plan.stuck.has(done) }

    if not plan.stuck.has(guest) and not plan.bed_of.has(guest) {
      plan.search_from(guest, edit store)
    }
  }

  plan
}

// `houses_the_most`, in optimality.stet, proves that nothing does better than such a plan.
pub spec fn is_finished(plan: Plan) -> Bool {
  every guest in plan.waiting { plan.bed_of.has(guest) or plan.stuck.has(guest) }
}

// Whether the plan has each guest's whole list of beds, and each bed's guest and home, as the store
// does.
pub spec fn is_read_from<S: Store>(plan: Plan, store: S) -> Bool {
  (every guest, beds in plan.acceptable { store.has_pairings(guest, beds) })
    and (every bed, holder in plan.stored { store.has_holder(bed, holder) })
    and (every _, home in plan.homes { store.has_home(home) })
    and every bed, _ in plan.stored { plan.host_of.has(bed) or store.is_unlimited(bed) }
}

// Whether each bed that had a guest still has one, unless its host has a limit.
pub spec fn empties_no_bed(plan: Plan) -> Bool {
  every bed, holder in plan.stored {
    holder is none or plan.guest_in.has(bed) or plan.host_of.has(bed)
  }
}

fn Plan.may_move(self, guest: Guest) -> Bool { not @stuck.has(guest) and not @confirmed.has(guest) }

fn Plan.full_host_of(self, bed: Bed) -> Host? {
  host = try @host_of.get(bed)
  if @room.get(host) == 0 { host } else { none }
}

// One search for a chain that houses `first`.
data Search {
  first: Guest,
  // The guests who could be asked to move, nearest first.
  reached: List<Guest>,
  wanted_by: Map<Bed, Guest> = Map(),
  // The free bed that's wanted at each full host. It can be taken once any guest there has left.
  awaited: Map<Host, Bed> = Map(),
}

// Whether the search that began with `first` may ask this guest to move.
spec fn is_mover(plan: Plan, first: Guest, guest: Guest) -> Bool {
  not plan.stuck.has(guest)
    and not plan.confirmed.has(guest)
    and (guest == first or plan.bed_of.has(guest))
}

// Whether each bed is wanted by such a guest, who accepts it, and each awaited bed is free.
spec fn are_fair_wishes(plan: Plan, search: Search) -> Bool {
  (every bed, guest in search.wanted_by {
    is_mover(plan, search.first, guest)
      and plan.acceptable.get(guest) is some(beds)
      and beds.has(bed)
  })
    and every host, bed in search.awaited {
      plan.host_of.get(bed) == host and not plan.guest_in.has(bed)
    }
}

// Whether this guest was reached, or can't move.
spec fn is_covered(plan: Plan, search: Search, guest: Guest) -> Bool {
  search.reached.has(guest) or plan.stuck.has(guest) or plan.confirmed.has(guest)
}

// Whether the search has reached only movers, and all who are in the way of a bed that it wants.
spec fn is_under_way(plan: Plan, search: Search) -> Bool {
  are_fair_wishes(plan, search)
    and (every guest in search.reached { is_mover(plan, search.first, guest) })
    and (every bed, _ in search.wanted_by { is_blocked(plan, search, bed) })
    and (every host, _ in search.awaited { plan.room.get(host) == 0 })
    and every bed, host in plan.host_of {
      if search.awaited.has(host) and plan.guest_in.get(bed) is some(holder) {
        is_covered(plan, search, holder)
      }
    }
}

// Whether this bed can't be taken yet, and the search has nothing more to learn from it.
spec fn is_blocked(plan: Plan, search: Search, bed: Bed) -> Bool {
  if plan.guest_in.get(bed) is some(holder) {
    is_covered(plan, search, holder)
  } else {
    plan.host_of.get(bed) is some(host) and (search.awaited.has(host) or plan.stuck_hosts.has(host))
  }
}

spec fn is_searched(plan: Plan, search: Search, guest: Guest) -> Bool {
  plan.acceptable.get(guest) is some(beds) and every bed in beds { is_blocked(plan, search, bed) }
}

spec fn only_grew(before: Search, after: Search) -> Bool {
  after.first == before.first
    and before.reached.is_prefix_of(after.reached)
    and every host, _ in before.awaited { after.awaited.has(host) }
}

// Searches breadth first, so the chain that it finds is the shortest that houses `first`.
fn Plan.search_from<S: Store>(edit self, first: Guest, edit store: S) {
  proved require @waiting.has(first) and not @stuck.has(first) and is_read_from(self, store)
  proved require empties_no_bed(self)
  claim if succeeds { is_read_from(self, store) and empties_no_bed(self) }
  claim store.is_unchanged_since(old store)
  claim if succeeds { @bed_of.has(first) or @stuck.has(first) }
  claim identical(@waiting, old @waiting)
  claim every guest, _ in old @bed_of { @bed_of.has(guest) }
  claim every guest in old @stuck { @stuck.has(guest) }

  var search = Search { first, reached: [first] }, searched: Size = 0
  while searched < search.reached.size {
    invariant every guest, _ in old @bed_of { @bed_of.has(guest) }
    invariant search.first == first and is_under_way(self, search)
    invariant every at in 0..searched { is_searched(self, search, search.reached[at]) }

    guest = search.reached[searched]
    if not @acceptable.has(guest) {
      spec before = self
      @learn(guest, edit store)
      proof learning_keeps_the_search(before, self, search)
    }

    if @reach_beds(guest, edit search) is some(free_bed) {
      search.wanted_by[free_bed] = guest
      @shift(free_bed, edit search)
      return
    }

    searched += 1
  }

  @stuck.extend(search.reached)
  @stuck_hosts.extend(search.awaited.keys())
}

// Notes that `guest` wants each bed that's new to the search, and queues the guests who are in the
// way. Stops at a free bed whose host isn't full, and returns it.
fn Plan.reach_beds(self, guest: Guest, edit search: Search) -> Bed? {
  proved require is_mover(self, search.first, guest) and is_under_way(self, search)
  claim is_under_way(self, search) and only_grew(old search, search)
  claim if result is some(bed) {
    is_open(self, bed) and @acceptable.get(guest) is some(beds) and beds.has(bed)
  } else {
    is_searched(self, search, guest)
  }

  beds = @acceptable[guest]
  for at, bed in beds {
    invariant is_under_way(self, search) and only_grew(old search, search)
    invariant every done in beds[..at] { is_blocked(self, search, done) }

    if search.wanted_by.has(bed) { continue }
    if @host_of.get(bed) is some(host) and search.awaited.has(host) { continue }
    if @guest_in.get(bed) is some(holder) {
      if @may_move(holder) {
        search.wanted_by[bed] = guest
        search.reached.push(holder)
      }
    } else {
      host = @full_host_of(bed) else return bed
      if not @stuck_hosts.has(host) {
        search.reached.append(@leavers(host, search.wanted_by))
        search.wanted_by[bed] = guest
        search.awaited[host] = bed
      }
    }
  }

  none
}

// The guests who could make room at a full host, from the last bed back. It leaves out those whose
// own beds are wanted, since they've been reached already.
fn Plan.leavers(self, host: Host, wanted_by: Map<Bed, Guest>) -> List<Guest> {
  claim every guest in result { @may_move(guest) and @bed_of.has(guest) }
  claim every bed, owner in @host_of {
    if owner == host and @guest_in.get(bed) is some(guest) {
      result.has(guest) or wanted_by.has(bed) or not @may_move(guest)
    }
  }

  var leavers = List<Guest>()
  beds = @homes[host].beds
  for at, bed in reverse beds {
    invariant every done in beds[at..] {
      if @guest_in.get(done) is some(guest) {
        leavers.has(guest) or wanted_by.has(done) or not @may_move(guest)
      }
    }

    if @guest_in.get(bed) is some(guest) and @may_move(guest) and not wanted_by.has(bed) {
      leavers.push(guest)
    }
  }

  leavers
}

spec fn is_open(plan: Plan, bed: Bed) -> Bool {
  not plan.guest_in.has(bed) and plan.full_host_of(bed) is none
}

// Makes a chain's moves, from the free bed back to the guest who had none.
fn Plan.shift(edit self, free_bed: Bed, edit search: Search) {
  proved require are_fair_wishes(self, search) and is_open(self, free_bed)
  proved require every _, bed in search.awaited { bed != free_bed }
  proved require empties_no_bed(self)
  claim @bed_of.has(old search.first) and empties_no_bed(self)
  claim identical(@waiting, old @waiting) and identical(@stuck, old @stuck)
  claim identical(@acceptable, old @acceptable) and identical(@stored, old @stored)
  claim identical(@homes, old @homes) and identical(@host_of, old @host_of)
  claim every guest, _ in old @bed_of { @bed_of.has(guest) }

  var vacant = free_bed
  loop {
    invariant search.first == old search.first and are_fair_wishes(self, search)
    invariant is_open(self, vacant) and every _, bed in search.awaited { bed != vacant }
    invariant every other, holder in @stored {
      holder is none or @guest_in.has(other) or @host_of.has(other) or vacant == other
    }

    left = @move(search.wanted_by[vacant], vacant) else return

    // If nobody wants that bed, its guest left to make room at their host.
    vacant = if search.wanted_by.has(left) {
      left
    } else {
      search.awaited.swap_remove(@host_of[left]) else panic("each guest moves for another")
    }
  }
}

// Returns the bed that the guest left.
fn Plan.move(edit self, guest: Guest, bed: Bed) -> Bed? {
  proved require @may_move(guest) and is_open(self, bed)
  proved require @acceptable.get(guest) is some(beds) and beds.has(bed)

  left = @bed_of.put(guest, bed)
  if left is some(old_bed) {
    _ = @guest_in.swap_remove(old_bed)
    proof counts_one_more(@homes, @guest_in, old @guest_in, old_bed)
    if @host_of.get(old_bed) is some(host) { @room[host] += 1 }
  }

  spec without = @guest_in
  @guest_in[bed] = guest
  proof counts_one_more(@homes, without, @guest_in, bed)
  if @host_of.get(bed) is some(host) { @room[host] -= 1 }
  @moved.add(guest)
  left
}

// Filling a bed adds a guest to its home, and to no other.
proof fn counts_one_more(
  homes: Map<Host, Home>,
  fewer: Map<Bed, Guest>,
  more: Map<Bed, Guest>,
  filled: Bed,
) {
  require every _, home in homes { home.beds.all_distinct(bed => bed) }
  require not fewer.has(filled)
    and every bed: Bed { more.has(bed) == (fewer.has(bed) or bed == filled) }
  claim every _, home in homes {
    guests_in(home, more) == guests_in(home, fewer) + Int(home.beds.has(filled))
  }
}

// Whether reading more of the store has left all that was known as it was.
spec fn only_learned(before: Plan, after: Plan) -> Bool {
  identical(after.waiting, before.waiting)
    and identical(after.stuck, before.stuck)
    and identical(after.stuck_hosts, before.stuck_hosts)
    and (not empties_no_bed(before) or empties_no_bed(after))
    and (every bed, _ in before.stored {
      after.stored.has(bed)
        and after.guest_in.get(bed) == before.guest_in.get(bed)
        and after.host_of.get(bed) == before.host_of.get(bed)
    })
    and (every host, _ in before.homes {
      after.homes.has(host) and after.room.get(host) == before.room.get(host)
    })
    and (every bed, host in after.host_of { before.stored.has(bed) or not before.homes.has(host) })
    and (every guest, bed in before.bed_of { after.bed_of.get(guest) == bed })
    and (every guest in before.confirmed { after.confirmed.has(guest) })
    and (every guest in after.confirmed {
      before.confirmed.has(guest) or not before.bed_of.has(guest)
    })
}

proof fn learning_keeps_the_search(before: Plan, after: Plan, search: Search) {
  require only_learned(before, after)
    and is_under_way(before, search)
    and before.waiting.has(search.first)
  require every guest, beds in before.acceptable { after.acceptable.get(guest) == beds }
  claim every bed: Bed {
    if is_blocked(before, search, bed) { is_blocked(after, search, bed) }
  }

  claim is_under_way(after, search)
}

fn Plan.learn<S: Store>(edit self, guest: Guest, edit store: S) {
  proved require not @acceptable.has(guest) and is_read_from(self, store)
  claim only_learned(old self, self)
  claim every other, beds in old @acceptable { @acceptable.get(other) == beds }
  claim if succeeds { @acceptable.has(guest) and is_read_from(self, store) }
  claim store.is_unchanged_since(old store)

  beds = store.read_pairings(guest)
  for at, bed in beds {
    invariant is_read_from(self, store) and store.has_pairings(guest, beds)
    invariant only_learned(old self, self) and identical(@acceptable, old @acceptable)
    invariant every done in beds[..at] { @stored.has(done) }

    // A bed is only read once, since a chain may have changed its guest after that.
    if not @stored.has(bed) { @learn_bed(bed, edit store) }
  }

  @acceptable[guest] = beds
}

fn Plan.learn_bed<S: Store>(edit self, bed: Bed, edit store: S) {
  proved require not @stored.has(bed) and is_read_from(self, store)
  claim only_learned(old self, self) and identical(@acceptable, old @acceptable)
  claim if succeeds { @stored.has(bed) and is_read_from(self, store) }
  claim store.is_unchanged_since(old store) and keeps_answers(old store, store)

  if store.read_home(bed) is some(home) {
    @learn_home(home, edit store)
  } else {
    @learn_holder(bed, store.read_holder(bed))
  }
}

fn Plan.learn_home<S: Store>(edit self, home: Home, edit store: S) {
  proved require store.has_home(home) and is_read_from(self, store)
  claim only_learned(old self, self) and identical(@acceptable, old @acceptable)
  claim if succeeds {
    is_read_from(self, store) and every bed in home.beds { @stored.has(bed) }
  }

  claim store.is_unchanged_since(old store) and keeps_answers(old store, store)

  if @homes.has(home.host) { fail Unsound.beds_disagree(home.host) }
  @learn_holders(home, edit store)
  @add_home(home)
}

fn Plan.learn_holders<S: Store>(edit self, home: Home, edit store: S) {
  proved require every bed, holder in @stored { store.has_holder(bed, holder) }
  claim only_learned(old self, self) and identical(@acceptable, old @acceptable)
  claim identical(@homes, old @homes) and identical(@host_of, old @host_of)
  claim store.is_unchanged_since(old store) and keeps_answers(old store, store)
  claim if succeeds {
    adds_beds(old self, self, home.beds)
      and every bed, holder in @stored { store.has_holder(bed, holder) }
  }

  for at, bed in home.beds {
    invariant only_learned(old self, self) and identical(@acceptable, old @acceptable)
    invariant identical(@homes, old @homes) and identical(@host_of, old @host_of)
    invariant store.is_unchanged_since(old store) and keeps_answers(old store, store)
    invariant adds_beds(old self, self, home.beds[..at])
    invariant every done, holder in @stored { store.has_holder(done, holder) }

    if @stored.has(bed) { fail Unsound.beds_disagree(home.host) }
    @learn_holder(bed, store.read_holder(bed))
  }
}

// Whether these are the beds that are new to the plan, each once.
spec fn adds_beds(before: Plan, after: Plan, beds: [Bed]) -> Bool {
  beds.all_distinct(bed => bed)
    and (every bed in beds { after.stored.has(bed) and not before.stored.has(bed) })
    and every bed, _ in after.stored { before.stored.has(bed) or beds.has(bed) }
}

fn Plan.add_home(edit self, home: Home) {
  proved require not @homes.has(home.host) and home.beds.all_distinct(bed => bed)
  proved require every bed in home.beds { @stored.has(bed) and not @host_of.has(bed) }
  claim if succeeds { adds_host(old @host_of, @host_of, home.host, home.beds) }

  room = home.limit - home.beds.count(bed => @guest_in.has(bed))
  if room < 0 { fail Unsound.over_limit(home.host) }
  for at, bed in home.beds {
    invariant adds_host(old @host_of, @host_of, home.host, home.beds[..at])

    @host_of[bed] = home.host
  }

  @homes[home.host] = home
  @room[home.host] = room
}

spec fn adds_host(before: Map<Bed, Host>, after: Map<Bed, Host>, host: Host, beds: [Bed]) -> Bool {
  every bed: Bed {
    after.get(bed) == if beds.has(bed) { some(host) } else { before.get(bed) }
  }
}

fn Plan.learn_holder(edit self, bed: Bed, holder: Holder?) {
  proved require not @stored.has(bed)
  claim only_learned(old self, self) and identical(@acceptable, old @acceptable)
  claim identical(@homes, old @homes) and identical(@host_of, old @host_of)
  claim if succeeds { @stored.get(bed) == some(holder) }
  claim every other: Bed {
    other == bed or @stored.get(other) == (old @stored).get(other)
  }

  if holder is some(Holder { guest, is_confirmed }) {
    if @bed_of.has(guest) or @waiting.has(guest) { fail Unsound.in_two_places(guest) }
    @bed_of[guest] = bed
    @guest_in[bed] = guest
    if is_confirmed { @confirmed.add(guest) }
  }

  @stored[bed] = holder
}
