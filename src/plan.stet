// Decides who moves. It searches for chains of moves that house waiting guests, and asks the store
// only about the guests that a search reaches.
part optimality

pub type Guest = distinct u32
pub type Bed = distinct u32
pub type Host = distinct u32

// The guest that the store has in a bed.
pub data Holder { guest: Guest, is_confirmed: Bool }

// A bed that's acceptable for some guest.
pub data Choice { bed: Bed, holder: Holder? }

// The store has this guest in two beds, or both in a bed and on the waiting list.
pub data InTwoPlaces { guest: Guest }

// What the search reads. It's edited because a read may bring a page into memory.
pub trait Store {
  type Failure

  // Whether these are all of the guest's acceptable beds, in order.
  spec has_pairings(self, guest: Guest, beds: [Bed]) -> Bool

  // Whether this is who has the bed.
  spec has_holder(self, bed: Bed, holder: Holder?) -> Bool
  spec is_unchanged_since(self, earlier: Self) -> Bool

  choices_for(edit self, guest: Guest) -> List<Choice> fails Self.Failure
    claim if succeeds {
      @has_pairings(guest, result.map(choice => choice.bed))
        and every choice in result { @has_holder(choice.bed, choice.holder) }
    }
    claim @is_unchanged_since(old self)
    claim every other: Guest {
      every beds: List<Bed> {
        if (old self).has_pairings(other, beds) { @has_pairings(other, beds) }
      }
    }
    claim every bed: Bed {
      every holder: Holder? {
        if (old self).has_holder(bed, holder) { @has_holder(bed, holder) }
      }
    }
}

// The part of the camp that has been read, and where its guests should now sleep.
pub type Plan {
  // What the store said: who was waiting, which beds each guest accepts, and who was in those.
  pub readonly waiting: Set<Guest>,
  pub readonly acceptable: Map<Guest, List<Bed>> = Map(),
  pub readonly stored: Map<Bed, Holder?> = Map(),
  pub readonly confirmed: Set<Guest> = Set(),
  // The placements after the chains.
  pub readonly bed_of: Map<Guest, Bed> = Map(),
  pub readonly guest_in: Map<Bed, Guest> = Map(),
  // The guests in the chains. Each chain starts with the guest who takes the free bed.
  pub readonly moved: Set<Guest> = Set(),
  // The guests that a failed search reached. No chain leads from any of them to a free bed, and
  // later chains can't change that, so later searches skip them.
  pub readonly stuck: Set<Guest> = Set(),
}
  // No bed has two guests, and no guest has two beds.
  claim every guest, bed in @bed_of { @guest_in.get(bed) == guest }
  claim every bed, guest in @guest_in { @bed_of.get(guest) == bed and @stored.has(bed) }
  // Nobody who had a bed is left without one, and it's the same one unless they're listed as moved.
  claim every bed, held in @stored {
    if held is some(holder) {
      @bed_of.has(holder.guest)
        and (@moved.has(holder.guest) or @bed_of.get(holder.guest) == bed)
        and holder.is_confirmed == @confirmed.has(holder.guest)
    }
  }
  // A confirmed guest never moves.
  claim every guest in @confirmed { @bed_of.has(guest) and not @moved.has(guest) }
  claim every guest in @waiting { not @confirmed.has(guest) }
  // A guest who moves gets an acceptable bed, and any other is where the store has them.
  claim every guest in @moved { @bed_of.has(guest) }
  claim every guest, bed in @bed_of {
    if @moved.has(guest) {
      @acceptable.get(guest) is some(beds) and beds.has(bed)
    } else {
      @stored.get(bed) is some(some(holder)) and holder.guest == guest
    }
  }
  claim every _, beds in @acceptable {
    every bed in beds { @stored.has(bed) }
  }
  // Each bed that a stuck guest accepts has a stuck or a confirmed guest in it.
  claim every guest in @stuck {
    @acceptable.get(guest) is some(beds) and every bed in beds {
      @guest_in.get(bed) is some(holder) and (@stuck.has(holder) or @confirmed.has(holder))
    }
  }

// Houses as many of the waiting guests as possible, and tries them in order.
pub fn house<S: Store>(waiting: [Guest], edit store: S) -> Plan {
  claim if succeeds { result.waiting == Set.of(waiting) and is_finished(result) }
  claim if succeeds { is_read_from(result, store) and empties_no_bed(result) }
  claim store.is_unchanged_since(old store)

  var plan = Plan { waiting: Set.of(waiting) }
  for at, guest in waiting {
    invariant every done in waiting[..at] { plan.bed_of.has(done) or plan.stuck.has(done) }

    if not plan.stuck.has(guest) and not plan.bed_of.has(guest) {
      plan.search_from(guest, edit store)
    }
  }

  plan
}

// `houses_the_most`, in optimality.stet, proves that nothing does better than such a plan.
pub spec fn is_finished(plan: Plan) -> Bool {
  every guest in plan.waiting { plan.bed_of.has(guest) or plan.stuck.has(guest) }
}

// Whether the plan has each guest's whole list of beds, and each bed's guest, as the store does.
pub spec fn is_read_from<S: Store>(plan: Plan, store: S) -> Bool {
  (every guest, beds in plan.acceptable { store.has_pairings(guest, beds) })
    and every bed, holder in plan.stored { store.has_holder(bed, holder) }
}

// Whether each bed that had a guest still has one.
pub spec fn empties_no_bed(plan: Plan) -> Bool {
  every bed, holder in plan.stored { holder is none or plan.guest_in.has(bed) }
}

fn Plan.may_move(self, guest: Guest) -> Bool { not @stuck.has(guest) and not @confirmed.has(guest) }

// Whether the search that began with `first` may ask this guest to move.
spec fn is_mover(plan: Plan, first: Guest, guest: Guest) -> Bool {
  not plan.stuck.has(guest)
    and not plan.confirmed.has(guest)
    and (guest == first or plan.bed_of.has(guest))
}

// Whether each bed is wanted by such a guest, who accepts it.
spec fn are_fair_wishes(plan: Plan, first: Guest, wanted_by: Map<Bed, Guest>) -> Bool {
  every bed, guest in wanted_by {
    is_mover(plan, first, guest) and plan.acceptable.get(guest) is some(beds) and beds.has(bed)
  }
}

// Whether each bed that this guest accepts has someone in it who was reached, or who can't move.
spec fn is_searched(plan: Plan, guest: Guest, reached: [Guest]) -> Bool {
  plan.acceptable.get(guest) is some(beds) and every bed in beds {
    plan.guest_in.get(bed) is some(holder)
      and (reached.has(holder) or plan.stuck.has(holder) or plan.confirmed.has(holder))
  }
}

// Searches breadth first, so the chain that it finds is the shortest that houses `first`.
fn Plan.search_from<S: Store>(edit self, first: Guest, edit store: S) {
  proved require @waiting.has(first) and not @stuck.has(first) and is_read_from(self, store)
  proved require empties_no_bed(self)
  claim if succeeds { is_read_from(self, store) and empties_no_bed(self) }
  claim store.is_unchanged_since(old store)
  claim if succeeds { @bed_of.has(first) or @stuck.has(first) }
  claim identical(@waiting, old @waiting)
  claim every guest, _ in old @bed_of { @bed_of.has(guest) }
  claim every guest in old @stuck { @stuck.has(guest) }

  var reached: List<Guest> = [first], searched: Size = 0, wanted_by = Map<Bed, Guest>()
  while searched < reached.size {
    invariant every guest, _ in old @bed_of { @bed_of.has(guest) }
    invariant every guest in reached { is_mover(self, first, guest) }
    invariant are_fair_wishes(self, first, wanted_by)
    invariant every bed, _ in wanted_by {
      @guest_in.get(bed) is some(holder) and reached.has(holder)
    }

    invariant every at in 0..searched { is_searched(self, reached[at], reached) }

    guest = reached[searched]
    if not @acceptable.has(guest) { @learn(guest, edit store) }
    if @reach_beds(first, guest, edit wanted_by, edit reached) is some(free_bed) {
      @shift(first, free_bed, wanted_by)
      return
    }

    searched += 1
  }

  @stuck.extend(reached)
}

// Notes that `guest` wants each bed that's new to the search, and queues the guests in them. Stops
// at a free bed, and returns it. Here and in `shift`, only the proofs use `first`.
fn Plan.reach_beds(
  self,
  first: Guest,
  guest: Guest,
  edit wanted_by: Map<Bed, Guest>,
  edit reached: List<Guest>,
) -> Bed? {
  proved require is_mover(self, first, guest) and are_fair_wishes(self, first, wanted_by)
  proved require every other in reached { is_mover(self, first, other) }
  proved require every bed, _ in wanted_by {
    @guest_in.get(bed) is some(holder) and reached.has(holder)
  }

  claim are_fair_wishes(self, first, wanted_by) and (old reached).is_prefix_of(reached)
  claim every other in reached { is_mover(self, first, other) }
  claim if result is some(bed) { not @guest_in.has(bed) }
  claim if result is none {
    is_searched(self, guest, reached)
      and every bed, _ in wanted_by { @guest_in.get(bed) is some(holder) and reached.has(holder) }
  }

  beds = @acceptable[guest]
  for at, bed in beds {
    invariant are_fair_wishes(self, first, wanted_by) and (old reached).is_prefix_of(reached)
    invariant every other in reached { is_mover(self, first, other) }
    invariant every wanted, _ in wanted_by {
      @guest_in.get(wanted) is some(holder) and reached.has(holder)
    }

    invariant every done in beds[..at] {
      @guest_in.get(done) is some(holder) and (reached.has(holder) or not @may_move(holder))
    }

    if wanted_by.has(bed) { continue }
    holder = @guest_in.get(bed) else {
      wanted_by[bed] = guest
      return bed
    }

    if @may_move(holder) {
      wanted_by[bed] = guest
      reached.push(holder)
    }
  }

  none
}

// Makes a chain's moves, from the free bed back to the guest who had none.
fn Plan.shift(edit self, first: Guest, free_bed: Bed, wanted_by: Map<Bed, Guest>) {
  proved require are_fair_wishes(self, first, wanted_by) and not @guest_in.has(free_bed)
  proved require empties_no_bed(self)
  claim @bed_of.has(first) and empties_no_bed(self)
  claim identical(@waiting, old @waiting) and identical(@stuck, old @stuck)
  claim identical(@acceptable, old @acceptable) and identical(@stored, old @stored)
  claim every guest, _ in old @bed_of { @bed_of.has(guest) }

  var vacant: Bed? = free_bed
  while vacant is some(bed) {
    invariant are_fair_wishes(self, first, wanted_by)
    invariant every other, holder in @stored {
      holder is none or @guest_in.has(other) or vacant == other
    }

    invariant if vacant is some(next) { not @guest_in.has(next) } else { @bed_of.has(first) }

    vacant = @move(wanted_by[bed], bed)
  }
}

// Returns the bed that the guest left.
fn Plan.move(edit self, guest: Guest, bed: Bed) -> Bed? {
  proved require @may_move(guest) and not @guest_in.has(bed)
  proved require @acceptable.get(guest) is some(beds) and beds.has(bed)

  left = @bed_of.put(guest, bed)
  if left is some(old_bed) { _ = @guest_in.swap_remove(old_bed) }
  @guest_in[bed] = guest
  @moved.add(guest)
  left
}

// Whether reading more of the store has left all that was known as it was.
spec fn only_learned(before: Plan, after: Plan) -> Bool {
  identical(after.waiting, before.waiting)
    and identical(after.stuck, before.stuck)
    and (not empties_no_bed(before) or empties_no_bed(after))
    and (every bed, _ in before.stored { after.stored.has(bed) })
    and (every bed, guest in before.guest_in { after.guest_in.get(bed) == guest })
    and (every guest, bed in before.bed_of { after.bed_of.get(guest) == bed })
    and (every guest in before.confirmed { after.confirmed.has(guest) })
    and (every guest in after.confirmed {
      before.confirmed.has(guest) or not before.bed_of.has(guest)
    })
}

fn Plan.learn<S: Store>(edit self, guest: Guest, edit store: S) {
  proved require not @acceptable.has(guest) and is_read_from(self, store)
  claim only_learned(old self, self)
  claim every other, beds in old @acceptable { @acceptable.get(other) == beds }
  claim if succeeds { @acceptable.has(guest) and is_read_from(self, store) }
  claim store.is_unchanged_since(old store)

  choices = store.choices_for(guest)
  for at, choice in choices {
    invariant is_read_from(self, store)
    invariant only_learned(old self, self) and identical(@acceptable, old @acceptable)
    invariant every done in choices[..at] { @stored.has(done.bed) }

    @learn_bed(choice)
  }

  @acceptable[guest] = choices.map(choice => choice.bed)
}

// Only the first report of a bed counts, since a chain may have changed its guest after that.
fn Plan.learn_bed(edit self, choice: Choice) {
  claim only_learned(old self, self) and identical(@acceptable, old @acceptable)
  claim if succeeds {
    @stored.get(choice.bed) == some((old @stored).get(choice.bed) else choice.holder)
  }

  if @stored.has(choice.bed) { return }
  if choice.holder is some(Holder { guest, is_confirmed }) {
    if @bed_of.has(guest) or @waiting.has(guest) { fail InTwoPlaces { guest } }
    @bed_of[guest] = choice.bed
    @guest_in[choice.bed] = guest
    if is_confirmed { @confirmed.add(guest) }
  }

  @stored[choice.bed] = choice.holder
}
