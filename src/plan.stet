// Decides who moves. It searches for chains of moves that house waiting guests, and asks the store
// only about the guests that a search reaches.

pub type Guest = distinct u32
pub type Bed = distinct u32

// The guest that the store has in a bed.
pub data Holder { guest: Guest, is_confirmed: Bool }

// A bed that's acceptable for some guest.
pub data Choice { bed: Bed, holder: Holder? }

// The store has put this guest in two beds.
pub data InTwoBeds { guest: Guest }

// The part of the camp that has been read, and where its guests should now sleep.
pub type Plan {
  // What the store said: each guest's acceptable beds, and who was in each of those.
  pub readonly acceptable: Map<Guest, List<Bed>> = Map(),
  pub readonly stored: Map<Bed, Holder?> = Map(),
  // The placements after the chains.
  pub readonly bed_of: Map<Guest, Bed> = Map(),
  guest_in: Map<Bed, Guest> = Map(),
  // The guests in the chains. Each chain starts with the guest who takes the free bed.
  pub readonly moved: Set<Guest> = Set(),
  // The guests that a failed search reached. No chain leads from any of them to a free bed, and
  // later chains can't change that, so later searches skip them.
  pub readonly stuck: Set<Guest> = Set(),
}

// Houses as many of the waiting guests as possible, and tries them in order. `read_choices` gives a
// guest's acceptable beds as they were before any chain.
pub fn house<E>(waiting: [Guest], read_choices: fn(Guest) -> List<Choice> fails E) -> Plan {
  var plan = Plan {}
  for guest in waiting { plan.search_from(guest, read_choices) }
  plan
}

pub fn Plan.is_confirmed(self, bed: Bed) -> Bool {
  @stored.get(bed) is some(some(holder)) and holder.is_confirmed
}

// Whether there's no point in asking this bed's guest to move.
fn Plan.is_blocked(self, bed: Bed) -> Bool {
  @guest_in.get(bed) is some(guest) and (@stuck.has(guest) or @is_confirmed(bed))
}

// Searches breadth first, so the chain that it finds is the shortest that houses `first`.
fn Plan.search_from<E>(edit self, first: Guest, read_choices: fn(Guest) -> List<Choice> fails E) {
  var reached: List<Guest> = [first], searched: Size = 0, wanted_by = Map<Bed, Guest>()
  while searched < reached.size {
    guest = reached[searched]
    if not @acceptable.has(guest) { @learn(guest, read_choices(guest)) }
    if @reach_beds(guest, edit wanted_by, edit reached) is some(free_bed) {
      @shift(free_bed, wanted_by)
      return
    }

    searched += 1
  }

  @stuck.extend(reached)
}

// Notes that `guest` wants each bed that's new to the search, and queues the guests in them. Stops
// at a free bed, and returns it.
fn Plan.reach_beds(
  self,
  guest: Guest,
  edit wanted_by: Map<Bed, Guest>,
  edit reached: List<Guest>,
) -> Bed? {
  for bed in @acceptable[guest] {
    if wanted_by.has(bed) or @is_blocked(bed) { continue }
    wanted_by[bed] = guest
    holder = @guest_in.get(bed) else return bed
    reached.push(holder)
  }

  none
}

// Makes a chain's moves, from the free bed back to the guest who had none.
fn Plan.shift(edit self, free_bed: Bed, wanted_by: Map<Bed, Guest>) {
  var vacant: Bed? = free_bed
  while vacant is some(bed) { vacant = @move(wanted_by[bed], bed) }
}

// Returns the bed that the guest left.
fn Plan.move(edit self, guest: Guest, bed: Bed) -> Bed? {
  left = @bed_of.put(guest, bed)
  if left is some(old_bed) { _ = @guest_in.swap_remove(old_bed) }
  @guest_in[bed] = guest
  @moved.add(guest)
  left
}

fn Plan.learn(edit self, guest: Guest, choices: [Choice]) {
  for choice in choices { @learn_bed(choice) }
  @acceptable[guest] = choices.map(choice => choice.bed)
}

// Only the first report of a bed counts, since a chain may have changed its guest after that.
fn Plan.learn_bed(edit self, choice: Choice) {
  if @stored.has(choice.bed) { return }
  if choice.holder is some(holder) {
    if @bed_of.has(holder.guest) { fail InTwoBeds { guest: holder.guest } }
    @bed_of[holder.guest] = choice.bed
    @guest_in[choice.bed] = holder.guest
  }

  @stored[choice.bed] = choice.holder
}
