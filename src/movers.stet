// Works out who moved. An edit notes where each guest was as it picks them up, and once its chains
// are made, those places are compared with where the guests are now.
part of camp

// A guest whose bed isn't the one that they had before the edit.
pub data Move { guest: Name, from: Name?, to: Destination }

pub type Destination =
  | bed(Name)
  | namesake(bed: Name, old_host: Name?, new_host: Name?)  // a new bed with the old one's name
  | waiting_list
  | gone

// What has been noted so far in this edit. Only this file uses the fields.
type Movers {
  // Each guest who has been picked up, with the bed that they began in, or none if they had no bed.
  old_beds: Map<Guest, OldBed?> = Map(),
  // A new bed may have the record of one of these, and its name too.
  removed_beds: Set<Bed> = Set(),
  // The trades between guests who hadn't been picked up before.
  trades: List<Trade> = [],
  // The removed guests who began in a bed.
  departures: List<Move> = [],
}

// A bed as it was when its guest last left it. The names are kept, since the records may be gone.
data OldBed { bed: Bed, name: Name, host: Name? }

data Trade { named: Guest, other: Guest }

// Call this before a guest leaves a bed or the waiting list. If they had come back to their old
// bed, it's noted again, since it may have gained a host.
fn Camp.note_pick_up(edit self, guest: Guest, had: Bed?) {
  claim only_read(old @records, @records)

  if @movers.old_beds.has(guest) and not @movers.is_back(guest, had) { return }
  old_bed = had.map(bed => OldBed { bed, name: @bed_name(bed), host: @host_name_of(bed) })
  @movers.old_beds[guest] = old_bed
}

// Call this once a guest who's being removed has no bed, and while they still have a name.
fn Camp.note_departure(edit self, guest: Guest) {
  claim only_read(old @records, @records)

  if @movers.old_beds.swap_remove(guest) is some(some(from)) {
    @movers.departures.push(Move { guest: @guest_name(guest), from: from.name, to: :gone })
  }
}

// Call this before either guest is picked up.
fn Movers.note_trade(edit self, named: Guest, other: Guest) {
  if not @old_beds.has(named) and not @old_beds.has(other) { @trades.push(Trade { named, other }) }
}

fn Movers.note_removed_bed(edit self, bed: Bed) { @removed_beds.add(bed) }

// Whether this is the very bed that a guest had before they were picked up, or they had none.
fn Movers.is_back(self, guest: Guest, bed: Bed?) -> Bool {
  @old_beds[guest]?.bed == bed and not (bed is some(same) and @removed_beds.has(same))
}

// The order in which guests are reported, before any line is held back.
// - The edit's own guests take turns as they were picked up, and the chains' guests come last.
// - When a guest is removed, whoever is last by then takes their turn (`swap_remove` does that).
// - Of a trade's two turns, the named guest has the earlier one. A new guest who has a removed
//   trader's record counts as that trader, so ask for this before a chain can pick them up.
fn Movers.turns(self, in_chains: Set<Guest>) -> List<Guest> {
  var guests = @old_beds.keys()
  for trade in @trades {
    named = @old_beds.position(trade.named) else continue
    other = @old_beds.position(trade.other) else continue
    if other < named { guests.swap(other, named) }
  }

  guests.filter(guest => not in_chains.has(guest)) + in_chains.keys()
}

// Returns the edit's moves in the order to print them, and starts afresh for the next edit.
fn Camp.take_moves(edit self, turns: [Guest]) -> List<Move> {
  claim only_read(old @records, @records)

  var moves = replace(edit @movers.departures, [])
  for guest in turns {
    if @move_of(guest) is some(move) { moves.push(move) }
  }

  @movers = Movers {}
  order.followable(moves)
}

// Returns none if the guest has ended up where they began, or in a new bed that has the same name
// and host.
fn Camp.move_of(edit self, guest: Guest) -> Move? {
  claim only_read(old @records, @records)

  old_bed = copy @movers.old_beds[guest]
  now = @bed_of(guest)
  if @movers.is_back(guest, now) { return none }

  var to = Destination.waiting_list
  if now is some(bed) {
    name = @bed_name(bed)
    to = :bed(name)
    if old_bed is some(left) and names.are_same(left.name, name) {
      host = @host_name_of(bed)
      if names.are_same(left.host, host) { return none }
      to = :namesake(name, left.host, host)
    }
  }

  Move { guest: @guest_name(guest), from: old_bed?.name, to }
}
