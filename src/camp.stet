// Guests, beds and acceptable pairings, as linked records. Each pairing is in two rings, its
// guest's and its bed's, and each guest who has no bed is in the waiting list.
part audit, chains, hosts, movers, placing

import io
import ./names { Index, Name }
import ./order
import ./pages { Changes, Damaged, Pages, Replaced }
import ./plan { Bed, Guest, Holder, Home, Host, Plan }
import ./records { Field, Id, Records, is_kept, only_read, only_set, root }
import ./rings { Ring }

// Why an edit can't be made.
pub type Refusal =
  | unknown(Index, Name)
  | name_is_taken(Index, Name)
  | needs_retyping(Index, Name)
  | not_acceptable(guest: Name, bed: Name)
  | confirmed(guest: Name, bed: Name)
  | has_no_bed(guest: Name)
  | host_is_full(host: Name, limit: Limit)
  | has_other_host(bed: Name, host: Name)
  | too_many_confirmed(host: Name, confirmed: Int, limit: Limit)
  | not_an_edit

pub type Camp {
  records: Records,
  movers: Movers = Movers {},
  // How many guests a host has, once they've been counted. `link`, `unlink` and `give_bed` keep
  // this up to date, so that a batch doesn't read all of a large host's beds for each line.
  guest_counts: Map<Host, Int> = Map(),
}

pub fn Camp.open(take opened: Pages) -> Camp { Camp { records: Records.open(opened) } }
pub fn Camp.changes(self) -> Changes { @records.changes() }

pub fn Camp.find_guest(edit self, name: Name) -> Guest {
  claim only_read(old @records, @records)

  Guest(Index.guests.find(edit @records, name) else fail Refusal.unknown(:guests, name))
}

pub fn Camp.find_bed(edit self, name: Name) -> Bed {
  claim only_read(old @records, @records)

  Bed(Index.beds.find(edit @records, name) else fail Refusal.unknown(:beds, name))
}

pub fn Camp.guest_name(edit self, guest: Guest) -> Name {
  claim only_read(old @records, @records)

  names.read(edit @records, @records.get(Id(guest), :guest_name))
}

pub fn Camp.bed_name(edit self, bed: Bed) -> Name {
  claim only_read(old @records, @records)

  names.read(edit @records, @records.get(Id(bed), :bed_name))
}

pub fn Camp.guests(edit self) -> List<Guest> {
  Index.guests.owners(edit @records).map(id => Guest(id))
}

pub fn Camp.beds(edit self) -> List<Bed> { Index.beds.owners(edit @records).map(id => Bed(id)) }

// The beds that are acceptable for this guest, in the order they were allowed.
pub fn Camp.beds_for(edit self, guest: Guest) -> List<Bed> {
  claim if succeeds { has_pairings(@records, guest, result) }
  claim only_read(old @records, @records)

  pairings = Ring.guest_pairings.members(edit @records, Id(guest))
  var beds = List<Bed>()
  beds.reserve(pairings.size)
  for at, pairing in pairings {
    invariant only_read(old @records, @records)
      and Ring.guest_pairings.lists(@records, Id(guest), pairings)
    invariant beds.size == at and every done in 0..at {
      @records.known(pairings[done], :pairing_bed) == Id(beds[done])
    }

    beds.push(@paired_bed(pairing))
  }

  prove are_pairings(@records, guest, pairings, beds)  // These are the ones that the claim needs.
  beds
}

// Whether the records pair this guest with just these beds, in this order.
spec fn has_pairings(stored: Records, guest: Guest, beds: [Bed]) -> Bool {
  opaque
  any pairings: List<Id> { are_pairings(stored, guest, pairings, beds) }
}

spec fn are_pairings(stored: Records, guest: Guest, pairings: [Id], beds: [Bed]) -> Bool {
  Ring.guest_pairings.lists(stored, Id(guest), pairings)
    and pairings.size == beds.size
    and every at, pairing in pairings { stored.known(pairing, :pairing_bed) == Id(beds[at]) }
}

pub fn Camp.guests_for(edit self, bed: Bed) -> List<Guest> {
  claim only_read(old @records, @records)

  Ring.bed_pairings.members(edit @records, Id(bed)).map(pairing => @paired_guest(pairing))
}

// A new guest joins the end of the waiting list.
pub fn Camp.add_guest(edit self, name: Name, beds: [Bed]) {
  claim if succeeds { keeps_confirmed(old self, self) }

  id = @records.add(:guest)
  @records.set_link(id, :guest_name, @add_name(:guests, name, id))
  Ring.waiting_list.push_back(edit @records, root, id)
  @allow(Guest(id), beds)
}

pub fn Camp.add_bed(edit self, name: Name, guests: [Guest]) {
  claim if succeeds { keeps_confirmed(old self, self) }

  id = @records.add(:bed)
  @records.set_link(id, :bed_name, @add_name(:beds, name, id))
  for guest in Set.of(guests) { @add_pairing(guest, Bed(id)) }
}

// Adds the pairings that aren't there yet.
pub fn Camp.allow(edit self, guest: Guest, beds: [Bed]) {
  claim if succeeds { keeps_confirmed(old self, self) }

  var paired = Set.of(@beds_for(guest))
  for bed in beds {
    if paired.add(bed) { @add_pairing(guest, bed) }
  }
}

// Removes those of the pairings that are there.
pub fn Camp.forbid(edit self, guest: Guest, beds: [Bed]) {
  claim if succeeds { keeps_confirmed(old self, self) }

  unwanted = Set.of(beds)
  for pairing in Ring.guest_pairings.members(edit @records, Id(guest)) {
    if unwanted.has(@paired_bed(pairing)) { @remove_pairing(pairing) }
  }
}

pub fn Camp.remove_guest(edit self, guest: Guest) {
  claim if succeeds { keeps_confirmed(old self, self) }

  id = Id(guest)
  for pairing in Ring.guest_pairings.members(edit @records, id) { @remove_pairing(pairing) }
  @note_departure(guest)

  prove keeps_confirmed(old self, self)
  for welcome in Ring.guest_welcomes.members(edit @records, id) { @remove_welcome(welcome) }
  Ring.waiting_list.remove(edit @records, root, id)
  Index.guests.remove(edit @records, @records.get(id, :guest_name))
  prove keeps_confirmed(old self, self)
  @records.free(id, :guest)
}

pub fn Camp.remove_bed(edit self, bed: Bed) {
  claim if succeeds { keeps_confirmed(old self, self) }

  id = Id(bed)
  for pairing in Ring.bed_pairings.members(edit @records, id) { @remove_pairing(pairing) }
  if @host_of(bed) is some(host) { Ring.host_beds.remove(edit @records, Id(host), id) }
  Index.beds.remove(edit @records, @records.get(id, :bed_name))
  if @holder_of(bed) is not none {
    fail Damaged { what: "record {bed} has a guest, and no pairing with them" }
  }

  @records.free(id, :bed)
  @movers.note_removed_bed(bed)
}

fn Camp.add_name(edit self, index: Index, name: Name, owner: Id) -> Id {
  if names.needs_retyping(name) { fail Refusal.needs_retyping(index, name) }
  index.add(edit @records, name, owner) else fail Refusal.name_is_taken(index, name)
}

fn Camp.add_pairing(edit self, guest: Guest, bed: Bed) {
  claim if succeeds { keeps_confirmed(old self, self) }

  pairing = @records.add(:pairing)
  @records.set_link(pairing, :pairing_guest, Id(guest))
  @records.set_link(pairing, :pairing_bed, Id(bed))
  Ring.guest_pairings.push_back(edit @records, Id(guest), pairing)
  Ring.bed_pairings.push_back(edit @records, Id(bed), pairing)
}

// Every placement rests on a pairing, so this is where any removal ends one.
fn Camp.remove_pairing(edit self, pairing: Id) {
  claim if succeeds { keeps_confirmed(old self, self) }

  guest = @paired_guest(pairing)
  bed = @paired_bed(pairing)
  if @bed_of(guest) == bed { @displace(guest) }

  prove keeps_confirmed(old self, self)
  Ring.guest_pairings.remove(edit @records, Id(guest), pairing)
  Ring.bed_pairings.remove(edit @records, Id(bed), pairing)
  @records.free(pairing, :pairing)
}

fn Camp.paired_guest(edit self, pairing: Id) -> Guest {
  Guest(@records.get(pairing, :pairing_guest))
}

fn Camp.paired_bed(edit self, pairing: Id) -> Bed { Bed(@records.get(pairing, :pairing_bed)) }
