import system { FakeDisk }
import ./fixtures { new_records }

with Fs, Disk, FileInfo, FileControl = FakeDisk.new()

// Ada is confirmed in the attic, Bo is in the barn, Cleo waits for the attic, and the cabin is
// free. Sven has the barn and the cabin. He has welcomed Bo, who won't take the cabin.
fn sample() -> Camp {
  var camp = Camp { records: new_records() }
  for name in ["attic", "barn", "cabin", "gone"] { camp.add_bed(name, []) }
  (attic, barn) = (camp.find_bed("attic"), camp.find_bed("barn"))
  camp.add_guest("Ada", [attic, barn])
  camp.add_guest("Bo", [barn])
  camp.add_guest("Cleo", [attic])
  camp.add_host("Sven", [barn, camp.find_bed("cabin")])
  camp.welcome(camp.find_host("Sven"), [camp.find_guest("Bo")])
  camp.forbid(camp.find_guest("Bo"), [camp.find_bed("cabin")])
  camp.remove_bed(camp.find_bed("gone"))
  camp.confirm(camp.find_guest("Ada"), attic)
  _ = camp.carry_out(camp.search())
  camp
}

test "a sound camp passes its audit" {
  var camp = sample()
  expect camp.audit() == Census { guests: 3, housed: 2, confirmed: 1, beds: 3, pairings: 4 }
}

table Sabotage           | finding: Str {
  share_a_bed            | "Cleo is in a bed that isn't theirs"
  unacceptable_bed       | "Cleo is in a bed that isn't acceptable"
  half_a_move            | "cabin has a guest who isn't in it"
  drop_from_waiting_list | "the waiting list isn't the guests with no bed"
  skip_a_chain           | "a chain of moves would house another guest"
  repeat_a_pairing       | "a pairing is there twice"
  half_a_pairing         | "the guests and the beds have different pairings"
  pair_another_guest     | "a guest has another's pairing"
  pair_another_bed       | "a bed has another's pairing"
  leak_a_record          | "some records are lost, or are used twice"
  drop_from_host         | "a bed's host doesn't have it"
  keep_the_old_mark      | "the format's mark doesn't say whether there are hosts"
  repeat_a_welcome       | "a welcome is there twice"
  half_a_welcome         | "the guests and hosts have different welcomes"
  welcome_another_guest  | "a guest has another's welcome"
  welcome_by_nobody      | "a host has another's welcome"
  overfill_a_host        | "Sven has more guests than their limit"
}

test "the audit finds each broken rule" {
  var camp = sample()
  cleo = camp.find_guest("Cleo")
  (attic, cabin) = (camp.find_bed("attic"), camp.find_bed("cabin"))
  sven = camp.find_host("Sven")
  pairing = camp.records.get(Id(cleo), :guest_pairings)
  welcome = camp.records.get(Id(sven), :host_welcomes)
  sabotage = each(Sabotage.all)
  match sabotage {
    :share_a_bed => camp.records.set_link(Id(cleo), :guest_bed, Id(attic))
    :unacceptable_bed => camp.link(cleo, cabin)
    :half_a_move => camp.records.set_link(Id(cabin), :bed_guest, Id(camp.find_guest("Bo")))
    :drop_from_waiting_list => camp.pick_up(cleo)
    :skip_a_chain => camp.allow(cleo, [cabin])
    :repeat_a_pairing => camp.add_pairing(cleo, attic)
    :half_a_pairing => Ring.bed_pairings.remove(edit camp.records, Id(attic), pairing)
    :pair_another_guest => camp.records.set_link(pairing, :pairing_guest, Id(camp.find_guest("Bo")))
    :pair_another_bed => camp.records.set_link(pairing, :pairing_bed, Id(cabin))
    :leak_a_record => _ = camp.records.add(:pairing)
    :drop_from_host => Ring.host_beds.remove(edit camp.records, Id(sven), Id(cabin))
    :keep_the_old_mark => camp.records.set(root, :format, "PLC1".bytes.load_le32(0))
    :repeat_a_welcome => camp.add_welcome(sven, camp.find_guest("Bo"))
    :half_a_welcome => camp.records.set_link(Id(sven), :host_welcomes, none)
    :welcome_another_guest => camp.records.set_link(welcome, :welcome_guest, Id(cleo))
    :welcome_by_nobody => camp.records.set_link(welcome, :welcome_host, none)
    :overfill_a_host => camp.records.set(Id(sven), :host_has_limit, 1)
  }

  expect camp.audit() fails Damaged { what: sabotage.finding }
}

test "the audit finds a chain of several moves, unless a confirmed placement blocks it" {
  var camp = sample()
  camp.allow(camp.find_guest("Bo"), [camp.find_bed("cabin")])
  expect camp.audit() succeeds

  camp.release(camp.find_guest("Ada"))
  expect camp.audit() fails Damaged { what: Sabotage.skip_a_chain.finding }
}

test "the audit finds a chain to a full host's free bed only if a guest there can leave" {
  var camp = sample()
  camp.set_limit(camp.find_host("Sven"), 1)
  for name in ["Bo", "Cleo"] { camp.allow(camp.find_guest(name), [camp.find_bed("cabin")]) }
  expect camp.audit() succeeds

  camp.add_bed("loft", [camp.find_guest("Bo")])
  expect camp.audit() fails Damaged { what: Sabotage.skip_a_chain.finding }
}

test "a guest's stray link doesn't let an edit empty someone else's bed" {
  var camp = sample()
  (cleo, barn) = (camp.find_guest("Cleo"), camp.find_bed("barn"))
  camp.allow(cleo, [barn])
  camp.records.set_link(Id(cleo), :guest_bed, Id(barn))
  expect camp.forbid(cleo, [barn]) fails Damaged {
    what: "record {barn} doesn't link back to record {cleo}",
  }
}

test "a bed that has lost its guest's pairing isn't removed from under them" {
  var camp = sample()
  attic = camp.find_bed("attic")
  camp.records.set_link(Id(attic), :bed_pairings, none)
  expect camp.remove_bed(attic) fails Damaged {
    what: "record {attic} has a guest, and no pairing with them",
  }
}

// Checksums can't catch this, since it's what a bug would write.
test "a stray link is reported by the audit, or else does no harm" (
  id: u8,
  field: records.Field,
  target: u8,
) {
  var camp = sample()
  count = camp.records.get(root, :record_count)
  candidates = List.filled_by(count, n => u32(n)).filter(n => camp.records.kind(n) == field.kind)
  camp.records.set(candidates[Int(id) % candidates.size], field, u32(target) % (count + 1))
  census = camp.audit() catch Damaged(_) { return }

  expect census.guests == 3 and census.beds == 3 and census.pairings == 4
  for guest in camp.guests() {
    camp.release(guest)
    camp.remove_guest(guest)
  }

  expect camp.audit() == Census { guests: 0, housed: 0, confirmed: 0, beds: 3, pairings: 0 }
}
