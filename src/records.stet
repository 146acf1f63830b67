// Records of eight words, packed into pages. The first word is the record's kind, and the table
// `Field` says what the others hold. Most are links, which are the numbers of other records.
import ./pages { Body, Changes, Damaged, Pages }

const words_per_record = 8
const records_per_page = pages.body_size / (4 * words_per_record)
const first_text_word = 2
pub const text_size = 4 * (words_per_record - first_text_word)
const format_mark: u32 = 0x3143_4c50  // "PLC1"

// A camp has this mark while it has hosts, so that a version that would overfill them refuses it.
const hosts_format_mark: u32 = 0x3243_4c50  // "PLC2"

// The word after the first page's last record. Earlier versions leave it as it is.
const stamp_word = records_per_page * words_per_record

// A record's number. Nothing links to the root, so in a link 0 means none.
pub type Id = u32
pub const root: Id = 0

// The order of these cases is part of the file's format.
pub type Kind = free | root | name | text | guest | bed | pairing | host | welcome

type Position = Int where 1 <= it < words_per_record

pub table Field          | kind: Kind | position: Position {
  next_free              | :free      | 1
  format                 | :root      | 1
  record_count           | :root      | 2
  first_free             | :root      | 3
  first_waiting          | :root      | 4
  guest_index            | :root      | 5
  bed_index              | :root      | 6
  host_index             | :root      | 7
  name_hash              | :name      | 1
  name_owner             | :name      | 2
  name_text              | :name      | 3
  zero_branch            | :name      | 4
  one_branch             | :name      | 5
  more_text              | :text      | 1
  guest_pairings         | :guest     | 1
  next_waiting           | :guest     | 2
  previous_waiting       | :guest     | 3
  guest_name             | :guest     | 4
  guest_bed              | :guest     | 5
  guest_welcomes         | :guest     | 6
  bed_pairings           | :bed       | 1
  bed_name               | :bed       | 2
  bed_guest              | :bed       | 3
  bed_is_confirmed       | :bed       | 4
  bed_host               | :bed       | 5
  next_host_bed          | :bed       | 6
  previous_host_bed      | :bed       | 7
  next_guest_pairing     | :pairing   | 1
  previous_guest_pairing | :pairing   | 2
  next_bed_pairing       | :pairing   | 3
  previous_bed_pairing   | :pairing   | 4
  pairing_guest          | :pairing   | 5
  pairing_bed            | :pairing   | 6
  host_name              | :host      | 1
  host_beds              | :host      | 2
  host_welcomes          | :host      | 3
  host_has_limit         | :host      | 4
  host_limit             | :host      | 5
  next_guest_welcome     | :welcome   | 1
  previous_guest_welcome | :welcome   | 2
  next_host_welcome      | :welcome   | 3
  previous_host_welcome  | :welcome   | 4
  welcome_guest          | :welcome   | 5
  welcome_host           | :welcome   | 6
}

// No two fields of a record overlap.
claim every a: Field {
  every b: Field { a == b or a.kind != b.kind or a.position != b.position }
}

pub type Problem = other_format | no_numbers_left

pub type Records { pages: Pages }

// What a field holds, or none if its record is of another kind or hasn't been read yet. The proofs
// see the records through this, so they say nothing of a page that no command has needed.
pub spec fn Records.known(self, id: Id, field: Field) -> u32? {
  opaque
  if @known_word(id, 0) == u32(Int(field.kind)) { @known_word(id, field.position) } else { none }
}

spec fn Records.known_word(self, id: Id, position: Int) -> u32? {
  require 0 <= position < words_per_record

  @pages.known(page_of(id), start_of(id) + position)
}

// Whether every field that was known is as it was.
pub spec fn only_read(before: Records, after: Records) -> Bool {
  every id: Id {
    every field: Field { is_kept(before, after, id, field) }
  }
}

// The same, apart from this one field.
pub spec fn only_set(before: Records, after: Records, id: Id, field: Field) -> Bool {
  every other: Id {
    every kept: Field {
      (other == id and kept == field) or is_kept(before, after, other, kept)
    }
  }
}

pub spec fn is_kept(before: Records, after: Records, id: Id, field: Field) -> Bool {
  if before.known(id, field) is some(was) { after.known(id, field) == was }
}

// Whether each bed has the guest and the confirmation that it had.
pub spec fn keeps_beds(before: Records, after: Records) -> Bool {
  every id: Id {
    is_kept(before, after, id, :bed_guest) and is_kept(before, after, id, :bed_is_confirmed)
  }
}

// Whether every other record is as it was, apart from the root.
pub spec fn only_changed(before: Records, after: Records, id: Id) -> Bool {
  every other: Id {
    every field: Field {
      other == id or field.kind is :root or is_kept(before, after, other, field)
    }
  }
}

// The first page of a store that has only its root.
pub fn first_page() -> Body {
  var body = List.filled(pages.body_size, u8(0))
  body.store_le32(0, u32(Int(Kind.root)))
  body.store_le32(4 * Field.format.position, format_mark)
  body.store_le32(4 * Field.record_count.position, 1)
  body
}

pub fn Records.open(take opened: Pages) -> Records {
  var records = Records { pages: opened }
  mark = records.get(root, :format)
  if mark != format_mark and mark != hosts_format_mark { fail Problem.other_format }
  needed = Int(records.get(root, :record_count)).ceil_div(records_per_page)
  if records.pages.count != needed {
    fail Damaged { what: "the file has {records.pages.count} pages and should have {needed}" }
  }

  records
}

// Call this once a host has been added or removed.
pub fn Records.mark_format(edit self) {
  claim keeps_beds(old self, self)

  @set(root, :format, @needed_mark())
}

fn Records.needed_mark(edit self) -> u32 {
  if @link(root, :host_index) is none { format_mark } else { hosts_format_mark }
}

// Call this once an edit is complete. The stamp is a hash of all the edits so far, so a log can
// tell its own pages from a copy that has had other edits, even ones that undid the log's.
pub fn Records.stamp(edit self) {
  claim only_read(old self, self)

  previous = @pages.word(page_of(root), stamp_word)
  if @pages.hash_of_changes(previous) is some(stamp) {
    @pages.set_word(page_of(root), stamp_word, stamp)
  }
}

pub fn Records.changes(self) -> Changes { @pages.changes() }

pub fn Records.kind(edit self, id: Id) -> Kind {
  Kind.all.get(@word(id, 0)) else fail Damaged { what: "record {id} is of no known kind" }
}

pub fn Records.get(edit self, id: Id, field: Field) -> u32 {
  claim if succeeds { @known(id, field) == result }
  claim only_read(old self, self)

  @check_kind(id, field.kind)
  @word(id, field.position)
}

pub fn Records.set(edit self, id: Id, field: Field, value: u32) {
  // What's set reads back, and no other field of any record changes.
  claim if succeeds { @known(id, field) == value }
  claim only_set(old self, self, id, field)

  prove every other: Field {
    other == field or other.kind != field.kind or other.position != field.position
  }

  @check_kind(id, field.kind)
  @set_word(id, field.position, value)
}

pub fn Records.link(edit self, id: Id, field: Field) -> Id? {
  claim if succeeds { result != root and @known(id, field) == (result else root) }
  claim only_read(old self, self)

  target = @get(id, field)
  if target == root { none } else { target }
}

// Follows a link whose target has to link back. Checksums can't tell that a page is out of date, so
// this is what notices half of a change.
pub fn Records.mutual_link(edit self, id: Id, field: Field, back: Field) -> Id? {
  claim if succeeds { result != root and @known(id, field) == (result else root) }
  claim if succeeds and result is some(target) { id != root and @known(target, back) == id }
  claim only_read(old self, self)

  target = try @link(id, field)
  if @link(target, back) != id {
    fail Damaged { what: "record {target} doesn't link back to record {id}" }
  }

  target
}

pub fn Records.set_link(edit self, id: Id, field: Field, target: Id?) {
  claim if succeeds { @known(id, field) == (target else root) }
  claim only_set(old self, self, id, field)

  @set(id, field, target else root)
}

// Returns the bytes that fill a text record after its link.
pub fn Records.text(edit self, id: Id) -> List<u8> {
  claim only_read(old self, self)

  @check_kind(id, :text)
  var bytes = List<u8>()
  for position in first_text_word..words_per_record { bytes.put_le32(@word(id, position)) }
  bytes
}

// Returns a new text record that holds these bytes, padded with zeros.
pub fn Records.add_text(edit self, bytes: [u8]) -> Id {
  require bytes.size <= text_size
  claim if succeeds { keeps_beds(old self, self) }

  id = @add(:text)
  var padded = [u8(0); text_size]
  padded[..bytes.size].copy_from(bytes)
  for at in 0..text_size by 4 {
    invariant keeps_beds(old self, self)

    @set_word(id, first_text_word + at / 4, padded.load_le32(at))
  }

  id
}

// Fails if a walk has taken so many steps that it must be going round in circles.
pub fn Records.check_steps(edit self, steps: Int) {
  claim only_read(old self, self)

  if steps > @get(root, :record_count) { fail Damaged { what: "some links form a loop" } }
}

// Returns a new record whose fields are all 0. Freed records are used before the file grows.
pub fn Records.add(edit self, kind: Kind) -> Id {
  // Whatever the file holds, a record that's in use is never given out again.
  claim if succeeds {
    is_unused(old self, result) and only_changed(old self, self, result)
  }

  id = @take_free() else @take_unused()
  @clear(id, kind)
  id
}

spec fn is_unused(stored: Records, id: Id) -> Bool {
  every field: Field { field.kind is :free or stored.known(id, field) is none }
}

// The record is wiped, so that a removed name doesn't stay in the file.
pub fn Records.free(edit self, id: Id, kind: Kind) {
  claim if succeeds { only_changed(old self, self, id) }
  claim if succeeds and kind is not :bed { keeps_beds(old self, self) }

  @check_kind(id, kind)
  @clear(id, :free)
  @set_link(id, :next_free, @link(root, :first_free))
  @set_link(root, :first_free, id)
}

// Checks that every record is either free or in `used`, and just once, and that the mark fits them.
pub fn Records.audit(edit self, take used: List<Id>) {
  var all = used, next = @link(root, :first_free)
  while next is some(id) {
    @check_steps(all.size)
    all.push(id)
    next = @link(id, :next_free)
  }

  all.sort()
  if all.size != @get(root, :record_count) or any at, id in all { id != at } {
    fail Damaged { what: "some records are lost, or are used twice" }
  }

  if @get(root, :format) != @needed_mark() {
    fail Damaged { what: "the format's mark doesn't say whether there are hosts" }
  }
}

fn Records.take_free(edit self) -> Id? {
  claim if succeeds {
    if result is some(id) {
      is_unused(old self, id) and only_changed(old self, self, id)
    } else {
      only_read(old self, self)
    }
  }

  id = try @link(root, :first_free)
  @set_link(root, :first_free, @link(id, :next_free))
  id
}

fn Records.take_unused(edit self) -> Id {
  claim if succeeds {
    is_unused(old self, result) and only_changed(old self, self, result)
  }

  id = @get(root, :record_count)
  @set(root, :record_count, id.checked_add(1) else fail Problem.no_numbers_left)
  if page_of(id) == @pages.count { @add_page() }
  @check_free(id)  // It's in use if the root's page is out of date.
  id
}

fn Records.check_free(edit self, id: Id) {
  claim if succeeds { is_unused(self, id) }
  claim only_read(old self, self)

  @check_kind(id, :free)
}

fn Records.add_page(edit self) {
  claim only_read(old self, self)

  _ = @pages.add()
}

fn Records.clear(edit self, id: Id, kind: Kind) {
  claim only_changed(old self, self, id)

  @set_word(id, 0, u32(Int(kind)))
  for position in 1..words_per_record { @set_word(id, position, 0) }
}

// Every access checks the kind, so a stray link is reported and not followed.
fn Records.check_kind(edit self, id: Id, kind: Kind) {
  if @word(id, 0) != Int(kind) {
    fail Damaged { what: "record {id} isn't a {kind.name} record" }
  }
}

fn page_of(id: Id) -> u32 { id / records_per_page }
fn start_of(id: Id) -> Int { Int(id) % records_per_page * words_per_record }

fn Records.word(edit self, id: Id, position: Int) -> u32 {
  @pages.word(page_of(id), start_of(id) + position)
}

fn Records.set_word(edit self, id: Id, position: Int, value: u32) {
  @pages.set_word(page_of(id), start_of(id) + position, value)
}
