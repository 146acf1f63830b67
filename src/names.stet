// The names of guests, beds and hosts, and the indexes that find a record by its name.
//
// An index is a digital search tree: each bit of a name's hash chooses a branch. It stays about as
// shallow as a balanced tree without ever being rebalanced, so an edit changes only a few links.
import unicode
import xxh
import ./pages { Damaged }
import ./records { Field, Id, Records, keeps_beds, only_read, root, text_size }

pub type Name = Text where is_name(it), "has to be one line of text, with no space at either end"

fn is_name(text: Str) -> Bool {
  not text.is_empty()
    and unicode.trim(text).size == text.size
    and not text.chars.any(char => char.is_unsafe_to_print())
}

// No-break spaces, a soft hyphen, a zero-width space, and two spaces in a row.
const unseen: [Str; 5] = ["\u{a0}", "\u{202f}", "\u{ad}", "\u{200b}", "  "]

// Whether a name would pass for another. It can't be added, but an earlier version may have done
// so.
pub fn needs_retyping(name: Name) -> Bool { unseen.any(part => name.contains(part)) }

// Case doesn't count. Two missing names are the same too.
pub fn are_same(one: Str?, other: Str?) -> Bool {
  one.map(name => unicode.name_key(name)) == other.map(name => unicode.name_key(name))
}

pub table Index | noun: Str | top: Field {
  guests        | "guest"   | :guest_index
  beds          | "bed"     | :bed_index
  hosts         | "host"    | :host_index
}

// The place of a link in a tree.
data Branch { record: Id, field: Field }

// Returns the guest, bed or host that has this name, whatever its case.
pub fn Index.find(self, edit records: Records, name: Name) -> Id? {
  claim only_read(old records, records)

  branch = @branch_for(edit records, name)
  records.get(try records.link(branch.record, branch.field), :name_owner)
}

// Returns the name's new record, or none if the name is taken.
pub fn Index.add(self, edit records: Records, name: Name, owner: Id) -> Id? {
  claim if succeeds { keeps_beds(old records, records) }

  branch = @branch_for(edit records, name)
  if records.link(branch.record, branch.field) is not none { return none }

  node = records.add(:name)
  records.set(node, :name_hash, hash_of(unicode.name_key(name)))
  records.set_link(node, :name_owner, owner)
  for at in reverse 0..name.size.ceil_div(text_size) {
    invariant keeps_beds(old records, records)

    piece = records.add_text(name.bytes[at * text_size..].first_items(text_size))
    records.set_link(piece, :more_text, records.link(node, :name_text))
    records.set_link(node, :name_text, piece)
  }

  records.set_link(branch.record, branch.field, node)
  node
}

pub fn Index.remove(self, edit records: Records, node: Id) {
  claim if succeeds { keeps_beds(old records, records) }

  branch = @branch_for(edit records, read(edit records, node))
  if records.link(branch.record, branch.field) != node {
    fail Damaged { what: "record {node} is missing from its index" }
  }

  // Any leaf below the node can take its place, since their hashes begin with the same bits.
  leaf = detach_leaf(edit records, branch)
  if leaf != node {
    for side in sides { records.set_link(leaf, side, records.link(node, side)) }
    records.set_link(branch.record, branch.field, leaf)
  }

  for piece in pieces(edit records, node) {
    invariant keeps_beds(old records, records)

    records.free(piece, :text)
  }

  records.free(node, :name)
}

// Returns every name record in the index, in no useful order.
pub fn Index.nodes(self, edit records: Records) -> List<Id> {
  var nodes: List<Id> = [records.link(root, @top) else return []], visited: Size = 0
  while visited < nodes.size {
    records.check_steps(visited)
    for side in sides {
      if records.link(nodes[visited], side) is some(child) { nodes.push(child) }
    }

    visited += 1
  }

  nodes
}

// Returns every guest, bed or host in the index, in no useful order.
pub fn Index.owners(self, edit records: Records) -> Set<Id> {
  var owners = Set<Id>()
  for node in @nodes(edit records) {
    owner = records.get(node, :name_owner)
    if not owners.add(owner) {
      fail Damaged { what: "record {owner} is in its index twice" }
    }
  }

  owners
}

// Returns the name as it was typed when it was added.
pub fn read(edit records: Records, node: Id) -> Name {
  claim only_read(old records, records)

  var bytes = List<u8>()
  for piece in pieces(edit records, node) { bytes.append(records.text(piece)) }
  if bytes[..bytes.find_or_end(0)].utf8() is some(text) and Name.of(text) is some(name) {
    return name
  }

  fail Damaged { what: "record {node} doesn't hold a name" }
}

// Returns the text records that hold a name.
pub fn pieces(edit records: Records, node: Id) -> List<Id> {
  claim only_read(old records, records)

  var found = List<Id>(), next = records.link(node, :name_text)
  while next is some(piece) {
    records.check_steps(found.size)
    found.push(piece)
    next = records.link(piece, :more_text)
  }

  found
}

const sides: [Field; 2] = [:zero_branch, :one_branch]

// The hash is stored, so changing it would change the file's format.
fn hash_of(key: Str) -> u32 { xxh.xxh32(key) }

// Returns the link that leads to this name, or else the empty one where it belongs.
fn Index.branch_for(self, edit records: Records, name: Name) -> Branch {
  claim only_read(old records, records)
  claim if succeeds { result.field.kind is not :bed }

  key = unicode.name_key(name)
  hash = hash_of(key)
  var branch = Branch { record: root, field: @top }, depth = 0
  while records.link(branch.record, branch.field) is some(node) {
    records.check_steps(depth)
    if records.get(node, :name_hash) == hash and unicode.name_key(read(edit records, node)) == key {
      break
    }

    branch = Branch { record: node, field: sides[(hash >> (depth % 32)) & 1] }
    depth += 1
  }

  branch
}

// Cuts a leaf from the subtree that this link leads to, and returns it.
fn detach_leaf(edit records: Records, top: Branch) -> Id {
  proved require top.field.kind is not :bed
  claim if succeeds { keeps_beds(old records, records) }

  var branch = top, depth = 0
  loop {
    records.check_steps(depth)
    node = records.get(branch.record, branch.field)
    side = sides.first_where(field => records.link(node, field) is not none) else {
      records.set_link(branch.record, branch.field, none)
      return node
    }

    branch = Branch { record: node, field: side }
    depth += 1
  }
}
