import system { FakeDisk }
import ./fixtures { new_records, written }

with Fs, Disk, FileInfo, FileControl = FakeDisk.new()

test is_name {
  "Åsa Öberg"   => true
  "Bed 4, loft" => true
  ""            => false
  " Ada"        => false
  "Ada "        => false
  "Ada\tB"      => false
  "Ada\nB"      => false
}

test "a name is found whatever its case, and however its accents were typed" {
  var stored = new_records()
  node = Index.guests.add(edit stored, "Åsa", 7) else panic("the name is free")
  expect Index.guests.find(edit stored, "a\u{30a}SA") == 7
  expect Index.guests.add(edit stored, "åsa", 8) is none
  expect Index.guests.find(edit stored, "Asa") is none
  expect Index.beds.find(edit stored, "Åsa") is none
  expect read(edit stored, node) == "Åsa"
}

test "a name of any length reads back" {
  name = "x" + "ö".repeat(each(0, 11, 12, 3000)) + each("", "x")
  var stored = new_records()
  node = Index.beds.add(edit stored, name, 7) else panic("the name is free")
  stored = written(stored)
  expect read(edit stored, node) == name and Index.beds.find(edit stored, name) == 7
}

test "two names with the same hash are told apart" {
  expect hash_of("guest 88916") == hash_of("guest 209362")
  var stored = new_records()
  first = Index.guests.add(edit stored, "guest 88916", 1) else panic("the name is free")
  expect Index.guests.add(edit stored, "guest 209362", 2) is not none
  expect Index.guests.find(edit stored, "guest 209362") == 2

  Index.guests.remove(edit stored, first)
  expect Index.guests.find(edit stored, "guest 88916") is none
  expect Index.guests.find(edit stored, "guest 209362") == 2
}

test "an index agrees with a Map as names come and go" (toggles: List<u8>) {
  var stored = new_records(), model = Map<u32, Id>()
  for number in List.filled_by(20, n => u32(n)) + toggles.map(toggle => u32(toggle % 30)) {
    if model.swap_remove(number) is some(node) {
      Index.guests.remove(edit stored, node)
    } else {
      model[number] = Index.guests.add(edit stored, "g{number}", number + 1) else panic("it's free")
    }
  }

  expect Index.guests.nodes(edit stored).sorted() == model.values().sorted()
  for number in 0..30 {
    found = Index.guests.find(edit stored, "g{number}")
    expect found == if model.has(u32(number)) { some(u32(number + 1)) } else { none }
  }
}

test "a tree that loops is reported, and doesn't hang" {
  var stored = new_records()
  node = Index.guests.add(edit stored, "Ada", 1) else panic("the name is free")
  for side in sides { stored.set_link(node, side, node) }
  expect Index.guests.find(edit stored, "Bo") fails Damaged { what: "some links form a loop" }
  expect Index.guests.nodes(edit stored) fails Damaged { what: "some links form a loop" }
  expect Index.guests.remove(edit stored, node) fails Damaged { what: "some links form a loop" }
}
