test "two names with apostrophes aren't listed like one with a comma" {
  expect listed(["'t Hooft", "Lars'"]) != listed(["t Hooft, Lars"])
}

// Reads a list as its reader would: a name that opens a quote runs until that's closed.
fn read_list(text: Str) -> List<Text> {
  var found = List<Text>(), item = ""
  for piece in text.split_text(", ") {
    item.add(piece)
    words = if item.starts_with("'") { shlex.split(item) } else { some([copy item]) }
    if words is some([name]) {
      found.push(name)
      item.clear()
    } else {
      item.add(", ")
    }
  }

  found
}

test "a list of names reads back, whatever their punctuation" (spellings: List<List<u8>>) {
  pieces: List<Str> = ["a", "'", ",", ", b", " c", "\"", "\\"]
  texts = spellings.map(spelling => spelling.map(at => pieces[Int(at) % pieces.size]).join(""))
  given = texts.filter_map(text => Name.of(text))
  if not given.is_empty() { expect read_list(listed(given)) == given }
}
