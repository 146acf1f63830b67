table LineEnd | text: Str {
  lf          | "\n"
  cr_lf       | "\r\n"
  cr          | "\r"
}

// `odd_comment` has the characters that end a line for other programs.
table Sample  | text: Str {
  empty       | ""
  spaces      | " \t\u{a0}"
  comment     | " # Åke's list \\"
  odd_comment | "#\u{b}a\u{c}b\u{1c}c\u{85}d\u{2028}e\u{2029}f\u{0}g"
  add_bed     | "add-bed \"Åke's sofa\""
  release     | "release Bo"
  open_quote  | "add-guest O'Brien"
}

// The commands that these lines hold, if the first has this number.
fn commands_in(samples: [Sample], first_number: Int) -> List<Line> {
  var lines = List<Line>()
  for at, sample in samples {
    command: Command = match sample {
      :add_bed => :add_bed("Åke's sofa", [])
      :release => :release("Bo")
      else => continue
    }

    lines.push(Line { number: first_number + at, command })
  }

  lines
}

test "every line is read and counted once, whatever ends it" (
  ended: List<(Sample, LineEnd)>,
  unended: Sample,
) {
  var input = "", samples = List<Sample>()
  for (sample, line_end) in ended {
    // An LF just after a CR is the rest of that line's end.
    if not (input.ends_with("\r") and sample is :empty and line_end is :lf) { samples.push(sample) }
    input.add("{sample.text}{line_end.text}")
  }

  input.add(unended.text)
  samples.push(unended)
  if samples.find(:open_quote) is some(at) {
    expect parse_batch(input) fails InvalidLine { number: at + 1, reason: "a quote isn't closed" }
  } else {
    expect parse_batch(input) == commands_in(samples, 1)
  }
}

test "begin and end change nothing of the lines between them" (
  samples: List<Sample>,
  line_end: LineEnd,
) {
  texts: List<Str> = ["# Monday", "\tbegin "] + samples.map(sample => sample.text)
  unclosed = texts.join(line_end.text)
  expect parse_batch(unclosed) fails CutShort {}

  closed = [unclosed[..], " end\u{a0}", "", "# done"].join(line_end.text)
  if samples.find(:open_quote) is some(at) {
    expect parse_batch(closed) fails InvalidLine { number: at + 3, reason: "a quote isn't closed" }
  } else {
    expect parse_batch(closed) == commands_in(samples, 3)
  }
}

test "a missing end is reported, whatever else is wrong" {
  line = each("begin", "dance", "end now", "end # done", "End", "'end'", "#\u{c}end")
  expect parse_batch("begin\n{line}\n") fails CutShort {}
  expect parse_batch(concat(["# M", [0xe5], "ndag\nbegin\n"])) fails CutShort {}
  expect parse_batch(concat(["begin\n", [0xff], "\nrelease Bo\n"])) fails CutShort {}
}

test "a begin or an end that's out of place is refused, with its line's number" {
  not_first = "begin has to come first"
  no_begin = "this end has no begin"
  too_late = "only blank lines and comments may follow end"
  (input, number, reason) = each(
    ("release Bo\nbegin", 2, not_first),
    ("release Bo\nbegin\nend", 2, not_first),
    ("begin\n\nbegin\nend", 3, not_first),
    ("end", 1, no_begin),
    ("end\nbegin", 1, no_begin),
    ("# begin\nrelease Bo\nend", 3, no_begin),
    ("begin\nend\nend", 3, too_late),
    ("begin\nend\nbegin", 3, too_late),
    ("begin\nend\n#\nrelease Bo\nend", 4, too_late),
  )
  line_end = each(LineEnd.all)
  expect parse_batch(input.replace("\n", line_end.text)) fails InvalidLine { number, reason }
}

test "a comment that isn't UTF-8 is refused, even after end" {
  input = concat([each("\n\n#", "begin\nend\n#"), [0xc3]])
  expect parse_batch(input) fails InvalidLine { number: 3, reason: "it isn't UTF-8" }
}
