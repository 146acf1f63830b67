table LineEnd | text: Str {
  lf          | "\n"
  cr_lf       | "\r\n"
  cr          | "\r"
}

// `odd_comment` has the characters that end a line for other programs.
table Sample  | text: Str {
  empty       | ""
  spaces      | " \t\u{a0}"
  comment     | " # Åke's list \\"
  odd_comment | "#\u{b}a\u{c}b\u{1c}c\u{85}d\u{2028}e\u{2029}f\u{0}g"
  add_bed     | "add-bed \"Åke's sofa\""
  release     | "release Bo"
  open_quote  | "add-guest O'Brien"
}

// The commands that these lines hold, if the first has this number.
fn commands_in(samples: [Sample], first_number: Int) -> List<Line> {
  var lines = List<Line>()
  for at, sample in samples {
    command: Command = match sample {
      :add_bed => :add_bed("Åke's sofa", [])
      :release => :release("Bo")
      else => continue
    }

    lines.push(Line { number: first_number + at, command })
  }

  lines
}

test "every line is read and counted once, whatever ends it" (
  ended: List<(Sample, LineEnd)>,
  unended: Sample,
) {
  var input = "", samples = List<Sample>()
  for (sample, line_end) in ended {
    // An LF just after a CR is the rest of that line's end.
    if not (input.ends_with("\r") and sample is :empty and line_end is :lf) { samples.push(sample) }
    input.add("{sample.text}{line_end.text}")
  }

  input.add(unended.text)
  samples.push(unended)
  if samples.find(:open_quote) is some(at) {
    expect parse_batch(input) fails InvalidLine { number: at + 1, reason: "a quote isn't closed" }
  } else {
    expect parse_batch(input) == commands_in(samples, 1)
  }
}
