// Reading a batch, and making its edits as one change.
import random
import server/scenarios { CommandResult, run_command }
import /src/main { output, refusal, saved_log, saved_pages, two_housed, with_camp }

// Ends a line in any of the three ways, and may add blank lines, comments and spaces.
fn random_gap(edit rng: random.Rng) -> Text {
  line_ends: List<Str> = ["\n", "\r\n", "\r"]
  skipped: List<Str> = ["", " \t", "# end", "#Å"]
  var gap = " ".repeat(rng.below(2)) + line_ends[rng.below(3)]
  while rng.below(3) == 0 { gap.add(skipped[rng.below(4)] + line_ends[rng.below(3)]) }
  gap + " ".repeat(rng.below(2))
}

test "a batch reports each guest once, from their first bed to their last" with scenarios {
  with_camp(two_housed, () => {
    batch = """
      \u{feff}# Monday's changes
      add-bed "Åke's sofa" Bo\r

      remove-bed barn
      add-guest Cleo cabin
      add-guest Dag attic
      confirm Dag attic
      release Dag
      remove-guest Dag
      """
    expect output("batch", batch)
      == "Bo moves from barn to Åke's sofa.\nCleo gets cabin.\nNobody is waiting.\n"
  })
}

test "forbidding a guest's own bed in a batch can move them, though it's allowed again"
    with scenarios {
  with_camp(two_housed, () => {
    expect output("batch", "forbid Bo barn\nallow Bo barn")
      == "Bo moves from barn to cabin.\nNobody is waiting.\n"
  })
}

test "a batch with a bad line changes nothing" with scenarios {
  with_camp(two_housed, () => {
    expect refusal("batch", "remove-bed attic\nallow Bo attic")
      == "line 2: there's no bed named attic"
    expect refusal("batch", "remove-bed attic\ninit") == "line 2: a batch can only hold edits"

    before = output("guests")
    for line in ["dance", "allow Bo", "add-guest O'Brien", "add-bed --help", "add-bed ''"] {
      outcome = run_command("camp batch", input: "remove-bed attic\n{line}")
      expect outcome.exit_code == 2 and outcome.stderr.starts_with("placements: line 2: ")
    }

    expect run_command("camp batch", input: [0xff]).stderr == "placements: line 1: it isn't UTF-8\n"
    expect output("guests") == before
  })
}

test "a bare CR ends a line of a batch" with scenarios {
  with_camp([], () => {
    expect output("batch", "# Monday\radd-bed attic\radd-guest Ada attic\r")
      == "Ada gets attic.\nNobody is waiting.\n"
    expect refusal("batch", "# Tuesday\r\n\radd-bed loft\nallow Bo loft\r")
      == "line 4: there's no guest named Bo"
  })
}

test "a batch that opens with begin is applied only if it closes with end" with scenarios {
  with_camp(["add-bed attic", "add-guest Ada attic"], () => {
    cut = "begin\nadd-bed room1\nadd-bed room12\nadd-guest Bo room1"
    expect refusal("batch", cut, exit_code: 2) == "the batch was cut short: it has begin and no end"

    whole = "# Wednesday\n begin \nadd-bed room1\nadd-bed room12\nadd-guest Bo room12\n"
      + "add-bed end\nend\n\n# done"
    expect output("batch", whole) == "Bo gets room12.\nNobody is waiting.\n"
    expect refusal("batch", "begin\nremove-guest Bo\nend\nremove-guest Ada\n", exit_code: 2)
      == "line 4: only blank lines and comments may follow end"
    expect output("batch", "add-guest begin end") == "begin gets end.\nNobody is waiting.\n"
  })
}

test "a batch that's cut at any byte before its end makes none of its edits" (seed: Int)
    with scenarios {
  set_time_limit(120s)
  with_camp([], () => {
    var rng = random.new(seed)
    opening = "{"\u{feff}".repeat(rng.below(2))}{random_gap(edit rng).repeat(rng.below(2))}begin"
    var batch = opening + random_gap(edit rng)
    beds = ["end", "begin", "'Å 1'"].filter(_ => rng.below(2) == 0)
    for bed in beds { batch.add("add-bed {bed}{random_gap(edit rng)}") }
    batch.add("end")

    before = saved_pages()
    for size in 0..batch.size {
      outcome = run_command("camp batch", input: batch.bytes[..size])
      expect saved_pages() == before and saved_log() is none
      if size >= opening.size {
        expect outcome == CommandResult {
          exit_code: 2,
          stderr: "placements: the batch was cut short: it has begin and no end\n",
        }
      }
    }

    _ = output("batch", batch + random_gap(edit rng).repeat(rng.below(2)))
    expect output("beds").lines().size == beds.size
  })
}
