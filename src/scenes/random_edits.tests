// Random edits and batches, which are compared with the model in model.tests.
import random
import server/scenarios
import /src/main { output, refusal, with_camp }
import /src/model { Edit, Model }

// How the edits are given to the program. Each round is one edit or one batch.
table Pace     | rounds: Int {
  single_edits | 30
  batches      | 8
  mixed        | 25
}

// Returns none if this round is one edit on the command line.
fn Pace.batch_size(self, round: Int, edit rng: random.Rng) -> Int? {
  match self {
    :single_edits => none
    :batches => rng.below(25)
    :mixed => if round % 5 == 0 { 30 } else { none }
  }
}

// Makes the edits that `choose` gives, and compares each refusal, report and listing with the
// model.
fn compare_with_model(seed: Int, pace: Pace, choose: fn(Model, edit random.Rng) -> Edit) {
  with_camp([], () => {
    var rng = random.new(seed), camp = Model {}
    for round in 0..pace.rounds {
      batch_size = pace.batch_size(round, edit rng)
      var lines = List<Text>()
      for _ in 0..(batch_size else 1) {
        change = choose(camp, edit rng)
        var next = copy camp
        if next.apply(change) {
          lines.push(change.line())
          camp = next
        } else {
          if batch_size is none { _ = refusal(change.line()) }
          reason = refusal("batch", (lines + [change.line()]).join("\n"))
          expect reason.starts_with("line {lines.size + 1}: ")
        }
      }

      if batch_size is none and lines is [line] {
        camp.follow(output(line))
      } else {
        camp.follow(output("batch", lines.join("\n")))
      }

      expect output("guests") == camp.guest_table() and output("beds") == camp.bed_table()
      expect output("hosts") == camp.host_table()
      _ = output("check")
    }
  })
}

test "every edit keeps the rules, and reports what it did" (seed: Int) with scenarios {
  set_time_limit(120s)
  compare_with_model(seed, :single_edits, (camp, edit rng) => camp.random_edit(edit rng))
}

test "every batch keeps the rules, and reports what it did" (seed: Int) with scenarios {
  set_time_limit(120s)
  compare_with_model(seed, :batches, (camp, edit rng) => camp.random_edit(edit rng))
}

test "every edit and batch keeps the rules in a camp with hosts" (seed: Int) with scenarios {
  set_time_limit(120s)
  compare_with_model(seed, :mixed, (camp, edit rng) => camp.random_edit_with_hosts(edit rng))
}

test "moves keep the rules among other edits, with hosts or without" (seed: Int, has_hosts: Bool)
    with scenarios {
  set_time_limit(120s)
  compare_with_model(seed, :mixed, (camp, edit rng) => {
    if rng.below(3) == 0 and camp.random_move(edit rng) is some(move) { return move }
    if has_hosts { camp.random_edit_with_hosts(edit rng) } else { camp.random_edit(edit rng) }
  })
}

// Random edits seldom put a guest in a new bed with their old one's name, so this aims at that.
test "every guest who ends in another bed or house is reported" (seed: Int) with scenarios {
  set_time_limit(120s)
  compare_with_model(seed, :mixed, (camp, edit rng) => {
    for guest, bed in camp.placed {
      if not camp.beds.has(bed) and camp.guests.has(guest) { return :add_bed(bed, [guest]) }
    }

    if rng.below(6) == 0 and rng.choice(camp.beds.keys()) is some(bed) { return :remove_bed(bed) }
    if rng.below(6) == 0 and camp.random_move(edit rng) is some(move) { return move }
    camp.random_edit_with_hosts(edit rng)
  })
}

// Random edits seldom fill a host who has a free bed and a choice of leavers, so this aims at that.
test "guests who arrive at full hosts get the model's chains and groups" (seed: Int)
    with scenarios {
  set_time_limit(120s)
  with_camp([], () => {
    var rng = random.new(seed), camp = Model {}, beds = List.filled_by(11, n => "b{n}")
    var changes: List<Edit> = beds.map(bed => Edit.add_bed(bed, []))
    rng.shuffle(edit beds)
    for n in 0..2 {
      changes.push(:add_host("h{n}", beds[4 * n..].first_items(4)))
      changes.push(:limit("h{n}", 2))
    }

    for n in 0..9 {
      rng.shuffle(edit beds)
      changes.push(:add_guest("g{n}", beds.first_items(if n < 5 { 3 } else { 1 + rng.below(2) })))
      if n < 8 and rng.below(3) == 0 { continue }
      for change in changes { expect camp.apply(change) }
      camp.follow(output("batch", changes.map(change => change.line()).join("\n")))
      _ = output("check")
      changes.clear()
    }
  })
}
