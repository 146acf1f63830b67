// The `move` command, to a free bed or as a trade.
import random
import server/scenarios { run_command }
import /src/main { output, refusal, saved_pages, three_housed, with_camp }

// Each housed guest's bed, as `guests` lists it.
fn placements() -> Map<Text, Text> {
  rows = output("guests").lines().map(line => line.split('\t').map(cell => copy cell))
  Map.of(rows, row => (copy row[0], copy row[2])).filter((_, bed) => not bed.is_empty())
}

test "guests trade beds or move to free ones, and a chain may move them again" with scenarios {
  with_camp(three_housed, () => {
    expect output("move Bo attic")
      == "Bo moves from barn to attic.\nAda moves from attic to barn.\nNobody is waiting.\n"
    expect output("move Ada cot") == "Ada moves from barn to cot.\nNobody is waiting.\n"
    expect output("guests").lines() == [
      "Ada\tplaced\tcot\tattic, barn, cot",
      "Bo\tplaced\tattic\tbarn, attic",
      "Cleo\tplaced\ttent\ttent, attic",
    ]
    expect refusal("move Cleo attic") == "tent isn't acceptable for Bo: allow it first"
    expect refusal("batch", "allow Bo cot\nconfirm Bo attic\nmove Ada attic\n")
      == "line 3: Bo is confirmed in attic: release them first"
    expect refusal("batch", "add-guest Dag barn\nmove Dag barn\n")
      == "line 2: Dag is waiting, and has no bed to move from"
    expect output("batch", "move Ada barn\nmove Ada attic\nmove Cleo tent\nadd-guest Dag attic\n")
      == "Bo moves from attic to barn.\nDag gets attic.\nNobody is waiting.\n"
  })
}

test "a move that ends where it began changes nothing, even for a confirmed guest" with scenarios {
  with_camp(three_housed + ["confirm Cleo tent"], () => {
    before = saved_pages()
    expect output("move Ada attic") == "Nobody is waiting.\n"
    expect output("move Cleo tent") == "Nobody is waiting.\n"
    expect output("batch", "move Ada barn\nmove Bo barn") == "Nobody is waiting.\n"
    expect saved_pages() == before
  })
}

test "a move is refused for the first reason that applies, and for the named guest first"
    with scenarios {
  with_camp(three_housed + ["add-guest Dag", "add-host Sven cot", "limit Sven 0"], () => {
    expect refusal("move Ada cot") == "Sven is full, with a limit of 0: raise it first"
    expect refusal("move Bo cot") == "cot isn't acceptable for Bo: allow it first"
    expect refusal("move Bo tent") == "tent isn't acceptable for Bo: allow it first"
    expect refusal("move Cleo barn") == "barn isn't acceptable for Cleo: allow it first"

    _ = output("confirm Bo barn")
    for command in ["move Bo cot", "move Bo tent", "move Cleo barn"] {
      expect refusal(command) == "Bo is confirmed in barn: release them first"
    }

    _ = output("confirm Cleo tent")
    expect refusal("move Cleo barn") == "Cleo is confirmed in tent: release them first"
    expect refusal("move Dag barn") == "Dag is waiting, and has no bed to move from"
    expect refusal("move Dag loft") == "there's no bed named loft"
    expect refusal("move Eva loft") == "there's no guest named Eva"
    for wrong in ["move Ada", "move Ada barn cot"] { _ = refusal(wrong, exit_code: 2) }
  })
}

test "a full host's guests can change beds or trade, but nobody can join them" with scenarios {
  with_camp(three_housed + ["add-host Sven attic cot", "limit Sven 1"], () => {
    is_full = "Sven is full, with a limit of 1: raise it first"
    expect output("move Ada cot") == "Ada moves from attic to cot.\nNobody is waiting.\n"
    expect refusal("move Bo attic") == is_full
    expect refusal("batch", "move Bo attic\nlimit Sven 2") == "line 1: {is_full}"
    expect refusal("batch", "forbid Ada cot\nmove Bo attic\nallow Cleo cot\nmove Cleo cot")
      == "line 4: {is_full}"

    expect output("batch", "allow Bo cot\nmove Bo cot")
      == "Bo moves from barn to cot.\nAda moves from cot to barn.\nNobody is waiting.\n"
    expect output("batch", "add-bed loft Bo\nmove Bo loft\nmove Cleo attic")
      == "Bo moves from cot to loft.\nCleo moves from tent to attic.\nNobody is waiting.\n"
    expect output("hosts") == "Sven\t1\t1\tattic, cot\t\n"
  })
}

// There are more guests than places, so each move is followed by a real search.
test "a move unhouses nobody, and moves no third guest" (seed: Int) with scenarios {
  set_time_limit(120s)
  with_camp([], () => {
    var rng = random.new(seed), beds = List.filled_by(6, n => "b{n}")
    var lines = beds.map(bed => "add-bed {bed}") + ["add-host Sven b0 b1 b2", "limit Sven 2"]
    for n in 0..7 {
      rng.shuffle(edit beds)
      lines.push("add-guest g{n} {beds.first_items(4).join(" ")}")
    }

    _ = output("batch", lines.join("\n"))
    for _ in 0..15 {
      (named, bed) = ("g{rng.below(7)}", "b{rng.below(6)}")
      before = placements()
      outcome = run_command("camp move {named} {bed}")
      after = placements()
      expect after.keys() == before.keys()
      expect before.all((guest, own) => after[guest] == own or guest == named or own == bed)
      expect outcome.exit_code == if after.get(named) == bed { 0 } else { 1 }
      _ = output("check")
    }
  })
}
