// The helpers and sample camps that the tests in scenes/ share. Those run the real main on a
// simulated machine.
import random
import server/scenarios { read_file_bytes, run_command, start_command }
import ./model { Edit, Model }

// Runs a scene on a machine that has no camp yet.
pub fn with_machine(scene: fn()) { scenarios.run(main, autostart: false, scene) }

// Runs a scene on a machine where these commands have been run on a new camp.
pub fn with_camp(commands: [Str], scene: fn()) {
  with_machine(() => {
    _ = output("init")
    for command in commands { _ = output(command) }
    scene()
  })
}

// Runs a command that has to succeed, and returns what it prints.
pub fn output(command: Str, input: Str = "") -> Text {
  outcome = run_command("camp {command}", input: input)
  expect outcome.exit_code == 0 and outcome.stderr == ""
  outcome.stdout
}

// Runs a command that has to be refused without changing the file, and returns the reason.
pub fn refusal(command: Str, input: Str = "", exit_code: Int = 1) -> Text {
  before = saved_pages()
  outcome = run_command("camp {command}", input: input)
  expect outcome.exit_code == exit_code and outcome.stdout == ""
  expect saved_pages() == before and saved_log() is none
  outcome.stderr.trim_prefix("placements: ").trim_suffix("\n")
}

// Runs an edit whose output nobody reads, so that its log stays behind. Returns its exit code.
pub fn interrupt(command: Str, input: Str = "") -> Int? {
  process = start_command("camp {command}", piped_input: input.bytes)
  process.close_output()
  process.wait_for_exit(1m)
}

pub fn saved_pages() -> List<u8> { read_file_bytes("camp/pages") else panic("init made it") }

pub fn saved_log() -> List<u8>? { read_file_bytes("camp/log") }

// Ada is in the attic and Bo in the barn, and each could move one bed along.
pub const two_housed: List<Str> = [
  "add-bed attic",
  "add-bed barn",
  "add-bed cabin",
  "add-guest Ada attic barn",
  "add-guest Bo barn cabin",
]

pub const chain_for_cleo =
  "Bo moves from barn to cabin.\nAda moves from attic to barn.\nCleo gets attic.\n"

test "every edit keeps the rules, and reports what it did" (seed: Int) with scenarios {
  set_time_limit(120s)
  compare_with_model(seed, :single_edits, (camp, edit rng) => camp.random_edit(edit rng))
}

test "every batch keeps the rules, and reports what it did" (seed: Int) with scenarios {
  set_time_limit(120s)
  compare_with_model(seed, :batches, (camp, edit rng) => camp.random_edit(edit rng))
}

// Makes a camp where g0 to g23 are in b0 to b23, each could move one bed along, and b24 is free.
// The names of the extra beds spread those records over three pages.
pub fn with_long_row(scene: fn()) {
  var batch = "add-bed b0\n"
  for n in 0..24 {
    batch.add("add-bed b{n + 1}\nadd-guest g{n} b{n} b{n + 1}\nadd-bed {n}{"x".repeat(100)}\n")
  }

  with_camp([], () => {
    _ = output("batch", batch)
    scene()
  })
}

// An edit that usually starts a chain in the long row, and changes several of its pages.
pub fn random_row_edit(edit rng: random.Rng) -> Text {
  n = rng.below(24)
  match rng.below(6) {
    0 => "add-guest new{rng.below(99)} b{n}"
    1 => "add-bed new{rng.below(99)} g{n}"
    2 => "remove-guest g{n}"
    3 => "remove-bed b{n}"
    4 => "forbid g{n} b{n}"
    else => "confirm g{n} b{n + rng.below(2)}"
  }
}

pub const state_reads: List<Text> = ["camp guests", "camp beds", "camp waiting", "camp check"]

test "hosts are listed by name, with their beds in the order given" with scenarios {
  with_camp(two_housed + ["add-host Sven cabin CABIN", "add-host ada", "add-bed 'a, b'"], () => {
    before = (output("guests"), output("beds"), output("check"))
    expect output("host-beds sven attic cabin 'a, b'") == "Nobody is waiting.\n"
    expect output("hosts") == "ada\t0\tnone\t\t\nSven\t1\tnone\tcabin, attic, 'a, b'\t\n"
    expect (output("guests"), output("beds"), output("check")) == before
  })
}

test "a host can't have an unknown bed, another's bed or another's name" with scenarios {
  with_camp(two_housed + ["add-host Sven attic", "add-host Berit"], () => {
    for command in ["add-host Ulla", "host-beds Berit"] {
      expect refusal("{command} barn loft") == "there's no bed named loft"
      expect refusal("{command} barn attic") == "attic already belongs to Sven"
    }

    expect refusal("add-host sven") == "there's already a host named sven"
    expect refusal("host-beds Ulla barn") == "there's no host named Ulla"
    expect refusal("batch", "hosts") == "line 1: a batch can only hold edits"
    _ = refusal("host-beds Sven", exit_code: 2)
  })
}

test "a host stays when their bed is removed, but their beds go with them" with scenarios {
  with_camp(two_housed + ["add-host Sven barn attic", "add-host Berit cabin"], () => {
    _ = output("remove-bed cabin")
    expect output("remove-host Sven").lines() == [
      "Bo loses barn, and has no bed.",
      "Ada loses attic, and has no bed.",
      "Ada is waiting, and has no bed to compete for.",
      "Bo is waiting, and has no bed to compete for.",
    ]
    expect output("hosts") == "Berit\t0\tnone\t\t\n" and output("beds") == ""
  })
}

test "a welcome allows a host's beds, even later ones, until it ends" with scenarios {
  with_camp(two_housed + ["add-host Sven cabin", "welcome Sven Bo Ada bo"], () => {
    expect output("hosts") == "Sven\t0\tnone\tcabin\tBo, Ada\n"
    expect output("guests").starts_with("Ada\tplaced\tattic\tattic, barn, cabin\n")

    // Neither repeat brings back the cabin.
    _ = output("batch", "forbid Ada cabin\nwelcome Sven Ada\nadd-bed cot\nhost-beds Sven cabin cot")
    expect output("guests")
      == "Ada\tplaced\tattic\tattic, barn, cot\nBo\tplaced\tbarn\tbarn, cabin, cot\n"

    _ = output(each("unwelcome Sven Bo", "remove-guest Bo"))
    _ = output("batch", "add-bed sofa\nhost-beds Sven sofa")
    expect output("beds").ends_with("cabin\tfree\t\t\ncot\tfree\t\tAda\nsofa\tfree\t\tAda\n")
    expect output("hosts") == "Sven\t0\tnone\tcabin, cot, sofa\tAda\n"
  })
}

test "unwelcome forbids a host's beds, even to a guest who was never welcomed" with scenarios {
  with_camp(two_housed + ["add-host Sven attic"], () => {
    expect output("unwelcome Sven Ada")
      == "Bo moves from barn to cabin.\nAda moves from attic to barn.\nNobody is waiting.\n"
  })
}

test "a host's limit holds through chains, confirmations and batches" with scenarios {
  with_camp([], () => {
    first = "begin\nadd-bed sofa\nadd-bed attic\nadd-bed barn\nadd-host Sven sofa attic\n"
      + "limit Sven 2\nadd-guest Ada\nadd-guest Bo\nwelcome Sven Ada Bo\nallow Ada barn\n"
      + "forbid Bo sofa\nwelcome Sven Bo\nadd-bed cot\nhost-beds Sven cot\nend\n"
    expect output("batch", first) == "Ada gets sofa.\nBo gets attic.\nNobody is waiting.\n"
    expect output("add-guest Cleo cot")
      == "Ada moves from sofa to barn.\nCleo gets cot.\nNobody is waiting.\n"
    expect output("limit Sven 1").lines() == [
      "Cleo loses cot, and has no bed.",
      "2 guests compete for 1 bed.",
      "  Waiting: Cleo",
      "  Housed: Bo",
      "  Beds: attic",
      "  Full hosts: Sven",
    ]
    expect output("confirm Cleo cot").lines() == [
      "Cleo gets cot.",
      "Bo loses attic, and has no bed.",
      "Bo is waiting, and has no bed to compete for.",
      "  Confirmed for others: cot",
      "  Full hosts: Sven",
    ]
    expect refusal("limit Sven 0")
      == "Sven would have 1 confirmed, and a limit of 0: release someone first"
    expect output("hosts") == "Sven\t1\t1\tsofa, attic, cot\tAda, Bo\n"

    last = "add-host Berit barn\nlimit Sven none\nunwelcome Sven Bo\nremove-host Berit\n"
    expect output("batch", last)
      == "Ada moves from barn to sofa.\nBo is waiting, and has no bed to compete for.\n"
  })
}

test "a guest who comes with a bed counts toward the limit at that line" with scenarios {
  with_camp(two_housed + ["add-host Sven attic"], () => {
    expect output("batch", "limit Sven 1\nhost-beds Sven barn")
      == "Bo moves from barn to cabin.\nNobody is waiting.\n"

    // Bo loses the cabin before the limit is lifted, and then gets his first choice.
    expect output("batch", "host-beds Sven cabin\nlimit Sven none")
      == "Bo moves from cabin to barn.\nNobody is waiting.\n"
  })
}

test "guests lose their beds from the last back, and go to the front in turn" with scenarios {
  with_camp(
    two_housed + ["add-host sven attic barn", "add-host Ulla cabin", "limit Ulla 0"],
    () => {
      expect output("limit Sven 0").lines() == [
        "Bo loses barn, and has no bed.",
        "Ada loses attic, and has no bed.",
        "Ada is waiting, and has no bed to compete for.",
        "  Full hosts: sven",
        "Bo is waiting, and has no bed to compete for.",
        "  Full hosts: sven, Ulla",
      ]
    },
  )
}

test "a limit is none, or a whole number up to a million" with scenarios {
  with_camp(["add-host Sven"], () => {
    for (given, shown) in [("0", "0"), ("1000000", "1000000"), ("007", "7"), ("none", "none")] {
      _ = output("limit Sven {given}")
      expect output("hosts") == "Sven\t0\t{shown}\t\t\n"
    }

    for wrong in [
      "", "''", "-1", "-0", "+1", "1000001", "1.0", "1_0", "' 1'", "None", "1 2",
      "18446744073709551617",
    ] {
      _ = refusal("limit Sven {wrong}", exit_code: 2)
      expect refusal("batch", "add-bed cot\nlimit Sven {wrong}", exit_code: 2).starts_with("line 2")
    }
  })
}

// How the edits are given to the program. Each round is one edit or one batch.
table Pace     | rounds: Int {
  single_edits | 30
  batches      | 8
  mixed        | 25
}

// Returns none if this round is one edit on the command line.
fn Pace.batch_size(self, round: Int, edit rng: random.Rng) -> Int? {
  match self {
    :single_edits => none
    :batches => rng.below(25)
    :mixed => if round % 5 == 0 { 30 } else { none }
  }
}

// Makes the edits that `choose` gives, and compares each refusal, report and listing with the
// model.
fn compare_with_model(seed: Int, pace: Pace, choose: fn(Model, edit random.Rng) -> Edit) {
  with_camp([], () => {
    var rng = random.new(seed), camp = Model {}
    for round in 0..pace.rounds {
      batch_size = pace.batch_size(round, edit rng)
      var lines = List<Text>()
      for _ in 0..(batch_size else 1) {
        change = choose(camp, edit rng)
        var next = copy camp
        if next.apply(change) {
          lines.push(change.line())
          camp = next
        } else {
          if batch_size is none { _ = refusal(change.line()) }
          reason = refusal("batch", (lines + [change.line()]).join("\n"))
          expect reason.starts_with("line {lines.size + 1}: ")
        }
      }

      if batch_size is none and lines is [line] {
        camp.follow(output(line))
      } else {
        camp.follow(output("batch", lines.join("\n")))
      }

      expect output("guests") == camp.guest_table() and output("beds") == camp.bed_table()
      expect output("hosts") == camp.host_table()
      _ = output("check")
    }
  })
}

test "every edit and batch keeps the rules in a camp with hosts" (seed: Int) with scenarios {
  set_time_limit(120s)
  compare_with_model(seed, :mixed, (camp, edit rng) => camp.random_edit_with_hosts(edit rng))
}

// Random edits seldom fill a host who has a free bed and a choice of leavers, so this aims at that.
test "guests who arrive at full hosts get the model's chains and groups" (seed: Int)
    with scenarios {
  set_time_limit(120s)
  with_camp([], () => {
    var rng = random.new(seed), camp = Model {}, beds = List.filled_by(11, n => "b{n}")
    var changes: List<Edit> = beds.map(bed => Edit.add_bed(bed, []))
    rng.shuffle(edit beds)
    for n in 0..2 {
      changes.push(:add_host("h{n}", beds[4 * n..].first_items(4)))
      changes.push(:limit("h{n}", 2))
    }

    for n in 0..9 {
      rng.shuffle(edit beds)
      changes.push(:add_guest("g{n}", beds.first_items(if n < 5 { 3 } else { 1 + rng.below(2) })))
      if n < 8 and rng.below(3) == 0 { continue }
      for change in changes { expect camp.apply(change) }
      camp.follow(output("batch", changes.map(change => change.line()).join("\n")))
      _ = output("check")
      changes.clear()
    }
  })
}

// Sven is full, with g0 in b0, and has a free cot.
pub const full_host = "add-bed cot\nadd-host Sven b0 cot\nlimit Sven 1"

// Ada is in the attic, Bo in the barn and Cleo in the tent, and the cot is free.
pub const three_housed: List<Str> = [
  "add-bed attic",
  "add-bed barn",
  "add-bed cot",
  "add-bed tent",
  "add-guest Ada attic barn cot",
  "add-guest Bo barn attic",
  "add-guest Cleo tent attic",
]

test "guests trade beds or move to free ones, and a chain may move them again" with scenarios {
  with_camp(three_housed, () => {
    expect output("move Bo attic")
      == "Bo moves from barn to attic.\nAda moves from attic to barn.\nNobody is waiting.\n"
    expect output("move Ada cot") == "Ada moves from barn to cot.\nNobody is waiting.\n"
    expect output("guests").lines() == [
      "Ada\tplaced\tcot\tattic, barn, cot",
      "Bo\tplaced\tattic\tbarn, attic",
      "Cleo\tplaced\ttent\ttent, attic",
    ]
    expect refusal("move Cleo attic") == "tent isn't acceptable for Bo: allow it first"
    expect refusal("batch", "allow Bo cot\nconfirm Bo attic\nmove Ada attic\n")
      == "line 3: Bo is confirmed in attic: release them first"
    expect refusal("batch", "add-guest Dag barn\nmove Dag barn\n")
      == "line 2: Dag is waiting, and has no bed to move from"
    expect output("batch", "move Ada barn\nmove Ada attic\nmove Cleo tent\nadd-guest Dag attic\n")
      == "Bo moves from attic to barn.\nDag gets attic.\nNobody is waiting.\n"
  })
}

test "a move that ends where it began changes nothing, even for a confirmed guest" with scenarios {
  with_camp(three_housed + ["confirm Cleo tent"], () => {
    before = saved_pages()
    expect output("move Ada attic") == "Nobody is waiting.\n"
    expect output("move Cleo tent") == "Nobody is waiting.\n"
    expect output("batch", "move Ada barn\nmove Bo barn") == "Nobody is waiting.\n"
    expect saved_pages() == before
  })
}

test "a move is refused for the first reason that applies, and for the named guest first"
    with scenarios {
  with_camp(three_housed + ["add-guest Dag", "add-host Sven cot", "limit Sven 0"], () => {
    expect refusal("move Ada cot") == "Sven is full, with a limit of 0: raise it first"
    expect refusal("move Bo cot") == "cot isn't acceptable for Bo: allow it first"
    expect refusal("move Bo tent") == "tent isn't acceptable for Bo: allow it first"
    expect refusal("move Cleo barn") == "barn isn't acceptable for Cleo: allow it first"

    _ = output("confirm Bo barn")
    for command in ["move Bo cot", "move Bo tent", "move Cleo barn"] {
      expect refusal(command) == "Bo is confirmed in barn: release them first"
    }

    _ = output("confirm Cleo tent")
    expect refusal("move Cleo barn") == "Cleo is confirmed in tent: release them first"
    expect refusal("move Dag barn") == "Dag is waiting, and has no bed to move from"
    expect refusal("move Dag loft") == "there's no bed named loft"
    expect refusal("move Eva loft") == "there's no guest named Eva"
    for wrong in ["move Ada", "move Ada barn cot"] { _ = refusal(wrong, exit_code: 2) }
  })
}

test "a full host's guests can change beds or trade, but nobody can join them" with scenarios {
  with_camp(three_housed + ["add-host Sven attic cot", "limit Sven 1"], () => {
    is_full = "Sven is full, with a limit of 1: raise it first"
    expect output("move Ada cot") == "Ada moves from attic to cot.\nNobody is waiting.\n"
    expect refusal("move Bo attic") == is_full
    expect refusal("batch", "move Bo attic\nlimit Sven 2") == "line 1: {is_full}"
    expect refusal("batch", "forbid Ada cot\nmove Bo attic\nallow Cleo cot\nmove Cleo cot")
      == "line 4: {is_full}"

    expect output("batch", "allow Bo cot\nmove Bo cot")
      == "Bo moves from barn to cot.\nAda moves from cot to barn.\nNobody is waiting.\n"
    expect output("batch", "add-bed loft Bo\nmove Bo loft\nmove Cleo attic")
      == "Bo moves from cot to loft.\nCleo moves from tent to attic.\nNobody is waiting.\n"
    expect output("hosts") == "Sven\t1\t1\tattic, cot\t\n"
  })
}

test "a batch prints a trade's named guest first, even if an earlier mover leaves" with scenarios {
  with_camp(three_housed + ["allow Cleo cot"], () => {
    expect output("batch", "move Cleo cot\nmove Bo attic\nremove-guest Cleo").lines() == [
      "Cleo leaves tent.",
      "Bo moves from barn to attic.",
      "Ada moves from attic to barn.",
      "Nobody is waiting.",
    ]
  })
}

test "moves keep the rules among other edits, with hosts or without" (seed: Int, has_hosts: Bool)
    with scenarios {
  set_time_limit(120s)
  compare_with_model(seed, :mixed, (camp, edit rng) => {
    if rng.below(3) == 0 and camp.random_move(edit rng) is some(move) { return move }
    if has_hosts { camp.random_edit_with_hosts(edit rng) } else { camp.random_edit(edit rng) }
  })
}

// Each housed guest's bed, as `guests` lists it.
fn placements() -> Map<Text, Text> {
  rows = output("guests").lines().map(line => line.split('\t').map(cell => copy cell))
  Map.of(rows, row => (copy row[0], copy row[2])).filter((_, bed) => not bed.is_empty())
}

// There are more guests than places, so each move is followed by a real search.
test "a move unhouses nobody, and moves no third guest" (seed: Int) with scenarios {
  set_time_limit(120s)
  with_camp([], () => {
    var rng = random.new(seed), beds = List.filled_by(6, n => "b{n}")
    var lines = beds.map(bed => "add-bed {bed}") + ["add-host Sven b0 b1 b2", "limit Sven 2"]
    for n in 0..7 {
      rng.shuffle(edit beds)
      lines.push("add-guest g{n} {beds.first_items(4).join(" ")}")
    }

    _ = output("batch", lines.join("\n"))
    for _ in 0..15 {
      (named, bed) = ("g{rng.below(7)}", "b{rng.below(6)}")
      before = placements()
      outcome = run_command("camp move {named} {bed}")
      after = placements()
      expect after.keys() == before.keys()
      expect before.all((guest, own) => after[guest] == own or guest == named or own == bed)
      expect outcome.exit_code == if after.get(named) == bed { 0 } else { 1 }
      _ = output("check")
    }
  })
}

// These two are on different pages, and each accepts the other's bed.
pub const far_traders = "allow g0 b23\nallow g23 b0"

test "a guest who ends in another host's bed of the same name is reported" with scenarios {
  with_camp(["add-bed cot", "add-guest Dag cot", "add-bed sofa", "add-guest Cleo"], () => {
    _ = output("batch", "add-host Sven sofa\nadd-host Karin\nwelcome Sven Cleo\nwelcome Karin Cleo")
    batch = "remove-host Sven\nadd-bed sofa\nhost-beds Karin sofa\nremove-bed cot\nadd-bed COT Dag"
    expect output("batch", batch)
      == "Cleo moves from sofa (Sven) to sofa (Karin).\nNobody is waiting.\n"
  })
}

test "a bed that's replaced is reported just if the hosts' names differ, case aside"
    with scenarios {
  (old_host, new_host) = (each("", "Sven"), each("", "Sven", "SVEN", "Karin"))
  new_bed = each("sofa", "SOFA")
  with_camp(["add-bed sofa", "add-bed cot", "add-guest Cleo sofa cot"], () => {
    // The host may come in this very batch, even after Cleo has been away and come back.
    var batch = each("", "move Cleo cot\nmove Cleo sofa\n") + "remove-bed cot\n"
    batch.add(
      if old_host == "" { "remove-bed sofa\n" } else { "add-host Sven sofa\nremove-host Sven\n" }
    )
    batch.add("add-bed {new_bed} Cleo\n")
    if new_host != "" { batch.add("add-host {new_host} {new_bed}\n") }
    batch.add(each("", "confirm Cleo sofa"))

    from = if old_host == "" { "no host" } else { old_host }
    to = if new_host == "" { "no host" } else { new_host }
    line = "Cleo moves from sofa ({from}) to {new_bed} ({to}).\n"
    expect output("batch", batch)
      == "{if from.lower_ascii() == to.lower_ascii() { "" } else { line }}Nobody is waiting.\n"
  })
}

test "a guest who comes back to the same bed isn't reported, though it has gained a host"
    with scenarios {
  with_camp(three_housed, () => {
    expect output("batch", "move Ada cot\nadd-host Sven attic\nmove Ada attic")
      == "Nobody is waiting.\n"
  })
}

test "the old host is the one that the bed had when the guest left it" with scenarios {
  with_camp(three_housed, () => {
    batch = "move Ada cot\nadd-host Sven attic\nremove-bed attic\nadd-bed attic Ada\n"
      + "host-beds Sven attic\nmove Ada attic"
    expect output("batch", batch)
      == "Ada moves from attic (no host) to attic (Sven).\nNobody is waiting.\n"
  })
}

// Random edits seldom put a guest in a new bed with their old one's name, so this aims at that.
test "every guest who ends in another bed or house is reported" (seed: Int) with scenarios {
  set_time_limit(120s)
  compare_with_model(seed, :mixed, (camp, edit rng) => {
    for guest, bed in camp.placed {
      if not camp.beds.has(bed) and camp.guests.has(guest) { return :add_bed(bed, [guest]) }
    }

    if rng.below(6) == 0 and rng.choice(camp.beds.keys()) is some(bed) { return :remove_bed(bed) }
    if rng.below(6) == 0 and camp.random_move(edit rng) is some(move) { return move }
    camp.random_edit_with_hosts(edit rng)
  })
}

test "a guest isn't sent to a bed until its earlier guest has been sent out of it" with scenarios {
  with_camp([], () => {
    beds = ["a", "b", "c", "d", "p", "q", "r", "s", "tent"].map(bed => "add-bed {bed}\n").join("")
    guests = ["Ada a b c", "Bo c d", "Pia p tent", "Quinn q p", "Rut r q", "Sam s r"]
    _ = output("batch", beds + guests.map(guest => "add-guest {guest}\n").join(""))
    expect output("batch", "add-guest X a\nadd-guest Y b\n")
      == "Bo moves from c to d.\nAda moves from a to c.\nX gets a.\nY gets b.\nNobody is waiting.\n"

    batch = "move Pia tent\nmove Quinn p\nmove Rut q\nmove Sam r\nremove-guest Pia\n"
    expect output("batch", batch).lines() == [
      "Pia leaves p.",
      "Quinn moves from q to p.",
      "Rut moves from r to q.",
      "Sam moves from s to r.",
      "Nobody is waiting.",
    ]
    expect output("confirm Ada a").lines() == [
      "X loses a, and has no bed.",
      "Ada moves from c to a.",
      "X is waiting, and has no bed to compete for.",
      "  Confirmed for others: a",
    ]
  })
}

// Runs a batch where A to E are in a to e, and each accepts those beds and the free v to z. Expects
// its lines to be about these guests, in this order.
fn expect_order(batch: Str, guests: Str) {
  beds = "a b c d e v w x y z"
  setup = beds.words().map(bed => "add-bed {bed}")
    + "A B C D E".words().map(guest => "add-guest {guest} {beds}")
  with_camp([], () => {
    _ = output("batch", setup.join("\n"))
    moves = output("batch", batch).trim_suffix("Nobody is waiting.\n")
    expect moves.lines().map(line => line.cut(' ').0).join(" ") == guests
  })
}

test "when a batch removes a guest who had moved, the latest mover takes their turn"
    with scenarios {
  expect_order("move A v\nmove B w\nmove C x\nmove D y\nremove-guest A\nmove E z", "A D B C E")
}

test "a guest who's added in place of a removed trader is ordered as that trader was"
    with scenarios {
  batch = "move A b\nmove C v\nmove D w\nremove-guest A\nadd-guest F x\n"
  (last_line, guests) = each(("confirm F x", "A D F C B"), ("# A chain houses F.", "A D B C F"))
  expect_order(batch + last_line, guests)
}
