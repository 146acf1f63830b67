// The helpers and sample camps that the tests in scenes/ share. Those run the real main on a
// simulated machine.
import random
import server/scenarios { read_file_bytes, run_command, start_command }
import ./model { Edit, Model }

// Runs a scene on a machine that has no camp yet.
pub fn with_machine(scene: fn()) { scenarios.run(main, autostart: false, scene) }

// Runs a scene on a machine where these commands have been run on a new camp.
pub fn with_camp(commands: [Str], scene: fn()) {
  with_machine(() => {
    _ = output("init")
    for command in commands { _ = output(command) }
    scene()
  })
}

// Runs a command that has to succeed, and returns what it prints.
pub fn output(command: Str, input: Str = "") -> Text {
  outcome = run_command("camp {command}", input: input)
  expect outcome.exit_code == 0 and outcome.stderr == ""
  outcome.stdout
}

// Runs a command that has to be refused without changing the file, and returns the reason.
pub fn refusal(command: Str, input: Str = "", exit_code: Int = 1) -> Text {
  before = saved_pages()
  outcome = run_command("camp {command}", input: input)
  expect outcome.exit_code == exit_code and outcome.stdout == ""
  expect saved_pages() == before and saved_log() is none
  outcome.stderr.trim_prefix("placements: ").trim_suffix("\n")
}

// Runs an edit whose output nobody reads, so that its log stays behind. Returns its exit code.
pub fn interrupt(command: Str, input: Str = "") -> Int? {
  process = start_command("camp {command}", piped_input: input.bytes)
  process.close_output()
  process.wait_for_exit(1m)
}

pub fn saved_pages() -> List<u8> { read_file_bytes("camp/pages") else panic("init made it") }

pub fn saved_log() -> List<u8>? { read_file_bytes("camp/log") }

// Ada is in the attic and Bo in the barn, and each could move one bed along.
pub const two_housed: List<Str> = [
  "add-bed attic",
  "add-bed barn",
  "add-bed cabin",
  "add-guest Ada attic barn",
  "add-guest Bo barn cabin",
]

pub const chain_for_cleo =
  "Bo moves from barn to cabin.\nAda moves from attic to barn.\nCleo gets attic.\n"

test "every edit keeps the rules, and reports what it did" (seed: Int) with scenarios {
  set_time_limit(120s)
  compare_with_model(seed, :single_edits, (camp, edit rng) => camp.random_edit(edit rng))
}

test "every batch keeps the rules, and reports what it did" (seed: Int) with scenarios {
  set_time_limit(120s)
  compare_with_model(seed, :batches, (camp, edit rng) => camp.random_edit(edit rng))
}

// Makes a camp where g0 to g23 are in b0 to b23, each could move one bed along, and b24 is free.
// The names of the extra beds spread those records over three pages.
pub fn with_long_row(scene: fn()) {
  var batch = "add-bed b0\n"
  for n in 0..24 {
    batch.add("add-bed b{n + 1}\nadd-guest g{n} b{n} b{n + 1}\nadd-bed {n}{"x".repeat(100)}\n")
  }

  with_camp([], () => {
    _ = output("batch", batch)
    scene()
  })
}

// An edit that usually starts a chain in the long row, and changes several of its pages.
pub fn random_row_edit(edit rng: random.Rng) -> Text {
  n = rng.below(24)
  match rng.below(6) {
    0 => "add-guest new{rng.below(99)} b{n}"
    1 => "add-bed new{rng.below(99)} g{n}"
    2 => "remove-guest g{n}"
    3 => "remove-bed b{n}"
    4 => "forbid g{n} b{n}"
    else => "confirm g{n} b{n + rng.below(2)}"
  }
}

pub const state_reads: List<Text> = ["camp guests", "camp beds", "camp waiting", "camp check"]

// How the edits are given to the program. Each round is one edit or one batch.
table Pace     | rounds: Int {
  single_edits | 30
  batches      | 8
  mixed        | 25
}

// Returns none if this round is one edit on the command line.
fn Pace.batch_size(self, round: Int, edit rng: random.Rng) -> Int? {
  match self {
    :single_edits => none
    :batches => rng.below(25)
    :mixed => if round % 5 == 0 { 30 } else { none }
  }
}

// Makes the edits that `choose` gives, and compares each refusal, report and listing with the
// model.
fn compare_with_model(seed: Int, pace: Pace, choose: fn(Model, edit random.Rng) -> Edit) {
  with_camp([], () => {
    var rng = random.new(seed), camp = Model {}
    for round in 0..pace.rounds {
      batch_size = pace.batch_size(round, edit rng)
      var lines = List<Text>()
      for _ in 0..(batch_size else 1) {
        change = choose(camp, edit rng)
        var next = copy camp
        if next.apply(change) {
          lines.push(change.line())
          camp = next
        } else {
          if batch_size is none { _ = refusal(change.line()) }
          reason = refusal("batch", (lines + [change.line()]).join("\n"))
          expect reason.starts_with("line {lines.size + 1}: ")
        }
      }

      if batch_size is none and lines is [line] {
        camp.follow(output(line))
      } else {
        camp.follow(output("batch", lines.join("\n")))
      }

      expect output("guests") == camp.guest_table() and output("beds") == camp.bed_table()
      expect output("hosts") == camp.host_table()
      _ = output("check")
    }
  })
}

test "every edit and batch keeps the rules in a camp with hosts" (seed: Int) with scenarios {
  set_time_limit(120s)
  compare_with_model(seed, :mixed, (camp, edit rng) => camp.random_edit_with_hosts(edit rng))
}

// Random edits seldom fill a host who has a free bed and a choice of leavers, so this aims at that.
test "guests who arrive at full hosts get the model's chains and groups" (seed: Int)
    with scenarios {
  set_time_limit(120s)
  with_camp([], () => {
    var rng = random.new(seed), camp = Model {}, beds = List.filled_by(11, n => "b{n}")
    var changes: List<Edit> = beds.map(bed => Edit.add_bed(bed, []))
    rng.shuffle(edit beds)
    for n in 0..2 {
      changes.push(:add_host("h{n}", beds[4 * n..].first_items(4)))
      changes.push(:limit("h{n}", 2))
    }

    for n in 0..9 {
      rng.shuffle(edit beds)
      changes.push(:add_guest("g{n}", beds.first_items(if n < 5 { 3 } else { 1 + rng.below(2) })))
      if n < 8 and rng.below(3) == 0 { continue }
      for change in changes { expect camp.apply(change) }
      camp.follow(output("batch", changes.map(change => change.line()).join("\n")))
      _ = output("check")
      changes.clear()
    }
  })
}

// Sven is full, with g0 in b0, and has a free cot.
pub const full_host = "add-bed cot\nadd-host Sven b0 cot\nlimit Sven 1"

// Ada is in the attic, Bo in the barn and Cleo in the tent, and the cot is free.
pub const three_housed: List<Str> = [
  "add-bed attic",
  "add-bed barn",
  "add-bed cot",
  "add-bed tent",
  "add-guest Ada attic barn cot",
  "add-guest Bo barn attic",
  "add-guest Cleo tent attic",
]

test "a batch prints a trade's named guest first, even if an earlier mover leaves" with scenarios {
  with_camp(three_housed + ["allow Cleo cot"], () => {
    expect output("batch", "move Cleo cot\nmove Bo attic\nremove-guest Cleo").lines() == [
      "Cleo leaves tent.",
      "Bo moves from barn to attic.",
      "Ada moves from attic to barn.",
      "Nobody is waiting.",
    ]
  })
}

test "moves keep the rules among other edits, with hosts or without" (seed: Int, has_hosts: Bool)
    with scenarios {
  set_time_limit(120s)
  compare_with_model(seed, :mixed, (camp, edit rng) => {
    if rng.below(3) == 0 and camp.random_move(edit rng) is some(move) { return move }
    if has_hosts { camp.random_edit_with_hosts(edit rng) } else { camp.random_edit(edit rng) }
  })
}

// These two are on different pages, and each accepts the other's bed.
pub const far_traders = "allow g0 b23\nallow g23 b0"

test "a guest who ends in another host's bed of the same name is reported" with scenarios {
  with_camp(["add-bed cot", "add-guest Dag cot", "add-bed sofa", "add-guest Cleo"], () => {
    _ = output("batch", "add-host Sven sofa\nadd-host Karin\nwelcome Sven Cleo\nwelcome Karin Cleo")
    batch = "remove-host Sven\nadd-bed sofa\nhost-beds Karin sofa\nremove-bed cot\nadd-bed COT Dag"
    expect output("batch", batch)
      == "Cleo moves from sofa (Sven) to sofa (Karin).\nNobody is waiting.\n"
  })
}

test "a bed that's replaced is reported just if the hosts' names differ, case aside"
    with scenarios {
  (old_host, new_host) = (each("", "Sven"), each("", "Sven", "SVEN", "Karin"))
  new_bed = each("sofa", "SOFA")
  with_camp(["add-bed sofa", "add-bed cot", "add-guest Cleo sofa cot"], () => {
    // The host may come in this very batch, even after Cleo has been away and come back.
    var batch = each("", "move Cleo cot\nmove Cleo sofa\n") + "remove-bed cot\n"
    batch.add(
      if old_host == "" { "remove-bed sofa\n" } else { "add-host Sven sofa\nremove-host Sven\n" }
    )
    batch.add("add-bed {new_bed} Cleo\n")
    if new_host != "" { batch.add("add-host {new_host} {new_bed}\n") }
    batch.add(each("", "confirm Cleo sofa"))

    from = if old_host == "" { "no host" } else { old_host }
    to = if new_host == "" { "no host" } else { new_host }
    line = "Cleo moves from sofa ({from}) to {new_bed} ({to}).\n"
    expect output("batch", batch)
      == "{if from.lower_ascii() == to.lower_ascii() { "" } else { line }}Nobody is waiting.\n"
  })
}

test "a guest who comes back to the same bed isn't reported, though it has gained a host"
    with scenarios {
  with_camp(three_housed, () => {
    expect output("batch", "move Ada cot\nadd-host Sven attic\nmove Ada attic")
      == "Nobody is waiting.\n"
  })
}

test "the old host is the one that the bed had when the guest left it" with scenarios {
  with_camp(three_housed, () => {
    batch = "move Ada cot\nadd-host Sven attic\nremove-bed attic\nadd-bed attic Ada\n"
      + "host-beds Sven attic\nmove Ada attic"
    expect output("batch", batch)
      == "Ada moves from attic (no host) to attic (Sven).\nNobody is waiting.\n"
  })
}

// Random edits seldom put a guest in a new bed with their old one's name, so this aims at that.
test "every guest who ends in another bed or house is reported" (seed: Int) with scenarios {
  set_time_limit(120s)
  compare_with_model(seed, :mixed, (camp, edit rng) => {
    for guest, bed in camp.placed {
      if not camp.beds.has(bed) and camp.guests.has(guest) { return :add_bed(bed, [guest]) }
    }

    if rng.below(6) == 0 and rng.choice(camp.beds.keys()) is some(bed) { return :remove_bed(bed) }
    if rng.below(6) == 0 and camp.random_move(edit rng) is some(move) { return move }
    camp.random_edit_with_hosts(edit rng)
  })
}

test "a guest isn't sent to a bed until its earlier guest has been sent out of it" with scenarios {
  with_camp([], () => {
    beds = ["a", "b", "c", "d", "p", "q", "r", "s", "tent"].map(bed => "add-bed {bed}\n").join("")
    guests = ["Ada a b c", "Bo c d", "Pia p tent", "Quinn q p", "Rut r q", "Sam s r"]
    _ = output("batch", beds + guests.map(guest => "add-guest {guest}\n").join(""))
    expect output("batch", "add-guest X a\nadd-guest Y b\n")
      == "Bo moves from c to d.\nAda moves from a to c.\nX gets a.\nY gets b.\nNobody is waiting.\n"

    batch = "move Pia tent\nmove Quinn p\nmove Rut q\nmove Sam r\nremove-guest Pia\n"
    expect output("batch", batch).lines() == [
      "Pia leaves p.",
      "Quinn moves from q to p.",
      "Rut moves from r to q.",
      "Sam moves from s to r.",
      "Nobody is waiting.",
    ]
    expect output("confirm Ada a").lines() == [
      "X loses a, and has no bed.",
      "Ada moves from c to a.",
      "X is waiting, and has no bed to compete for.",
      "  Confirmed for others: a",
    ]
  })
}

// Runs a batch where A to E are in a to e, and each accepts those beds and the free v to z. Expects
// its lines to be about these guests, in this order.
fn expect_order(batch: Str, guests: Str) {
  beds = "a b c d e v w x y z"
  setup = beds.words().map(bed => "add-bed {bed}")
    + "A B C D E".words().map(guest => "add-guest {guest} {beds}")
  with_camp([], () => {
    _ = output("batch", setup.join("\n"))
    moves = output("batch", batch).trim_suffix("Nobody is waiting.\n")
    expect moves.lines().map(line => line.cut(' ').0).join(" ") == guests
  })
}

test "when a batch removes a guest who had moved, the latest mover takes their turn"
    with scenarios {
  expect_order("move A v\nmove B w\nmove C x\nmove D y\nremove-guest A\nmove E z", "A D B C E")
}

test "a guest who's added in place of a removed trader is ordered as that trader was"
    with scenarios {
  batch = "move A b\nmove C v\nmove D w\nremove-guest A\nadd-guest F x\n"
  (last_line, guests) = each(("confirm F x", "A D F C B"), ("# A chain houses F.", "A D B C F"))
  expect_order(batch + last_line, guests)
}
