// The helpers and sample camps that the tests in scenes/ share. Those run the real main on a
// simulated machine.
import random
import server/scenarios { CommandResult, read_file_bytes, run_command, start_command }
import ./model { Edit, Model }

// Runs a scene on a machine that has no camp yet.
pub fn with_machine(scene: fn()) { scenarios.run(main, autostart: false, scene) }

// Runs a scene on a machine where these commands have been run on a new camp.
pub fn with_camp(commands: [Str], scene: fn()) {
  with_machine(() => {
    _ = output("init")
    for command in commands { _ = output(command) }
    scene()
  })
}

// Runs a command that has to succeed, and returns what it prints.
pub fn output(command: Str, input: Str = "") -> Text {
  outcome = run_command("camp {command}", input: input)
  expect outcome.exit_code == 0 and outcome.stderr == ""
  outcome.stdout
}

// Runs a command that has to be refused without changing the file, and returns the reason.
fn refusal(command: Str, input: Str = "", exit_code: Int = 1) -> Text {
  before = saved_pages()
  outcome = run_command("camp {command}", input: input)
  expect outcome.exit_code == exit_code and outcome.stdout == ""
  expect saved_pages() == before and saved_log() is none
  outcome.stderr.trim_prefix("placements: ").trim_suffix("\n")
}

// Runs an edit whose output nobody reads, so that its log stays behind. Returns its exit code.
pub fn interrupt(command: Str, input: Str = "") -> Int? {
  process = start_command("camp {command}", piped_input: input.bytes)
  process.close_output()
  process.wait_for_exit(1m)
}

pub fn saved_pages() -> List<u8> { read_file_bytes("camp/pages") else panic("init made it") }

pub fn saved_log() -> List<u8>? { read_file_bytes("camp/log") }

test "guests, beds and pairings are listed by name" with scenarios {
  with_camp(["add-bed barn", "add-guest bo barn barn", "add-guest Ada"], () => {
    _ = output("add-bed 'Storgatan 4, attic' ada Bo ADA")
    _ = output("allow Ada barn 'storgatan 4, attic'")
    expect output("guests").lines() == [
      "Ada\tplaced\tStorgatan 4, attic\t'Storgatan 4, attic', barn",
      "bo\tplaced\tbarn\tbarn, 'Storgatan 4, attic'",
    ]
    expect output("beds").lines()
      == ["barn\tplaced\tbo\tbo, Ada", "Storgatan 4, attic\tplaced\tAda\tAda, bo"]
  })
}

test "an edit with an unknown or a taken name is refused whole" with scenarios {
  with_camp(["add-bed attic", "add-guest Åsa"], () => {
    expect refusal("add-guest Bo attic barn") == "there's no bed named barn"
    expect refusal("add-bed barn Åsa Bo") == "there's no guest named Bo"
    expect refusal("add-guest åsa attic") == "there's already a guest named åsa"
    expect refusal("add-bed attic") == "there's already a bed named attic"
    expect refusal("init") == "camp already has a camp"
  })
}

// Ada is in the attic and Bo in the barn, and each could move one bed along.
pub const two_housed: List<Str> = [
  "add-bed attic",
  "add-bed barn",
  "add-bed cabin",
  "add-guest Ada attic barn",
  "add-guest Bo barn cabin",
]

pub const chain_for_cleo =
  "Bo moves from barn to cabin.\nAda moves from attic to barn.\nCleo gets attic.\n"

test "a new guest is housed by a chain of moves" with scenarios {
  with_camp(two_housed, () => {
    expect output("add-guest Cleo attic") == "{chain_for_cleo}Nobody is waiting.\n"
    expect output("beds")
      == "attic\tplaced\tCleo\tAda, Cleo\nbarn\tplaced\tAda\tAda, Bo\ncabin\tplaced\tBo\tBo\n"
  })
}

test "a new bed or pairing houses the guest who has waited longest" with scenarios {
  with_camp(
    ["add-bed attic", "add-guest Ada attic", "add-guest Bo attic", "add-guest Cleo attic"],
    () => {
      expect output("add-bed barn Cleo Ada").lines() == [
        "Ada moves from attic to barn.",
        "Bo gets attic.",
        "3 guests compete for 2 beds.",
        "  Waiting: Cleo",
        "  Housed: Bo, Ada",
        "  Beds: attic, barn",
      ]
      expect output("add-bed cabin") == output("waiting")
      expect output("allow Bo cabin")
        == "Bo moves from attic to cabin.\nCleo gets attic.\nNobody is waiting.\n"
    },
  )
}

test "a guest who accepts many beds gets the last of them" with scenarios {
  beds = List.filled_by(100, n => "b{n}")
  with_camp([], () => {
    _ = output("batch", beds.map(bed => "add-bed {bed}\nadd-guest in-{bed} {bed}\n").join(""))
    _ = output("add-bed spare")
    expect output("add-guest Cleo {beds.join(" ")} spare")
      == "Cleo gets spare.\nNobody is waiting.\n"
  })
}

test "with no chain, each group that has too few beds is printed" with scenarios {
  with_camp(
    ["add-bed attic", "add-bed barn", "add-guest Ada attic", "add-guest Bo barn", "add-guest Cleo"],
    () => {
      expect output("add-guest Dag attic").lines() == [
        "Cleo is waiting, and has no bed to compete for.",
        "2 guests compete for 1 bed.",
        "  Waiting: Dag",
        "  Housed: Ada",
        "  Beds: attic",
      ]
    },
  )
}

test "a guest whose bed or pairing is removed is housed by a chain" with scenarios {
  with_camp(two_housed, () => {
    expect output(each("remove-bed attic", "forbid Ada attic cabin"))
      == "Bo moves from barn to cabin.\nAda moves from attic to barn.\nNobody is waiting.\n"
  })
}

test "a guest who leaves frees a bed for a chain" with scenarios {
  with_camp(two_housed + ["remove-bed cabin", "add-guest Cleo attic"], () => {
    expect output("remove-guest Bo")
      == "Bo leaves barn.\nAda moves from attic to barn.\nCleo gets attic.\nNobody is waiting.\n"
  })
}

test "a guest who loses a bed is first in line for the next" with scenarios {
  with_camp(["add-bed attic", "add-guest Cleo", "add-guest Ada attic"], () => {
    expect output("remove-bed attic").starts_with("Ada loses attic, and has no bed.\n")
    expect output("add-bed barn Cleo Ada").starts_with("Ada gets barn.\n2 guests")
  })
}

test "a removed guest's name is wiped, and their records are used again" with scenarios {
  with_camp(two_housed, () => {
    long_name = "Cleo".repeat(600)
    for _ in 0..3 {
      _ = output("add-guest {long_name} attic barn cabin")
      _ = output("remove-guest {long_name}")
    }

    file = saved_pages()
    expect file.size == pages.page_size and not file.contains("Cleo")
  })
}

test "a confirmed placement blocks a chain until it's released" with scenarios {
  with_camp(two_housed + ["confirm Bo barn"], () => {
    expect output("add-guest Cleo attic").lines() == [
      "2 guests compete for 1 bed.",
      "  Waiting: Cleo",
      "  Housed: Ada",
      "  Beds: attic",
      "  Confirmed for others: barn",
    ]
    expect output("guests").lines() == [
      "Ada\tplaced\tattic\tattic, barn",
      "Bo\tconfirmed\tbarn\tbarn, cabin",
      "Cleo\twaiting\t\tattic",
    ]
    expect output("release Bo") == "{chain_for_cleo}Nobody is waiting.\n"
  })
}

test "a release frees a bed whose record is past the first page" with scenarios {
  cots = List.filled_by(130, n => "add-bed cot{n + 1}\n").join("")
  batch = "{cots}add-guest Cleo cot129 cot130\nconfirm Cleo cot129\nadd-guest Dag cot129"
  with_camp([], () => {
    expect output("batch", batch).lines() == [
      "Cleo gets cot129.",
      "Dag is waiting, and has no bed to compete for.",
      "  Confirmed for others: cot129",
    ]
    expect output("release Cleo")
      == "Cleo moves from cot129 to cot130.\nDag gets cot129.\nNobody is waiting.\n"
  })
}

test "in a camp of many pages, a release unconfirms its guest and nobody else" (seed: Int)
    with scenarios {
  set_time_limit(120s)
  guests = List.filled_by(80, n => "g{n.zero_pad(2)}")
  batch = guests.map(g => "add-bed {g}-bed\nadd-guest {g} {g}-bed\nconfirm {g} {g}-bed\n").join("")
  with_camp([], () => {
    _ = output("batch", batch)
    var rng = random.new(seed), released = Set<Text>()
    for _ in 0..4 {
      named = guests[rng.below(guests.size)]
      released.add(named)
      _ = if rng.below(2) == 0 {
        output("release {named}")
      } else {
        output("batch", "release {named}")
      }

      rows = guests.map(g => {
        state = if released.has(g) { "placed" } else { "confirmed" }
        "{g}\t{state}\t{g}-bed\t{g}-bed\n"
      })

      expect output("guests") == rows.join("")
    }
  })
}

test "a group names every confirmed bed that its guests accept, each once" with scenarios {
  with_camp(two_housed + ["confirm Ada attic", "confirm Bo barn"], () => {
    expect output("add-guest Cleo attic barn").lines()
      == ["Cleo is waiting, and has no bed to compete for.", "  Confirmed for others: attic, barn"]

    _ = output("allow Cleo cabin")
    expect output("add-guest Dag barn cabin").lines() == [
      "2 guests compete for 1 bed.",
      "  Waiting: Dag",
      "  Housed: Cleo",
      "  Beds: cabin",
      "  Confirmed for others: barn, attic",
    ]
  })
}

test "no edit ends a confirmed placement" with scenarios {
  with_camp(two_housed + ["confirm Bo barn"], () => {
    for command in [
      "remove-guest Bo", "remove-bed barn", "forbid Bo barn", "confirm Bo cabin",
      "confirm Ada barn",
    ] {
      expect refusal(command) == "Bo is confirmed in barn: release them first"
    }

    expect output("confirm Bo barn") == "Nobody is waiting.\n"
  })
}

test "a guest can be confirmed in any acceptable bed, and whoever had it is rehoused"
    with scenarios {
  with_camp(two_housed, () => {
    expect refusal("confirm Ada cabin") == "cabin isn't acceptable for Ada: allow it first"
    expect output("confirm Ada barn")
      == "Bo moves from barn to cabin.\nAda moves from attic to barn.\nNobody is waiting.\n"
  })
}

test "a guest whom a confirmation displaces is first in line for the next bed" with scenarios {
  with_camp(
    ["add-bed attic", "add-guest Cleo", "add-guest Ada attic", "add-guest Bo attic"],
    () => {
      expect output("confirm Bo attic")
        .starts_with("Ada loses attic, and has no bed.\nBo gets attic.\n")
      expect output("add-bed barn Cleo Ada").starts_with("Ada gets barn.\n2 guests")
    },
  )
}

test "a batch reports each guest once, from their first bed to their last" with scenarios {
  with_camp(two_housed, () => {
    batch = """
      \u{feff}# Monday's changes
      add-bed "Åke's sofa" Bo\r

      remove-bed barn
      add-guest Cleo cabin
      add-guest Dag attic
      confirm Dag attic
      release Dag
      remove-guest Dag
      """
    expect output("batch", batch)
      == "Bo moves from barn to Åke's sofa.\nCleo gets cabin.\nNobody is waiting.\n"
  })
}

test "a batch with a bad line changes nothing" with scenarios {
  with_camp(two_housed, () => {
    expect refusal("batch", "remove-bed attic\nallow Bo attic")
      == "line 2: there's no bed named attic"
    expect refusal("batch", "remove-bed attic\ninit") == "line 2: a batch can only hold edits"

    before = output("guests")
    for line in ["dance", "allow Bo", "add-guest O'Brien", "add-bed --help", "add-bed ''"] {
      outcome = run_command("camp batch", input: "remove-bed attic\n{line}")
      expect outcome.exit_code == 2 and outcome.stderr.starts_with("placements: line 2: ")
    }

    expect run_command("camp batch", input: [0xff]).stderr == "placements: line 1: it isn't UTF-8\n"
    expect output("guests") == before
  })
}

test "a bare CR ends a line of a batch" with scenarios {
  with_camp([], () => {
    expect output("batch", "# Monday\radd-bed attic\radd-guest Ada attic\r")
      == "Ada gets attic.\nNobody is waiting.\n"
    expect refusal("batch", "# Tuesday\r\n\radd-bed loft\nallow Bo loft\r")
      == "line 4: there's no guest named Bo"
  })
}

test "a batch that opens with begin is applied only if it closes with end" with scenarios {
  with_camp(["add-bed attic", "add-guest Ada attic"], () => {
    cut = "begin\nadd-bed room1\nadd-bed room12\nadd-guest Bo room1"
    expect refusal("batch", cut, exit_code: 2) == "the batch was cut short: it has begin and no end"

    whole = "# Wednesday\n begin \nadd-bed room1\nadd-bed room12\nadd-guest Bo room12\n"
      + "add-bed end\nend\n\n# done"
    expect output("batch", whole) == "Bo gets room12.\nNobody is waiting.\n"
    expect refusal("batch", "begin\nremove-guest Bo\nend\nremove-guest Ada\n", exit_code: 2)
      == "line 4: only blank lines and comments may follow end"
    expect output("batch", "add-guest begin end") == "begin gets end.\nNobody is waiting.\n"
  })
}

// Ends a line in any of the three ways, and may add blank lines, comments and spaces.
fn random_gap(edit rng: random.Rng) -> Text {
  line_ends: List<Str> = ["\n", "\r\n", "\r"]
  skipped: List<Str> = ["", " \t", "# end", "#Å"]
  var gap = " ".repeat(rng.below(2)) + line_ends[rng.below(3)]
  while rng.below(3) == 0 { gap.add(skipped[rng.below(4)] + line_ends[rng.below(3)]) }
  gap + " ".repeat(rng.below(2))
}

test "a batch that's cut at any byte before its end makes none of its edits" (seed: Int)
    with scenarios {
  set_time_limit(120s)
  with_camp([], () => {
    var rng = random.new(seed)
    opening = "{"\u{feff}".repeat(rng.below(2))}{random_gap(edit rng).repeat(rng.below(2))}begin"
    var batch = opening + random_gap(edit rng)
    beds = ["end", "begin", "'Å 1'"].filter(_ => rng.below(2) == 0)
    for bed in beds { batch.add("add-bed {bed}{random_gap(edit rng)}") }
    batch.add("end")

    before = saved_pages()
    for size in 0..batch.size {
      outcome = run_command("camp batch", input: batch.bytes[..size])
      expect saved_pages() == before and saved_log() is none
      if size >= opening.size {
        expect outcome == CommandResult {
          exit_code: 2,
          stderr: "placements: the batch was cut short: it has begin and no end\n",
        }
      }
    }

    _ = output("batch", batch + random_gap(edit rng).repeat(rng.below(2)))
    expect output("beds").lines().size == beds.size
  })
}

test "every edit keeps the rules, and reports what it did" (seed: Int) with scenarios {
  set_time_limit(120s)
  compare_with_model(seed, :single_edits, (camp, edit rng) => camp.random_edit(edit rng))
}

test "every batch keeps the rules, and reports what it did" (seed: Int) with scenarios {
  set_time_limit(120s)
  compare_with_model(seed, :batches, (camp, edit rng) => camp.random_edit(edit rng))
}

// Makes a camp where g0 to g23 are in b0 to b23, each could move one bed along, and b24 is free.
// The names of the extra beds spread those records over three pages.
pub fn with_long_row(scene: fn()) {
  var batch = "add-bed b0\n"
  for n in 0..24 {
    batch.add("add-bed b{n + 1}\nadd-guest g{n} b{n} b{n + 1}\nadd-bed {n}{"x".repeat(100)}\n")
  }

  with_camp([], () => {
    _ = output("batch", batch)
    scene()
  })
}

// An edit that usually starts a chain in the long row, and changes several of its pages.
pub fn random_row_edit(edit rng: random.Rng) -> Text {
  n = rng.below(24)
  match rng.below(6) {
    0 => "add-guest new{rng.below(99)} b{n}"
    1 => "add-bed new{rng.below(99)} g{n}"
    2 => "remove-guest g{n}"
    3 => "remove-bed b{n}"
    4 => "forbid g{n} b{n}"
    else => "confirm g{n} b{n + rng.below(2)}"
  }
}

pub const state_reads: List<Text> = ["camp guests", "camp beds", "camp waiting", "camp check"]

test "hosts are listed by name, with their beds in the order given" with scenarios {
  with_camp(two_housed + ["add-host Sven cabin CABIN", "add-host ada", "add-bed 'a, b'"], () => {
    before = (output("guests"), output("beds"), output("check"))
    expect output("host-beds sven attic cabin 'a, b'") == "Nobody is waiting.\n"
    expect output("hosts") == "ada\t0\tnone\t\t\nSven\t1\tnone\tcabin, attic, 'a, b'\t\n"
    expect (output("guests"), output("beds"), output("check")) == before
  })
}

test "a host can't have an unknown bed, another's bed or another's name" with scenarios {
  with_camp(two_housed + ["add-host Sven attic", "add-host Berit"], () => {
    for command in ["add-host Ulla", "host-beds Berit"] {
      expect refusal("{command} barn loft") == "there's no bed named loft"
      expect refusal("{command} barn attic") == "attic already belongs to Sven"
    }

    expect refusal("add-host sven") == "there's already a host named sven"
    expect refusal("host-beds Ulla barn") == "there's no host named Ulla"
    expect refusal("batch", "hosts") == "line 1: a batch can only hold edits"
    _ = refusal("host-beds Sven", exit_code: 2)
  })
}

test "a host stays when their bed is removed, but their beds go with them" with scenarios {
  with_camp(two_housed + ["add-host Sven barn attic", "add-host Berit cabin"], () => {
    _ = output("remove-bed cabin")
    expect output("remove-host Sven").lines() == [
      "Bo loses barn, and has no bed.",
      "Ada loses attic, and has no bed.",
      "Ada is waiting, and has no bed to compete for.",
      "Bo is waiting, and has no bed to compete for.",
    ]
    expect output("hosts") == "Berit\t0\tnone\t\t\n" and output("beds") == ""
  })
}

test "a welcome allows a host's beds, even later ones, until it ends" with scenarios {
  with_camp(two_housed + ["add-host Sven cabin", "welcome Sven Bo Ada bo"], () => {
    expect output("hosts") == "Sven\t0\tnone\tcabin\tBo, Ada\n"
    expect output("guests").starts_with("Ada\tplaced\tattic\tattic, barn, cabin\n")

    // Neither repeat brings back the cabin.
    _ = output("batch", "forbid Ada cabin\nwelcome Sven Ada\nadd-bed cot\nhost-beds Sven cabin cot")
    expect output("guests")
      == "Ada\tplaced\tattic\tattic, barn, cot\nBo\tplaced\tbarn\tbarn, cabin, cot\n"

    _ = output(each("unwelcome Sven Bo", "remove-guest Bo"))
    _ = output("batch", "add-bed sofa\nhost-beds Sven sofa")
    expect output("beds").ends_with("cabin\tfree\t\t\ncot\tfree\t\tAda\nsofa\tfree\t\tAda\n")
    expect output("hosts") == "Sven\t0\tnone\tcabin, cot, sofa\tAda\n"
  })
}

test "unwelcome forbids a host's beds, even to a guest who was never welcomed" with scenarios {
  with_camp(two_housed + ["add-host Sven attic"], () => {
    expect output("unwelcome Sven Ada")
      == "Bo moves from barn to cabin.\nAda moves from attic to barn.\nNobody is waiting.\n"
  })
}

test "a host's limit holds through chains, confirmations and batches" with scenarios {
  with_camp([], () => {
    first = "begin\nadd-bed sofa\nadd-bed attic\nadd-bed barn\nadd-host Sven sofa attic\n"
      + "limit Sven 2\nadd-guest Ada\nadd-guest Bo\nwelcome Sven Ada Bo\nallow Ada barn\n"
      + "forbid Bo sofa\nwelcome Sven Bo\nadd-bed cot\nhost-beds Sven cot\nend\n"
    expect output("batch", first) == "Ada gets sofa.\nBo gets attic.\nNobody is waiting.\n"
    expect output("add-guest Cleo cot")
      == "Ada moves from sofa to barn.\nCleo gets cot.\nNobody is waiting.\n"
    expect output("limit Sven 1").lines() == [
      "Cleo loses cot, and has no bed.",
      "2 guests compete for 1 bed.",
      "  Waiting: Cleo",
      "  Housed: Bo",
      "  Beds: attic",
      "  Full hosts: Sven",
    ]
    expect output("confirm Cleo cot").lines() == [
      "Cleo gets cot.",
      "Bo loses attic, and has no bed.",
      "Bo is waiting, and has no bed to compete for.",
      "  Confirmed for others: cot",
      "  Full hosts: Sven",
    ]
    expect refusal("limit Sven 0")
      == "Sven would have 1 confirmed, and a limit of 0: release someone first"
    expect output("hosts") == "Sven\t1\t1\tsofa, attic, cot\tAda, Bo\n"

    last = "add-host Berit barn\nlimit Sven none\nunwelcome Sven Bo\nremove-host Berit\n"
    expect output("batch", last)
      == "Ada moves from barn to sofa.\nBo is waiting, and has no bed to compete for.\n"
  })
}

test "a guest who comes with a bed counts toward the limit at that line" with scenarios {
  with_camp(two_housed + ["add-host Sven attic"], () => {
    expect output("batch", "limit Sven 1\nhost-beds Sven barn")
      == "Bo moves from barn to cabin.\nNobody is waiting.\n"

    // Bo loses the cabin before the limit is lifted, and then gets his first choice.
    expect output("batch", "host-beds Sven cabin\nlimit Sven none")
      == "Bo moves from cabin to barn.\nNobody is waiting.\n"
  })
}

test "guests lose their beds from the last back, and go to the front in turn" with scenarios {
  with_camp(
    two_housed + ["add-host sven attic barn", "add-host Ulla cabin", "limit Ulla 0"],
    () => {
      expect output("limit Sven 0").lines() == [
        "Bo loses barn, and has no bed.",
        "Ada loses attic, and has no bed.",
        "Ada is waiting, and has no bed to compete for.",
        "  Full hosts: sven",
        "Bo is waiting, and has no bed to compete for.",
        "  Full hosts: sven, Ulla",
      ]
    },
  )
}

test "no host command ends a confirmed placement" with scenarios {
  with_camp(two_housed + ["confirm Bo barn", "add-host Sven attic", "limit Sven 0"], () => {
    expect refusal("host-beds Sven barn").ends_with("release someone first")
    _ = output("batch", "limit Sven 1\nhost-beds Sven barn")
    for command in ["limit Sven 0", "confirm Ada attic"] {
      expect refusal(command).ends_with("release someone first")
    }

    for command in ["remove-host Sven", "unwelcome Sven Ada Bo"] {
      expect refusal(command) == "Bo is confirmed in barn: release them first"
    }
  })
}

test "a limit is none, or a whole number up to a million" with scenarios {
  with_camp(["add-host Sven"], () => {
    for (given, shown) in [("0", "0"), ("1000000", "1000000"), ("007", "7"), ("none", "none")] {
      _ = output("limit Sven {given}")
      expect output("hosts") == "Sven\t0\t{shown}\t\t\n"
    }

    for wrong in [
      "", "''", "-1", "-0", "+1", "1000001", "1.0", "1_0", "' 1'", "None", "1 2",
      "18446744073709551617",
    ] {
      _ = refusal("limit Sven {wrong}", exit_code: 2)
      expect refusal("batch", "add-bed cot\nlimit Sven {wrong}", exit_code: 2).starts_with("line 2")
    }
  })
}

// How the edits are given to the program. Each round is one edit or one batch.
table Pace     | rounds: Int {
  single_edits | 30
  batches      | 8
  mixed        | 25
}

// Returns none if this round is one edit on the command line.
fn Pace.batch_size(self, round: Int, edit rng: random.Rng) -> Int? {
  match self {
    :single_edits => none
    :batches => rng.below(25)
    :mixed => if round % 5 == 0 { 30 } else { none }
  }
}

// Makes the edits that `choose` gives, and compares each refusal, report and listing with the
// model.
fn compare_with_model(seed: Int, pace: Pace, choose: fn(Model, edit random.Rng) -> Edit) {
  with_camp([], () => {
    var rng = random.new(seed), camp = Model {}
    for round in 0..pace.rounds {
      batch_size = pace.batch_size(round, edit rng)
      var lines = List<Text>()
      for _ in 0..(batch_size else 1) {
        change = choose(camp, edit rng)
        var next = copy camp
        if next.apply(change) {
          lines.push(change.line())
          camp = next
        } else {
          if batch_size is none { _ = refusal(change.line()) }
          reason = refusal("batch", (lines + [change.line()]).join("\n"))
          expect reason.starts_with("line {lines.size + 1}: ")
        }
      }

      if batch_size is none and lines is [line] {
        camp.follow(output(line))
      } else {
        camp.follow(output("batch", lines.join("\n")))
      }

      expect output("guests") == camp.guest_table() and output("beds") == camp.bed_table()
      expect output("hosts") == camp.host_table()
      _ = output("check")
    }
  })
}

test "every edit and batch keeps the rules in a camp with hosts" (seed: Int) with scenarios {
  set_time_limit(120s)
  compare_with_model(seed, :mixed, (camp, edit rng) => camp.random_edit_with_hosts(edit rng))
}

// Random edits seldom fill a host who has a free bed and a choice of leavers, so this aims at that.
test "guests who arrive at full hosts get the model's chains and groups" (seed: Int)
    with scenarios {
  set_time_limit(120s)
  with_camp([], () => {
    var rng = random.new(seed), camp = Model {}, beds = List.filled_by(11, n => "b{n}")
    var changes: List<Edit> = beds.map(bed => Edit.add_bed(bed, []))
    rng.shuffle(edit beds)
    for n in 0..2 {
      changes.push(:add_host("h{n}", beds[4 * n..].first_items(4)))
      changes.push(:limit("h{n}", 2))
    }

    for n in 0..9 {
      rng.shuffle(edit beds)
      changes.push(:add_guest("g{n}", beds.first_items(if n < 5 { 3 } else { 1 + rng.below(2) })))
      if n < 8 and rng.below(3) == 0 { continue }
      for change in changes { expect camp.apply(change) }
      camp.follow(output("batch", changes.map(change => change.line()).join("\n")))
      _ = output("check")
      changes.clear()
    }
  })
}

// Sven is full, with g0 in b0, and has a free cot.
pub const full_host = "add-bed cot\nadd-host Sven b0 cot\nlimit Sven 1"

// Ada is in the attic, Bo in the barn and Cleo in the tent, and the cot is free.
pub const three_housed: List<Str> = [
  "add-bed attic",
  "add-bed barn",
  "add-bed cot",
  "add-bed tent",
  "add-guest Ada attic barn cot",
  "add-guest Bo barn attic",
  "add-guest Cleo tent attic",
]

test "guests trade beds or move to free ones, and a chain may move them again" with scenarios {
  with_camp(three_housed, () => {
    expect output("move Bo attic")
      == "Bo moves from barn to attic.\nAda moves from attic to barn.\nNobody is waiting.\n"
    expect output("move Ada cot") == "Ada moves from barn to cot.\nNobody is waiting.\n"
    expect output("guests").lines() == [
      "Ada\tplaced\tcot\tattic, barn, cot",
      "Bo\tplaced\tattic\tbarn, attic",
      "Cleo\tplaced\ttent\ttent, attic",
    ]
    expect refusal("move Cleo attic") == "tent isn't acceptable for Bo: allow it first"
    expect refusal("batch", "allow Bo cot\nconfirm Bo attic\nmove Ada attic\n")
      == "line 3: Bo is confirmed in attic: release them first"
    expect refusal("batch", "add-guest Dag barn\nmove Dag barn\n")
      == "line 2: Dag is waiting, and has no bed to move from"
    expect output("batch", "move Ada barn\nmove Ada attic\nmove Cleo tent\nadd-guest Dag attic\n")
      == "Bo moves from attic to barn.\nDag gets attic.\nNobody is waiting.\n"
  })
}

test "a move that ends where it began changes nothing, even for a confirmed guest" with scenarios {
  with_camp(three_housed + ["confirm Cleo tent"], () => {
    before = saved_pages()
    expect output("move Ada attic") == "Nobody is waiting.\n"
    expect output("move Cleo tent") == "Nobody is waiting.\n"
    expect output("batch", "move Ada barn\nmove Bo barn") == "Nobody is waiting.\n"
    expect saved_pages() == before
  })
}

test "a move is refused for the first reason that applies, and for the named guest first"
    with scenarios {
  with_camp(three_housed + ["add-guest Dag", "add-host Sven cot", "limit Sven 0"], () => {
    expect refusal("move Ada cot") == "Sven is full, with a limit of 0: raise it first"
    expect refusal("move Bo cot") == "cot isn't acceptable for Bo: allow it first"
    expect refusal("move Bo tent") == "tent isn't acceptable for Bo: allow it first"
    expect refusal("move Cleo barn") == "barn isn't acceptable for Cleo: allow it first"

    _ = output("confirm Bo barn")
    for command in ["move Bo cot", "move Bo tent", "move Cleo barn"] {
      expect refusal(command) == "Bo is confirmed in barn: release them first"
    }

    _ = output("confirm Cleo tent")
    expect refusal("move Cleo barn") == "Cleo is confirmed in tent: release them first"
    expect refusal("move Dag barn") == "Dag is waiting, and has no bed to move from"
    expect refusal("move Dag loft") == "there's no bed named loft"
    expect refusal("move Eva loft") == "there's no guest named Eva"
    for wrong in ["move Ada", "move Ada barn cot"] { _ = refusal(wrong, exit_code: 2) }
  })
}

test "a full host's guests can change beds or trade, but nobody can join them" with scenarios {
  with_camp(three_housed + ["add-host Sven attic cot", "limit Sven 1"], () => {
    is_full = "Sven is full, with a limit of 1: raise it first"
    expect output("move Ada cot") == "Ada moves from attic to cot.\nNobody is waiting.\n"
    expect refusal("move Bo attic") == is_full
    expect refusal("batch", "move Bo attic\nlimit Sven 2") == "line 1: {is_full}"
    expect refusal("batch", "forbid Ada cot\nmove Bo attic\nallow Cleo cot\nmove Cleo cot")
      == "line 4: {is_full}"

    expect output("batch", "allow Bo cot\nmove Bo cot")
      == "Bo moves from barn to cot.\nAda moves from cot to barn.\nNobody is waiting.\n"
    expect output("batch", "add-bed loft Bo\nmove Bo loft\nmove Cleo attic")
      == "Bo moves from cot to loft.\nCleo moves from tent to attic.\nNobody is waiting.\n"
    expect output("hosts") == "Sven\t1\t1\tattic, cot\t\n"
  })
}

test "a batch prints a trade's named guest first, even if an earlier mover leaves" with scenarios {
  with_camp(three_housed + ["allow Cleo cot"], () => {
    expect output("batch", "move Cleo cot\nmove Bo attic\nremove-guest Cleo").lines() == [
      "Cleo leaves tent.",
      "Bo moves from barn to attic.",
      "Ada moves from attic to barn.",
      "Nobody is waiting.",
    ]
  })
}

test "moves keep the rules among other edits, with hosts or without" (seed: Int, has_hosts: Bool)
    with scenarios {
  set_time_limit(120s)
  compare_with_model(seed, :mixed, (camp, edit rng) => {
    if rng.below(3) == 0 and camp.random_move(edit rng) is some(move) { return move }
    if has_hosts { camp.random_edit_with_hosts(edit rng) } else { camp.random_edit(edit rng) }
  })
}

// Each housed guest's bed, as `guests` lists it.
fn placements() -> Map<Text, Text> {
  rows = output("guests").lines().map(line => line.split('\t').map(cell => copy cell))
  Map.of(rows, row => (copy row[0], copy row[2])).filter((_, bed) => not bed.is_empty())
}

// There are more guests than places, so each move is followed by a real search.
test "a move unhouses nobody, and moves no third guest" (seed: Int) with scenarios {
  set_time_limit(120s)
  with_camp([], () => {
    var rng = random.new(seed), beds = List.filled_by(6, n => "b{n}")
    var lines = beds.map(bed => "add-bed {bed}") + ["add-host Sven b0 b1 b2", "limit Sven 2"]
    for n in 0..7 {
      rng.shuffle(edit beds)
      lines.push("add-guest g{n} {beds.first_items(4).join(" ")}")
    }

    _ = output("batch", lines.join("\n"))
    for _ in 0..15 {
      (named, bed) = ("g{rng.below(7)}", "b{rng.below(6)}")
      before = placements()
      outcome = run_command("camp move {named} {bed}")
      after = placements()
      expect after.keys() == before.keys()
      expect before.all((guest, own) => after[guest] == own or guest == named or own == bed)
      expect outcome.exit_code == if after.get(named) == bed { 0 } else { 1 }
      _ = output("check")
    }
  })
}

// These two are on different pages, and each accepts the other's bed.
pub const far_traders = "allow g0 b23\nallow g23 b0"

test "a guest who ends in another host's bed of the same name is reported" with scenarios {
  with_camp(["add-bed cot", "add-guest Dag cot", "add-bed sofa", "add-guest Cleo"], () => {
    _ = output("batch", "add-host Sven sofa\nadd-host Karin\nwelcome Sven Cleo\nwelcome Karin Cleo")
    batch = "remove-host Sven\nadd-bed sofa\nhost-beds Karin sofa\nremove-bed cot\nadd-bed COT Dag"
    expect output("batch", batch)
      == "Cleo moves from sofa (Sven) to sofa (Karin).\nNobody is waiting.\n"
  })
}

test "a bed that's replaced is reported just if the hosts' names differ, case aside"
    with scenarios {
  (old_host, new_host) = (each("", "Sven"), each("", "Sven", "SVEN", "Karin"))
  new_bed = each("sofa", "SOFA")
  with_camp(["add-bed sofa", "add-bed cot", "add-guest Cleo sofa cot"], () => {
    // The host may come in this very batch, even after Cleo has been away and come back.
    var batch = each("", "move Cleo cot\nmove Cleo sofa\n") + "remove-bed cot\n"
    batch.add(
      if old_host == "" { "remove-bed sofa\n" } else { "add-host Sven sofa\nremove-host Sven\n" }
    )
    batch.add("add-bed {new_bed} Cleo\n")
    if new_host != "" { batch.add("add-host {new_host} {new_bed}\n") }
    batch.add(each("", "confirm Cleo sofa"))

    from = if old_host == "" { "no host" } else { old_host }
    to = if new_host == "" { "no host" } else { new_host }
    line = "Cleo moves from sofa ({from}) to {new_bed} ({to}).\n"
    expect output("batch", batch)
      == "{if from.lower_ascii() == to.lower_ascii() { "" } else { line }}Nobody is waiting.\n"
  })
}

test "a guest who comes back to the same bed isn't reported, though it has gained a host"
    with scenarios {
  with_camp(three_housed, () => {
    expect output("batch", "move Ada cot\nadd-host Sven attic\nmove Ada attic")
      == "Nobody is waiting.\n"
  })
}

test "the old host is the one that the bed had when the guest left it" with scenarios {
  with_camp(three_housed, () => {
    batch = "move Ada cot\nadd-host Sven attic\nremove-bed attic\nadd-bed attic Ada\n"
      + "host-beds Sven attic\nmove Ada attic"
    expect output("batch", batch)
      == "Ada moves from attic (no host) to attic (Sven).\nNobody is waiting.\n"
  })
}

// Random edits seldom put a guest in a new bed with their old one's name, so this aims at that.
test "every guest who ends in another bed or house is reported" (seed: Int) with scenarios {
  set_time_limit(120s)
  compare_with_model(seed, :mixed, (camp, edit rng) => {
    for guest, bed in camp.placed {
      if not camp.beds.has(bed) and camp.guests.has(guest) { return :add_bed(bed, [guest]) }
    }

    if rng.below(6) == 0 and rng.choice(camp.beds.keys()) is some(bed) { return :remove_bed(bed) }
    if rng.below(6) == 0 and camp.random_move(edit rng) is some(move) { return move }
    camp.random_edit_with_hosts(edit rng)
  })
}

test "a guest isn't sent to a bed until its earlier guest has been sent out of it" with scenarios {
  with_camp([], () => {
    beds = ["a", "b", "c", "d", "p", "q", "r", "s", "tent"].map(bed => "add-bed {bed}\n").join("")
    guests = ["Ada a b c", "Bo c d", "Pia p tent", "Quinn q p", "Rut r q", "Sam s r"]
    _ = output("batch", beds + guests.map(guest => "add-guest {guest}\n").join(""))
    expect output("batch", "add-guest X a\nadd-guest Y b\n")
      == "Bo moves from c to d.\nAda moves from a to c.\nX gets a.\nY gets b.\nNobody is waiting.\n"

    batch = "move Pia tent\nmove Quinn p\nmove Rut q\nmove Sam r\nremove-guest Pia\n"
    expect output("batch", batch).lines() == [
      "Pia leaves p.",
      "Quinn moves from q to p.",
      "Rut moves from r to q.",
      "Sam moves from s to r.",
      "Nobody is waiting.",
    ]
    expect output("confirm Ada a").lines() == [
      "X loses a, and has no bed.",
      "Ada moves from c to a.",
      "X is waiting, and has no bed to compete for.",
      "  Confirmed for others: a",
    ]
  })
}

test "one person can't be added again with a no-break space" with scenarios {
  with_camp(["add-bed tent", "add-guest 'Anna Berg'"], () => {
    expect refusal("add-guest 'Anna\u{a0}Berg' tent").contains("retype")
    expect refusal("batch", "allow 'Anna Berg' tent\nadd-bed \"big  tent\"\n").contains("retype")
  })
}

test "no name is added with a character that can't be seen, however it's given" with scenarios {
  unseen = each("\u{a0}", "\u{202f}", "\u{ad}", "\u{200b}", "  ", "   ")
  with_camp([], () => {
    for command in ["add-guest", "add-bed", "add-host"] {
      for name in ["A{unseen}B", "Åsa von{unseen}Berg"] {
        expect refusal("{command} '{name}'").contains("retype")
        reason = refusal("batch", "add-bed cot\n{command} '{name}'")
        expect reason.starts_with("line 2: ") and reason.contains("retype")
      }

      // Other look-alikes are two names.
      for name in ["A B C", "A-B", "O'Neil", "O’Neil"] { _ = output("{command} \"{name}\"") }
    }
  })
}

test "a name that has a comma is quoted in each list, and not in a column of its own"
    with scenarios {
  with_camp([], () => {
    batch = """
      add-bed attic
      add-bed barn
      add-bed cot
      add-bed 'Storgatan 4, loft'
      add-bed tent
      add-guest Ada attic barn
      add-guest bo barn attic
      add-guest Cleo cot tent
      add-guest Dag 'Storgatan 4, loft'
      confirm dag 'storgatan 4, loft'
      add-guest Eva attic 'Storgatan 4, loft'
      """
    group = """
      3 guests compete for 2 beds.
        Waiting: Eva
        Housed: Ada, bo
        Beds: attic, barn
        Confirmed for others: 'Storgatan 4, loft'

      """
    expect output("batch", batch)
      == "Dag gets Storgatan 4, loft.\nAda gets attic.\nbo gets barn.\nCleo gets cot.\n{group}"
    expect output("guests").lines() == [
      "Ada\tplaced\tattic\tattic, barn",
      "bo\tplaced\tbarn\tbarn, attic",
      "Cleo\tplaced\tcot\tcot, tent",
      "Dag\tconfirmed\tStorgatan 4, loft\t'Storgatan 4, loft'",
      "Eva\twaiting\t\tattic, 'Storgatan 4, loft'",
    ]
    expect output("beds").lines() == [
      "attic\tplaced\tAda\tAda, bo, Eva",
      "barn\tplaced\tbo\tAda, bo",
      "cot\tplaced\tCleo\tCleo",
      "Storgatan 4, loft\tconfirmed\tDag\tDag, Eva",
      "tent\tfree\t\tCleo",
    ]
    expect output("waiting") == group

    later = "move Cleo tent\nmove Bo attic\nremove-guest Cleo\nallow Eva cot\n"
    expect output("batch", later).lines() == [
      "Cleo leaves cot.",
      "bo moves from barn to attic.",
      "Ada moves from attic to barn.",
      "Eva gets cot.",
      "Nobody is waiting.",
    ]
    expect output("check").lines() == [
      "The camp is sound.",
      "  Guests: 4, with 4 housed and 1 confirmed",
      "  Beds: 5",
      "  Pairings: 8",
    ]
  })
}

test "a no-break space at either end of a name exits with 2" with scenarios {
  with_camp(["add-bed tent"], () => {
    for name in ["Anna\u{a0}", "\u{a0}Anna"] {
      expect refusal("add-guest '{name}' tent", exit_code: 2).contains("either end")
    }
  })
}

// Runs a batch where A to E are in a to e, and each accepts those beds and the free v to z. Expects
// its lines to be about these guests, in this order.
fn expect_order(batch: Str, guests: Str) {
  beds = "a b c d e v w x y z"
  setup = beds.words().map(bed => "add-bed {bed}")
    + "A B C D E".words().map(guest => "add-guest {guest} {beds}")
  with_camp([], () => {
    _ = output("batch", setup.join("\n"))
    moves = output("batch", batch).trim_suffix("Nobody is waiting.\n")
    expect moves.lines().map(line => line.cut(' ').0).join(" ") == guests
  })
}

test "when a batch removes a guest who had moved, the latest mover takes their turn"
    with scenarios {
  expect_order("move A v\nmove B w\nmove C x\nmove D y\nremove-guest A\nmove E z", "A D B C E")
}

test "a guest who's added in place of a removed trader is ordered as that trader was"
    with scenarios {
  batch = "move A b\nmove C v\nmove D w\nremove-guest A\nadd-guest F x\n"
  (last_line, guests) = each(("confirm F x", "A D F C B"), ("# A chain houses F.", "A D B C F"))
  expect_order(batch + last_line, guests)
}

test "forbidding a guest's own bed in a batch can move them, though it's allowed again"
    with scenarios {
  with_camp(two_housed, () => {
    expect output("batch", "forbid Bo barn\nallow Bo barn")
      == "Bo moves from barn to cabin.\nNobody is waiting.\n"
  })
}
