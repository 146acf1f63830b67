// The helpers and sample camps that the tests in scenes/ share. Those run the real main on a
// simulated machine.
import random
import server/scenarios { read_file_bytes, run_command, start_command }

// Runs a scene on a machine that has no camp yet.
pub fn with_machine(scene: fn()) { scenarios.run(main, autostart: false, scene) }

// Runs a scene on a machine where these commands have been run on a new camp.
pub fn with_camp(commands: [Str], scene: fn()) {
  with_machine(() => {
    _ = output("init")
    for command in commands { _ = output(command) }
    scene()
  })
}

// Runs a command that has to succeed, and returns what it prints.
pub fn output(command: Str, input: Str = "") -> Text {
  outcome = run_command("camp {command}", input: input)
  expect outcome.exit_code == 0 and outcome.stderr == ""
  outcome.stdout
}

// Runs a command that has to be refused without changing the file, and returns the reason.
pub fn refusal(command: Str, input: Str = "", exit_code: Int = 1) -> Text {
  before = saved_pages()
  outcome = run_command("camp {command}", input: input)
  expect outcome.exit_code == exit_code and outcome.stdout == ""
  expect saved_pages() == before and saved_log() is none
  outcome.stderr.trim_prefix("placements: ").trim_suffix("\n")
}

// Runs an edit whose output nobody reads, so that its log stays behind. Returns its exit code.
pub fn interrupt(command: Str, input: Str = "") -> Int? {
  process = start_command("camp {command}", piped_input: input.bytes)
  process.close_output()
  process.wait_for_exit(1m)
}

pub fn saved_pages() -> List<u8> { read_file_bytes("camp/pages") else panic("init made it") }

pub fn saved_log() -> List<u8>? { read_file_bytes("camp/log") }

// The commands whose answers show whether an edit has happened.
pub const state_reads: List<Text> = ["camp guests", "camp beds", "camp waiting", "camp check"]

// Ada is in the attic and Bo in the barn, and each could move one bed along.
pub const two_housed: List<Str> = [
  "add-bed attic",
  "add-bed barn",
  "add-bed cabin",
  "add-guest Ada attic barn",
  "add-guest Bo barn cabin",
]

pub const chain_for_cleo =
  "Bo moves from barn to cabin.\nAda moves from attic to barn.\nCleo gets attic.\n"

// Ada is in the attic, Bo in the barn and Cleo in the tent, and the cot is free.
pub const three_housed: List<Str> = [
  "add-bed attic",
  "add-bed barn",
  "add-bed cot",
  "add-bed tent",
  "add-guest Ada attic barn cot",
  "add-guest Bo barn attic",
  "add-guest Cleo tent attic",
]

// Makes a camp where g0 to g23 are in b0 to b23, each could move one bed along, and b24 is free.
// The names of the extra beds spread those records over three pages.
pub fn with_long_row(scene: fn()) {
  var batch = "add-bed b0\n"
  for n in 0..24 {
    batch.add("add-bed b{n + 1}\nadd-guest g{n} b{n} b{n + 1}\nadd-bed {n}{"x".repeat(100)}\n")
  }

  with_camp([], () => {
    _ = output("batch", batch)
    scene()
  })
}

// An edit that usually starts a chain in the long row, and changes several of its pages.
pub fn random_row_edit(edit rng: random.Rng) -> Text {
  n = rng.below(24)
  match rng.below(6) {
    0 => "add-guest new{rng.below(99)} b{n}"
    1 => "add-bed new{rng.below(99)} g{n}"
    2 => "remove-guest g{n}"
    3 => "remove-bed b{n}"
    4 => "forbid g{n} b{n}"
    else => "confirm g{n} b{n + rng.below(2)}"
  }
}

// A batch for the long row. Sven is full, with g0 in b0, and has a free cot.
pub const full_host = "add-bed cot\nadd-host Sven b0 cot\nlimit Sven 1"

// A batch for the long row. These two are on different pages, and each accepts the other's bed.
pub const far_traders = "allow g0 b23\nallow g23 b0"
