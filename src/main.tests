// These tests run the real main on a simulated machine.
import server/scenarios { CommandResult, read_file_bytes, run_command, write_file }

// Runs a scene on a machine where these commands have been run on a new camp.
fn with_camp(commands: [Str], scene: fn()) {
  scenarios.run(main, autostart: false, () => {
    _ = output("init")
    for command in commands { _ = output(command) }
    scene()
  })
}

// Runs a command that has to succeed, and returns what it prints.
fn output(command: Str, input: Str = "") -> Text {
  outcome = run_command("camp {command}", input: input)
  expect outcome.exit_code == 0 and outcome.stderr == ""
  outcome.stdout
}

// Runs a command that has to be refused without changing the file, and returns the reason.
fn refusal(command: Str, input: Str = "") -> Text {
  before = read_file_bytes("camp/pages")
  outcome = run_command("camp {command}", input: input)
  expect outcome.exit_code == 1 and outcome.stdout == ""
  expect read_file_bytes("camp/pages") == before and read_file_bytes("camp/log") is none
  outcome.stderr.trim_prefix("placements: ").trim_suffix("\n")
}

test "guests, beds and pairings are listed by name" with scenarios {
  with_camp(["add-bed barn", "add-guest bo barn barn", "add-guest Ada"], () => {
    _ = output("add-bed 'Storgatan 4, attic' ada Bo ADA")
    _ = output("allow Ada barn 'storgatan 4, attic'")
    expect output("guests") == "Ada\t'Storgatan 4, attic', barn\nbo\tbarn, 'Storgatan 4, attic'\n"
    expect output("beds") == "barn\tbo, Ada\nStorgatan 4, attic\tAda, bo\n"
  })
}

test "an edit with an unknown or a taken name is refused whole" with scenarios {
  with_camp(["add-bed attic", "add-guest Åsa"], () => {
    expect refusal("add-guest Bo attic barn") == "there's no bed named barn"
    expect refusal("add-bed barn Åsa Bo") == "there's no guest named Bo"
    expect refusal("add-guest åsa attic") == "there's already a guest named åsa"
    expect refusal("add-bed attic") == "there's already a bed named attic"
    expect refusal("init") == "camp already has a camp"
  })
}

test "a wrong command line or folder exits with 2" with scenarios {
  with_camp([], () => {
    expect run_command("kamp guests")
      == CommandResult { exit_code: 2, stderr: "placements: kamp has no camp: run init first\n" }
    for command in ["", "dance", "add-guest", "add-guest ''", "add-bed 'a\tb'", "allow Ada"] {
      expect run_command("camp {command}").exit_code == 2
    }

    expect run_command("--help").stdout.contains("add-guest")
  })
}

test "a damaged page exits with 4" with scenarios {
  with_camp(["add-guest Ada"], () => {
    var file = read_file_bytes("camp/pages") else panic("init made it")
    file[100] ^= 1
    write_file("camp/pages", file)
    expect run_command(each("camp guests", "camp add-bed attic")) == CommandResult {
      exit_code: 4,
      stderr: "placements: camp is damaged: page 0 has the wrong checksum\n",
    }
  })
}
