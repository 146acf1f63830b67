// A wrong command line, and a folder that doesn't hold a whole camp.
import server/scenarios { CommandResult, run_command, write_file }
import /src/main { with_camp, with_machine }
import ./formats { first_format, first_log }

test "a wrong command line or folder exits with 2" with scenarios {
  with_camp([], () => {
    expect run_command("kamp guests")
      == CommandResult { exit_code: 2, stderr: "placements: kamp has no camp: run init first\n" }
    for command in ["", "dance", "add-guest", "add-guest ''", "add-bed 'a\tb'", "allow Ada"] {
      expect run_command("camp {command}").exit_code == 2
    }

    expect run_command("--help").stdout.contains("add-guest")
  })
}

test "a camp that has only its log is damaged, and a file is a wrong folder" with scenarios {
  with_camp([], () => {
    write_file("half/log", first_log)
    expect run_command("half guests")
      == CommandResult { exit_code: 4, stderr: "placements: half is damaged: its pages are gone\n" }
    expect run_command("camp/pages init").exit_code == 2
  })
}

test "whichever files a folder has, commands ask for init just when it would work" with scenarios {
  with_machine(() => {
    for (name, contents) in [("pages", first_format), ("log", first_log)] {
      if each(false, true) {
        write_file("camp/{name}", contents[..each(0, contents.size)])
      }
    }

    asks_for_init = run_command(each("camp guests", "camp batch")).stderr.contains("run init")
    expect run_command("camp init").exit_code == if asks_for_init { 0 } else { 1 }
  })
}
