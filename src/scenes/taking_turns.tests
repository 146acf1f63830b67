// Several commands run at once.
import tasks
import server/scenarios { check_concurrent, start_command }
import /src/main {
  far_traders, output, state_reads, two_housed, with_camp, with_long_row, with_machine,
}

table Concurrent | arguments: Str {
  add_cleo       | "camp add-guest Cleo attic"
  add_dag        | "camp add-guest Dag cabin"
  confirm        | "camp confirm Bo barn"
  remove         | "camp remove-bed barn"
  check          | "camp check"
}

test "two commands at once act as if one ran after the other" (
  first: Concurrent,
  second: Concurrent,
) with scenarios {
  set_time_limit(120s)
  with_camp(
    two_housed,
    () => check_concurrent(first.arguments, second.arguments, reads: state_reads),
  )
}

test "a trade and another command act as if one ran after the other" with scenarios {
  set_time_limit(120s)
  other = each("guests", "move g23 b0", "move g23 b24", "confirm g23 b23")
  with_long_row(() => {
    _ = output("batch", far_traders)
    check_concurrent("camp move g0 b23", "camp {other}", reads: ["camp guests", "camp check"])
  })
}

// The chain spans several pages, so a reader that had no lock could see just some of its moves.
test "a command that reads never sees half of a chain" with scenarios {
  set_time_limit(120s)
  reader = each(state_reads)
  (first, second) = each((reader, "camp remove-bed b0"), ("camp remove-bed b0", reader))
  with_long_row(() => check_concurrent(first, second, reads: ["camp guests"]))
}

test "a batch that's still being typed holds nobody up" with scenarios {
  with_camp([], () => {
    batch = "begin\nadd-guest Ada shed\nend\n"
    typed = each(0, 10, batch.size)
    typist = start_command("camp batch")
    typist.type_text(batch[..typed])
    expect typist.wait_for_exit(1s) is none
    expect start_command("camp add-bed shed").wait_for_exit(1s) == 0

    typist.type_text(batch[typed..])
    typist.close_input()
    expect typist.wait_for_exit(1s) == 0
    expect typist.stdout() == "Ada gets shed.\nNobody is waiting.\n"
  })
}

test "of two inits at once, just one makes the camp" with scenarios {
  with_machine(() => check_concurrent("camp init", "camp init"))
}

test "of three guests who arrive at once, just one gets the last bed" with scenarios {
  with_camp(two_housed, () => {
    reports =
      simulate(only: [], () => tasks.map_index(3, n => output("add-guest g{n} attic cabin")))
    expect reports.count(text => text.contains(" gets ")) == 1
    expect output("check").contains("Guests: 5, with 3 housed")
  })
}

test "of three guests who arrive at once, just one gets a host's last place" with scenarios {
  with_camp(
    ["add-bed b0", "add-bed b1", "add-bed b2", "add-host Sven b0 b1 b2", "limit Sven 1"],
    () => {
      reports = simulate(only: [], () => tasks.map_index(3, n => output("add-guest g{n} b{n}")))
      expect reports.count(text => text.contains(" gets ")) == 1
      expect output("hosts") == "Sven\t1\t1\tb0, b1, b2\t\n"
    },
  )
}
