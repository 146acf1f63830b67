// An edit is stopped by a kill, a power cut, a failing disk or output that nobody reads.
import server/scenarios { check_all_or_nothing, run_command, set_disk_fault }
import /src/main {
  chain_for_cleo, far_traders, full_host, interrupt, output, state_reads, three_housed, two_housed,
  with_camp, with_long_row, with_machine,
}

const host_reads: List<Text> = ["camp guests", "camp hosts", "camp check"]

test "whatever fails, init makes a whole camp or none" with scenarios {
  with_machine(() => check_all_or_nothing("camp init", reads: state_reads))
}

test "whatever fails, a chain across several pages happens completely or not at all"
    with scenarios {
  set_time_limit(120s)
  growing = "add-guest {"Cleo".repeat(700)} b0"  // This name needs a new page.
  command = each(growing, "remove-bed b0", "confirm g0 b1")
  with_long_row(() => check_all_or_nothing("camp {command}", reads: state_reads))
}

test "whatever fails, a batch happens completely or not at all" with scenarios {
  set_time_limit(120s)
  with_camp(two_housed, () => {
    check_all_or_nothing(
      "camp batch",
      input: "add-guest Cleo attic\nconfirm Bo cabin",
      reads: state_reads,
    )
  })
}

test "whatever fails, a trade happens for both guests or for neither" with scenarios {
  set_time_limit(120s)
  with_long_row(() => {
    _ = output("batch", far_traders)
    check_all_or_nothing("camp move g0 b23", reads: state_reads)
  })
}

test "whatever fails, an edit at a full host happens completely or not at all" with scenarios {
  set_time_limit(120s)
  command = each("add-guest Cleo cot", "limit Sven 0")
  with_long_row(() => {
    _ = output("batch", full_host)
    check_all_or_nothing("camp {command}", reads: host_reads)
  })
}

test "whatever fails, a camp gets its first host completely or not at all" with scenarios {
  set_time_limit(120s)
  with_camp(two_housed, () => {
    check_all_or_nothing(
      "camp batch",
      input: "add-host Sven attic barn\nwelcome Sven Bo\nlimit Sven 1",
      reads: host_reads,
    )
  })
}

test "a full disk stops edits, and not reads" with scenarios {
  with_camp(two_housed, () => {
    before = output("guests")
    set_disk_fault(:full)
    expect run_command("camp add-guest Cleo attic").exit_code == 3
    expect output("guests") == before
    set_disk_fault(:ok)
    expect output("add-guest Cleo attic").starts_with(chain_for_cleo)
  })
}

test "an interrupted edit can be read on a full disk" with scenarios {
  with_camp(two_housed, () => {
    _ = interrupt("add-guest Cleo attic")
    set_disk_fault(:full, optional: true)  // A read should never run into it.
    expect output("guests").contains("Cleo\tplaced\tattic")
  })
}

test "moves that nobody saw are printed by the next edit" with scenarios {
  with_camp(two_housed, () => {
    expect interrupt("add-guest Cleo attic") == 3
    expect output("confirm Cleo attic")
      == "Finished an earlier edit that was interrupted.\n{chain_for_cleo}\nNobody is waiting.\n"
  })
}

test "a trade that nobody saw is printed by the next edit, and isn't undone by a retry"
    with scenarios {
  with_camp(three_housed, () => {
    _ = interrupt("move Bo attic")
    expect output("move Bo attic").lines() == [
      "Finished an earlier edit that was interrupted.",
      "Bo moves from barn to attic.",
      "Ada moves from attic to barn.",
      "",
      "Nobody is waiting.",
    ]
  })
}
