// Hosts, with their beds, welcomes and limits.
import server/scenarios
import /src/main { output, refusal, two_housed, with_camp }

test "hosts are listed by name, with their beds in the order given" with scenarios {
  with_camp(two_housed + ["add-host Sven cabin CABIN", "add-host ada", "add-bed 'a, b'"], () => {
    before = (output("guests"), output("beds"), output("check"))
    expect output("host-beds sven attic cabin 'a, b'") == "Nobody is waiting.\n"
    expect output("hosts") == "ada\t0\tnone\t\t\nSven\t1\tnone\tcabin, attic, 'a, b'\t\n"
    expect (output("guests"), output("beds"), output("check")) == before
  })
}

test "a host can't have an unknown bed, another's bed or another's name" with scenarios {
  with_camp(two_housed + ["add-host Sven attic", "add-host Berit"], () => {
    for command in ["add-host Ulla", "host-beds Berit"] {
      expect refusal("{command} barn loft") == "there's no bed named loft"
      expect refusal("{command} barn attic") == "attic already belongs to Sven"
    }

    expect refusal("add-host sven") == "there's already a host named sven"
    expect refusal("host-beds Ulla barn") == "there's no host named Ulla"
    expect refusal("batch", "hosts") == "line 1: a batch can only hold edits"
    _ = refusal("host-beds Sven", exit_code: 2)
  })
}

test "a host stays when their bed is removed, but their beds go with them" with scenarios {
  with_camp(two_housed + ["add-host Sven barn attic", "add-host Berit cabin"], () => {
    _ = output("remove-bed cabin")
    expect output("remove-host Sven").lines() == [
      "Bo loses barn, and has no bed.",
      "Ada loses attic, and has no bed.",
      "Ada is waiting, and has no bed to compete for.",
      "Bo is waiting, and has no bed to compete for.",
    ]
    expect output("hosts") == "Berit\t0\tnone\t\t\n" and output("beds") == ""
  })
}

test "a welcome allows a host's beds, even later ones, until it ends" with scenarios {
  with_camp(two_housed + ["add-host Sven cabin", "welcome Sven Bo Ada bo"], () => {
    expect output("hosts") == "Sven\t0\tnone\tcabin\tBo, Ada\n"
    expect output("guests").starts_with("Ada\tplaced\tattic\tattic, barn, cabin\n")

    // Neither repeat brings back the cabin.
    _ = output("batch", "forbid Ada cabin\nwelcome Sven Ada\nadd-bed cot\nhost-beds Sven cabin cot")
    expect output("guests")
      == "Ada\tplaced\tattic\tattic, barn, cot\nBo\tplaced\tbarn\tbarn, cabin, cot\n"

    _ = output(each("unwelcome Sven Bo", "remove-guest Bo"))
    _ = output("batch", "add-bed sofa\nhost-beds Sven sofa")
    expect output("beds").ends_with("cabin\tfree\t\t\ncot\tfree\t\tAda\nsofa\tfree\t\tAda\n")
    expect output("hosts") == "Sven\t0\tnone\tcabin, cot, sofa\tAda\n"
  })
}

test "unwelcome forbids a host's beds, even to a guest who was never welcomed" with scenarios {
  with_camp(two_housed + ["add-host Sven attic"], () => {
    expect output("unwelcome Sven Ada")
      == "Bo moves from barn to cabin.\nAda moves from attic to barn.\nNobody is waiting.\n"
  })
}

test "a limit is none, or a whole number up to a million" with scenarios {
  with_camp(["add-host Sven"], () => {
    for (given, shown) in [("0", "0"), ("1000000", "1000000"), ("007", "7"), ("none", "none")] {
      _ = output("limit Sven {given}")
      expect output("hosts") == "Sven\t0\t{shown}\t\t\n"
    }

    for wrong in [
      "", "''", "-1", "-0", "+1", "1000001", "1.0", "1_0", "' 1'", "None", "1 2",
      "18446744073709551617",
    ] {
      _ = refusal("limit Sven {wrong}", exit_code: 2)
      expect refusal("batch", "add-bed cot\nlimit Sven {wrong}", exit_code: 2).starts_with("line 2")
    }
  })
}

test "a host's limit holds through chains, confirmations and batches" with scenarios {
  with_camp([], () => {
    first = "begin\nadd-bed sofa\nadd-bed attic\nadd-bed barn\nadd-host Sven sofa attic\n"
      + "limit Sven 2\nadd-guest Ada\nadd-guest Bo\nwelcome Sven Ada Bo\nallow Ada barn\n"
      + "forbid Bo sofa\nwelcome Sven Bo\nadd-bed cot\nhost-beds Sven cot\nend\n"
    expect output("batch", first) == "Ada gets sofa.\nBo gets attic.\nNobody is waiting.\n"
    expect output("add-guest Cleo cot")
      == "Ada moves from sofa to barn.\nCleo gets cot.\nNobody is waiting.\n"
    expect output("limit Sven 1").lines() == [
      "Cleo loses cot, and has no bed.",
      "2 guests compete for 1 bed.",
      "  Waiting: Cleo",
      "  Housed: Bo",
      "  Beds: attic",
      "  Full hosts: Sven",
    ]
    expect output("confirm Cleo cot").lines() == [
      "Cleo gets cot.",
      "Bo loses attic, and has no bed.",
      "Bo is waiting, and has no bed to compete for.",
      "  Confirmed for others: cot",
      "  Full hosts: Sven",
    ]
    expect refusal("limit Sven 0")
      == "Sven would have 1 confirmed, and a limit of 0: release someone first"
    expect output("hosts") == "Sven\t1\t1\tsofa, attic, cot\tAda, Bo\n"

    last = "add-host Berit barn\nlimit Sven none\nunwelcome Sven Bo\nremove-host Berit\n"
    expect output("batch", last)
      == "Ada moves from barn to sofa.\nBo is waiting, and has no bed to compete for.\n"
  })
}

test "a guest who comes with a bed counts toward the limit at that line" with scenarios {
  with_camp(two_housed + ["add-host Sven attic"], () => {
    expect output("batch", "limit Sven 1\nhost-beds Sven barn")
      == "Bo moves from barn to cabin.\nNobody is waiting.\n"

    // Bo loses the cabin before the limit is lifted, and then gets his first choice.
    expect output("batch", "host-beds Sven cabin\nlimit Sven none")
      == "Bo moves from cabin to barn.\nNobody is waiting.\n"
  })
}

test "guests lose their beds from the last back, and go to the front in turn" with scenarios {
  with_camp(
    two_housed + ["add-host sven attic barn", "add-host Ulla cabin", "limit Ulla 0"],
    () => {
      expect output("limit Sven 0").lines() == [
        "Bo loses barn, and has no bed.",
        "Ada loses attic, and has no bed.",
        "Ada is waiting, and has no bed to compete for.",
        "  Full hosts: sven",
        "Bo is waiting, and has no bed to compete for.",
        "  Full hosts: sven, Ulla",
      ]
    },
  )
}
