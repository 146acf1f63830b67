// Which names can be added, and how they are matched, listed and removed.
import server/scenarios
import /src/main { output, refusal, saved_pages, two_housed, with_camp }
import /src/pages

test "guests, beds and pairings are listed by name" with scenarios {
  with_camp(["add-bed barn", "add-guest bo barn barn", "add-guest Ada"], () => {
    _ = output("add-bed 'Storgatan 4, attic' ada Bo ADA")
    _ = output("allow Ada barn 'storgatan 4, attic'")
    expect output("guests").lines() == [
      "Ada\tplaced\tStorgatan 4, attic\t'Storgatan 4, attic', barn",
      "bo\tplaced\tbarn\tbarn, 'Storgatan 4, attic'",
    ]
    expect output("beds").lines()
      == ["barn\tplaced\tbo\tbo, Ada", "Storgatan 4, attic\tplaced\tAda\tAda, bo"]
  })
}

test "a name that has a comma is quoted in each list, and not in a column of its own"
    with scenarios {
  with_camp([], () => {
    batch = """
      add-bed attic
      add-bed barn
      add-bed cot
      add-bed 'Storgatan 4, loft'
      add-bed tent
      add-guest Ada attic barn
      add-guest bo barn attic
      add-guest Cleo cot tent
      add-guest Dag 'Storgatan 4, loft'
      confirm dag 'storgatan 4, loft'
      add-guest Eva attic 'Storgatan 4, loft'
      """
    group = """
      3 guests compete for 2 beds.
        Waiting: Eva
        Housed: Ada, bo
        Beds: attic, barn
        Confirmed for others: 'Storgatan 4, loft'

      """
    expect output("batch", batch)
      == "Dag gets Storgatan 4, loft.\nAda gets attic.\nbo gets barn.\nCleo gets cot.\n{group}"
    expect output("guests").lines() == [
      "Ada\tplaced\tattic\tattic, barn",
      "bo\tplaced\tbarn\tbarn, attic",
      "Cleo\tplaced\tcot\tcot, tent",
      "Dag\tconfirmed\tStorgatan 4, loft\t'Storgatan 4, loft'",
      "Eva\twaiting\t\tattic, 'Storgatan 4, loft'",
    ]
    expect output("beds").lines() == [
      "attic\tplaced\tAda\tAda, bo, Eva",
      "barn\tplaced\tbo\tAda, bo",
      "cot\tplaced\tCleo\tCleo",
      "Storgatan 4, loft\tconfirmed\tDag\tDag, Eva",
      "tent\tfree\t\tCleo",
    ]
    expect output("waiting") == group

    later = "move Cleo tent\nmove Bo attic\nremove-guest Cleo\nallow Eva cot\n"
    expect output("batch", later).lines() == [
      "Cleo leaves cot.",
      "bo moves from barn to attic.",
      "Ada moves from attic to barn.",
      "Eva gets cot.",
      "Nobody is waiting.",
    ]
    expect output("check").lines() == [
      "The camp is sound.",
      "  Guests: 4, with 4 housed and 1 confirmed",
      "  Beds: 5",
      "  Pairings: 8",
    ]
  })
}

test "an edit with an unknown or a taken name is refused whole" with scenarios {
  with_camp(["add-bed attic", "add-guest Åsa"], () => {
    expect refusal("add-guest Bo attic barn") == "there's no bed named barn"
    expect refusal("add-bed barn Åsa Bo") == "there's no guest named Bo"
    expect refusal("add-guest åsa attic") == "there's already a guest named åsa"
    expect refusal("add-bed attic") == "there's already a bed named attic"
    expect refusal("init") == "camp already has a camp"
  })
}

test "one person can't be added again with a no-break space" with scenarios {
  with_camp(["add-bed tent", "add-guest 'Anna Berg'"], () => {
    expect refusal("add-guest 'Anna\u{a0}Berg' tent").contains("retype")
    expect refusal("batch", "allow 'Anna Berg' tent\nadd-bed \"big  tent\"\n").contains("retype")
  })
}

test "no name is added with a character that can't be seen, however it's given" with scenarios {
  unseen = each("\u{a0}", "\u{202f}", "\u{ad}", "\u{200b}", "  ", "   ")
  with_camp([], () => {
    for command in ["add-guest", "add-bed", "add-host"] {
      for name in ["A{unseen}B", "Åsa von{unseen}Berg"] {
        expect refusal("{command} '{name}'").contains("retype")
        reason = refusal("batch", "add-bed cot\n{command} '{name}'")
        expect reason.starts_with("line 2: ") and reason.contains("retype")
      }

      // Other look-alikes are two names.
      for name in ["A B C", "A-B", "O'Neil", "O’Neil"] { _ = output("{command} \"{name}\"") }
    }
  })
}

test "a no-break space at either end of a name exits with 2" with scenarios {
  with_camp(["add-bed tent"], () => {
    for name in ["Anna\u{a0}", "\u{a0}Anna"] {
      expect refusal("add-guest '{name}' tent", exit_code: 2).contains("either end")
    }
  })
}

test "a removed guest's name is wiped, and their records are used again" with scenarios {
  with_camp(two_housed, () => {
    long_name = "Cleo".repeat(600)
    for _ in 0..3 {
      _ = output("add-guest {long_name} attic barn cabin")
      _ = output("remove-guest {long_name}")
    }

    file = saved_pages()
    expect file.size == pages.page_size and not file.contains("Cleo")
  })
}
