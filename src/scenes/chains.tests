// Who is housed after an edit, by which chain, and which groups are left short of beds.
import server/scenarios
import /src/main { chain_for_cleo, output, two_housed, with_camp }

test "a new guest is housed by a chain of moves" with scenarios {
  with_camp(two_housed, () => {
    expect output("add-guest Cleo attic") == "{chain_for_cleo}Nobody is waiting.\n"
    expect output("beds")
      == "attic\tplaced\tCleo\tAda, Cleo\nbarn\tplaced\tAda\tAda, Bo\ncabin\tplaced\tBo\tBo\n"
  })
}

test "a new bed or pairing houses the guest who has waited longest" with scenarios {
  with_camp(
    ["add-bed attic", "add-guest Ada attic", "add-guest Bo attic", "add-guest Cleo attic"],
    () => {
      expect output("add-bed barn Cleo Ada").lines() == [
        "Ada moves from attic to barn.",
        "Bo gets attic.",
        "3 guests compete for 2 beds.",
        "  Waiting: Cleo",
        "  Housed: Bo, Ada",
        "  Beds: attic, barn",
      ]
      expect output("add-bed cabin") == output("waiting")
      expect output("allow Bo cabin")
        == "Bo moves from attic to cabin.\nCleo gets attic.\nNobody is waiting.\n"
    },
  )
}

test "a guest who accepts many beds gets the last of them" with scenarios {
  beds = List.filled_by(100, n => "b{n}")
  with_camp([], () => {
    _ = output("batch", beds.map(bed => "add-bed {bed}\nadd-guest in-{bed} {bed}\n").join(""))
    _ = output("add-bed spare")
    expect output("add-guest Cleo {beds.join(" ")} spare")
      == "Cleo gets spare.\nNobody is waiting.\n"
  })
}

test "a guest whose bed or pairing is removed is housed by a chain" with scenarios {
  with_camp(two_housed, () => {
    expect output(each("remove-bed attic", "forbid Ada attic cabin"))
      == "Bo moves from barn to cabin.\nAda moves from attic to barn.\nNobody is waiting.\n"
  })
}

test "a guest who leaves frees a bed for a chain" with scenarios {
  with_camp(two_housed + ["remove-bed cabin", "add-guest Cleo attic"], () => {
    expect output("remove-guest Bo")
      == "Bo leaves barn.\nAda moves from attic to barn.\nCleo gets attic.\nNobody is waiting.\n"
  })
}

test "a guest who loses a bed is first in line for the next" with scenarios {
  with_camp(["add-bed attic", "add-guest Cleo", "add-guest Ada attic"], () => {
    expect output("remove-bed attic").starts_with("Ada loses attic, and has no bed.\n")
    expect output("add-bed barn Cleo Ada").starts_with("Ada gets barn.\n2 guests")
  })
}

test "with no chain, each group that has too few beds is printed" with scenarios {
  with_camp(
    ["add-bed attic", "add-bed barn", "add-guest Ada attic", "add-guest Bo barn", "add-guest Cleo"],
    () => {
      expect output("add-guest Dag attic").lines() == [
        "Cleo is waiting, and has no bed to compete for.",
        "2 guests compete for 1 bed.",
        "  Waiting: Dag",
        "  Housed: Ada",
        "  Beds: attic",
      ]
    },
  )
}
