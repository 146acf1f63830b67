// `confirm` and `release`, and what a confirmed placement blocks.
import random
import server/scenarios
import /src/main { chain_for_cleo, output, refusal, two_housed, with_camp }

test "a guest can be confirmed in any acceptable bed, and whoever had it is rehoused"
    with scenarios {
  with_camp(two_housed, () => {
    expect refusal("confirm Ada cabin") == "cabin isn't acceptable for Ada: allow it first"
    expect output("confirm Ada barn")
      == "Bo moves from barn to cabin.\nAda moves from attic to barn.\nNobody is waiting.\n"
  })
}

test "a guest whom a confirmation displaces is first in line for the next bed" with scenarios {
  with_camp(
    ["add-bed attic", "add-guest Cleo", "add-guest Ada attic", "add-guest Bo attic"],
    () => {
      expect output("confirm Bo attic")
        .starts_with("Ada loses attic, and has no bed.\nBo gets attic.\n")
      expect output("add-bed barn Cleo Ada").starts_with("Ada gets barn.\n2 guests")
    },
  )
}

test "no edit ends a confirmed placement" with scenarios {
  with_camp(two_housed + ["confirm Bo barn"], () => {
    for command in [
      "remove-guest Bo", "remove-bed barn", "forbid Bo barn", "confirm Bo cabin",
      "confirm Ada barn",
    ] {
      expect refusal(command) == "Bo is confirmed in barn: release them first"
    }

    expect output("confirm Bo barn") == "Nobody is waiting.\n"
  })
}

test "no host command ends a confirmed placement" with scenarios {
  with_camp(two_housed + ["confirm Bo barn", "add-host Sven attic", "limit Sven 0"], () => {
    expect refusal("host-beds Sven barn").ends_with("release someone first")
    _ = output("batch", "limit Sven 1\nhost-beds Sven barn")
    for command in ["limit Sven 0", "confirm Ada attic"] {
      expect refusal(command).ends_with("release someone first")
    }

    for command in ["remove-host Sven", "unwelcome Sven Ada Bo"] {
      expect refusal(command) == "Bo is confirmed in barn: release them first"
    }
  })
}

test "a group names every confirmed bed that its guests accept, each once" with scenarios {
  with_camp(two_housed + ["confirm Ada attic", "confirm Bo barn"], () => {
    expect output("add-guest Cleo attic barn").lines()
      == ["Cleo is waiting, and has no bed to compete for.", "  Confirmed for others: attic, barn"]

    _ = output("allow Cleo cabin")
    expect output("add-guest Dag barn cabin").lines() == [
      "2 guests compete for 1 bed.",
      "  Waiting: Dag",
      "  Housed: Cleo",
      "  Beds: cabin",
      "  Confirmed for others: barn, attic",
    ]
  })
}

test "a confirmed placement blocks a chain until it's released" with scenarios {
  with_camp(two_housed + ["confirm Bo barn"], () => {
    expect output("add-guest Cleo attic").lines() == [
      "2 guests compete for 1 bed.",
      "  Waiting: Cleo",
      "  Housed: Ada",
      "  Beds: attic",
      "  Confirmed for others: barn",
    ]
    expect output("guests").lines() == [
      "Ada\tplaced\tattic\tattic, barn",
      "Bo\tconfirmed\tbarn\tbarn, cabin",
      "Cleo\twaiting\t\tattic",
    ]
    expect output("release Bo") == "{chain_for_cleo}Nobody is waiting.\n"
  })
}

test "a release frees a bed whose record is past the first page" with scenarios {
  cots = List.filled_by(130, n => "add-bed cot{n + 1}\n").join("")
  batch = "{cots}add-guest Cleo cot129 cot130\nconfirm Cleo cot129\nadd-guest Dag cot129"
  with_camp([], () => {
    expect output("batch", batch).lines() == [
      "Cleo gets cot129.",
      "Dag is waiting, and has no bed to compete for.",
      "  Confirmed for others: cot129",
    ]
    expect output("release Cleo")
      == "Cleo moves from cot129 to cot130.\nDag gets cot129.\nNobody is waiting.\n"
  })
}

test "in a camp of many pages, a release unconfirms its guest and nobody else" (seed: Int)
    with scenarios {
  set_time_limit(120s)
  guests = List.filled_by(80, n => "g{n.zero_pad(2)}")
  batch = guests.map(g => "add-bed {g}-bed\nadd-guest {g} {g}-bed\nconfirm {g} {g}-bed\n").join("")
  with_camp([], () => {
    _ = output("batch", batch)
    var rng = random.new(seed), released = Set<Text>()
    for _ in 0..4 {
      named = guests[rng.below(guests.size)]
      released.add(named)
      _ = if rng.below(2) == 0 {
        output("release {named}")
      } else {
        output("batch", "release {named}")
      }

      rows = guests.map(g => {
        state = if released.has(g) { "placed" } else { "confirmed" }
        "{g}\t{state}\t{g}-bed\t{g}-bed\n"
      })

      expect output("guests") == rows.join("")
    }
  })
}
