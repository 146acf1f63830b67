// Which moves an edit reports, and in what order.
import server/scenarios
import /src/main { output, three_housed, with_camp }

// Runs a batch where A to E are in a to e, and each accepts those beds and the free v to z. Expects
// its lines to be about these guests, in this order.
fn expect_order(batch: Str, guests: Str) {
  beds = "a b c d e v w x y z"
  setup = beds.words().map(bed => "add-bed {bed}")
    + "A B C D E".words().map(guest => "add-guest {guest} {beds}")
  with_camp([], () => {
    _ = output("batch", setup.join("\n"))
    moves = output("batch", batch).trim_suffix("Nobody is waiting.\n")
    expect moves.lines().map(line => line.cut(' ').0).join(" ") == guests
  })
}

test "a guest isn't sent to a bed until its earlier guest has been sent out of it" with scenarios {
  with_camp([], () => {
    beds = ["a", "b", "c", "d", "p", "q", "r", "s", "tent"].map(bed => "add-bed {bed}\n").join("")
    guests = ["Ada a b c", "Bo c d", "Pia p tent", "Quinn q p", "Rut r q", "Sam s r"]
    _ = output("batch", beds + guests.map(guest => "add-guest {guest}\n").join(""))
    expect output("batch", "add-guest X a\nadd-guest Y b\n")
      == "Bo moves from c to d.\nAda moves from a to c.\nX gets a.\nY gets b.\nNobody is waiting.\n"

    batch = "move Pia tent\nmove Quinn p\nmove Rut q\nmove Sam r\nremove-guest Pia\n"
    expect output("batch", batch).lines() == [
      "Pia leaves p.",
      "Quinn moves from q to p.",
      "Rut moves from r to q.",
      "Sam moves from s to r.",
      "Nobody is waiting.",
    ]
    expect output("confirm Ada a").lines() == [
      "X loses a, and has no bed.",
      "Ada moves from c to a.",
      "X is waiting, and has no bed to compete for.",
      "  Confirmed for others: a",
    ]
  })
}

test "a batch prints a trade's named guest first, even if an earlier mover leaves" with scenarios {
  with_camp(three_housed + ["allow Cleo cot"], () => {
    expect output("batch", "move Cleo cot\nmove Bo attic\nremove-guest Cleo").lines() == [
      "Cleo leaves tent.",
      "Bo moves from barn to attic.",
      "Ada moves from attic to barn.",
      "Nobody is waiting.",
    ]
  })
}

test "when a batch removes a guest who had moved, the latest mover takes their turn"
    with scenarios {
  expect_order("move A v\nmove B w\nmove C x\nmove D y\nremove-guest A\nmove E z", "A D B C E")
}

// F is given the record that A had. No rule asks for this order, but it's the one that's printed.
test "a guest who's added in place of a removed trader is ordered as that trader was"
    with scenarios {
  batch = "move A b\nmove C v\nmove D w\nremove-guest A\nadd-guest F x\n"
  (last_line, guests) = each(("confirm F x", "A D F C B"), ("# A chain houses F.", "A D B C F"))
  expect_order(batch + last_line, guests)
}

test "a guest who ends in another host's bed of the same name is reported" with scenarios {
  with_camp(["add-bed cot", "add-guest Dag cot", "add-bed sofa", "add-guest Cleo"], () => {
    _ = output("batch", "add-host Sven sofa\nadd-host Karin\nwelcome Sven Cleo\nwelcome Karin Cleo")
    batch = "remove-host Sven\nadd-bed sofa\nhost-beds Karin sofa\nremove-bed cot\nadd-bed COT Dag"
    expect output("batch", batch)
      == "Cleo moves from sofa (Sven) to sofa (Karin).\nNobody is waiting.\n"
  })
}

test "a bed that's replaced is reported just if the hosts' names differ, case aside"
    with scenarios {
  (old_host, new_host) = (each("", "Sven"), each("", "Sven", "SVEN", "Karin"))
  new_bed = each("sofa", "SOFA")
  with_camp(["add-bed sofa", "add-bed cot", "add-guest Cleo sofa cot"], () => {
    // The host may come in this very batch, even after Cleo has been away and come back.
    var batch = each("", "move Cleo cot\nmove Cleo sofa\n") + "remove-bed cot\n"
    batch.add(
      if old_host == "" { "remove-bed sofa\n" } else { "add-host Sven sofa\nremove-host Sven\n" }
    )
    batch.add("add-bed {new_bed} Cleo\n")
    if new_host != "" { batch.add("add-host {new_host} {new_bed}\n") }
    batch.add(each("", "confirm Cleo sofa"))

    from = if old_host == "" { "no host" } else { old_host }
    to = if new_host == "" { "no host" } else { new_host }
    line = "Cleo moves from sofa ({from}) to {new_bed} ({to}).\n"
    expect output("batch", batch)
      == "{if from.lower_ascii() == to.lower_ascii() { "" } else { line }}Nobody is waiting.\n"
  })
}

test "a guest who comes back to the same bed isn't reported, though it has gained a host"
    with scenarios {
  with_camp(three_housed, () => {
    expect output("batch", "move Ada cot\nadd-host Sven attic\nmove Ada attic")
      == "Nobody is waiting.\n"
  })
}

test "the old host is the one that the bed had when the guest left it" with scenarios {
  with_camp(three_housed, () => {
    batch = "move Ada cot\nadd-host Sven attic\nremove-bed attic\nadd-bed attic Ada\n"
      + "host-beds Sven attic\nmove Ada attic"
    expect output("batch", batch)
      == "Ada moves from attic (no host) to attic (Sven).\nNobody is waiting.\n"
  })
}
