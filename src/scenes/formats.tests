// Files that earlier versions wrote, and the mark that those versions look for.
import server/scenarios { write_file }
import /src/main { output, saved_pages, with_camp }

// The first version wrote this file, which has every kind of record. Don't write it again: a change
// that can't read it needs a new `format_mark`.
pub const first_format: [u8] = embed "../golden/PLC1.pages"

// The first version left this beside that file, from `add-bed loft Eva Dag`.
pub const first_log: [u8] = embed "../golden/PLC1.log"

// The first version with hosts wrote this file. Don't write it again either.
const hosts_format: [u8] = embed "../golden/PLC2.pages"

// An earlier version accepted these names. Don't write this file again.
const pasted_names: [u8] = embed "../golden/pasted-names.pages"

test "a camp that an earlier version saved reads the same" with scenarios {
  with_camp([], () => {
    write_file("camp/pages", first_format)
    _ = output("check")
    expect output("guests").lines() == [
      "Ada\tconfirmed\tattic\tattic, barn, Åke's sofa by the kitchen window",
      "Bo\tplaced\tbarn\tbarn",
      "Cleo\twaiting\t\tattic",
      "Dag\twaiting\t\tbarn, attic",
      "Eva\twaiting\t\tbarn",
    ]
    expect output("beds").contains("barn\tplaced\tBo\tAda, Bo, Dag, Eva\n")
    expect output("add-bed loft Eva Dag").starts_with("Dag gets loft.\n")
  })
}

test "a log that an earlier version left is finished" with scenarios {
  with_camp([], () => {
    write_file("camp/pages", first_format)
    write_file("camp/log", first_log)
    expect output("batch")
      .starts_with("Finished an earlier edit that was interrupted.\nDag gets loft.\n")
    expect output("guests").contains("Dag\tplaced\tloft\t")
  })
}

test "a camp that an earlier version saved with hosts reads the same" with scenarios {
  with_camp([], () => {
    write_file("camp/pages", hosts_format)
    _ = output("check")
    expect output("hosts").lines() == [
      "Berit\t1\tnone\tbarn\tAda",
      "Sven\t2\t2\tsofa, attic, cot\tAda, Bo, Cleo",
      "Ulla\t0\t0\t\tAda",
    ]
  })
}

test "names with hidden characters keep working in a camp that has them" with scenarios {
  (guest, bed, host) = ("Anna\u{a0}Berg", "big  tent", "Sv\u{ad}en")
  with_camp([], () => {
    write_file("camp/pages", pasted_names)
    _ = output("add-guest Bo '{bed}'")
    _ = output("add-bed cot '{guest}'")
    _ = output("batch", "welcome '{host}' '{guest}'\nconfirm '{guest}' cot\nrelease '{guest}'")
    expect output("hosts") == "{host}\t1\tnone\t{bed}\t{guest}\n"
    _ = output("check")
    expect output("remove-guest '{guest}'") == "{guest} leaves cot.\nNobody is waiting.\n"
    expect output("remove-host '{host}'").starts_with("Bo loses {bed}, and has no bed.\n")
  })
}

// The versions before hosts refuse any mark but PLC1.
test "a camp has a new format's mark just while it has hosts" with scenarios {
  with_camp([], () => {
    if each(false, true) { write_file("camp/pages", first_format) }
    for (command, mark) in [
      ("add-bed cot", "PLC1"),
      ("add-host Sven cot", "PLC2"),
      ("add-host Berit", "PLC2"),
      ("remove-host Sven", "PLC2"),
      ("remove-host Berit", "PLC1"),
    ] {
      _ = output(command)
      _ = output("check")
      expect saved_pages()[4..8] == mark.bytes
    }
  })
}
