// What `check` and the other commands make of pages that are sound, damaged or out of date.
import random
import server/scenarios { CommandResult, run_command, write_file }
import /src/main {
  full_host, output, random_row_edit, saved_pages, two_housed, with_camp, with_long_row,
}
import /src/pages

// Puts one page back as it was in an earlier file, as if a write to it had been lost.
fn revert_page(number: Int, earlier: [u8]) {
  var file = saved_pages()
  (start, end) = (number * pages.page_size, (number + 1) * pages.page_size)
  file[start..end].copy_from(earlier[start..end])
  write_file("camp/pages", file)
}

fn random_host_edit(edit rng: random.Rng) -> Text {
  n = rng.below(24)
  match rng.below(8) {
    0 => "host-beds Sven b{n}"
    1 => "welcome Sven g{n}"
    2 => "unwelcome Sven g{n} g20"
    3 => "limit Sven {rng.below(3)}"
    4 => "remove-host Sven"
    5 => "add-guest new{n} cot"
    else => random_row_edit(edit rng)
  }
}

test "check counts what a sound camp holds" with scenarios {
  with_camp(two_housed + ["confirm Ada attic", "add-guest Cleo"], () => {
    expect output("check").lines() == [
      "The camp is sound.",
      "  Guests: 3, with 2 housed and 1 confirmed",
      "  Beds: 3",
      "  Pairings: 4",
    ]
  })
}

test "a damaged page exits with 4" with scenarios {
  with_camp(["add-guest Ada"], () => {
    var file = saved_pages()
    file[100] ^= 1
    write_file("camp/pages", file)
    expect run_command(each("camp guests", "camp check", "camp add-bed attic")) == CommandResult {
      exit_code: 4,
      stderr: "placements: camp is damaged: page 0 has the wrong checksum\n",
    }
  })
}

// This is what a kill leaves if its log is then lost, or a copy that was made while an edit ran.
test "half of a chain is reported as damage, though each page has its checksum" with scenarios {
  with_long_row(() => {
    before = saved_pages()
    _ = output("add-guest Cleo b0")
    revert_page(1, before)
    command = each("guests", "beds", "confirm g16 b17")
    expect run_command("camp {command}").exit_code == 4
  })
}

// The last leaf below g4's name takes its place in the index, and then it's in both.
test "half of a change to the index doesn't list a guest twice" with scenarios {
  with_long_row(() => {
    before = saved_pages()
    _ = output("remove-guest g4")
    revert_page(0, before)
    expect run_command("camp guests").exit_code == 4
  })
}

test "a first page that's out of date doesn't let an edit write over newer records" with scenarios {
  with_long_row(() => {
    before = saved_pages()
    _ = output("add-bed sofa")
    revert_page(0, before)
    expect run_command("camp add-guest Dag").exit_code == 4
  })
}

test "whichever write is lost, nothing panics, and no bed or guest is placed twice" (seed: Int)
    with scenarios {
  set_time_limit(120s)
  with_long_row(() => {
    var rng = random.new(seed)
    before = saved_pages()
    _ = output(random_row_edit(edit rng))
    revert_page(rng.below(3), before)
    for _ in 0..4 {
      for table_name in ["guests", "beds"] {
        listing = run_command("camp {table_name}")
        partners = listing.stdout.lines().filter_map(line => line.split('\t').get(2))
        taken = partners.filter(partner => not partner.is_empty())
        expect listing.exit_code is 0 | 4 and Set.of(taken).size == taken.size
      }

      expect run_command("camp {random_row_edit(edit rng)}").exit_code is 0 | 1 | 4
    }
  })
}

test "whichever write is lost, no host command panics, and check passes no overfull host" (
  seed: Int,
) with scenarios {
  set_time_limit(120s)
  with_long_row(() => {
    var rng = random.new(seed)
    _ = output("batch", "{full_host}\nwelcome Sven g20")
    before = saved_pages()
    _ = output(random_host_edit(edit rng))
    revert_page(rng.below(3), before)
    for _ in 0..4 {
      verdict = run_command("camp check").exit_code
      expect verdict is 0 | 4
      if verdict == 0 and output("hosts").split('\t').list() is [_, housed, limit, ..] {
        expect housed.to_int() is some(guests) and limit.to_int() is some(most) and guests <= most
      }

      expect run_command("camp {random_host_edit(edit rng)}").exit_code is 0 | 1 | 4
    }
  })
}
