import random
import ./sample_camp { Sample }

fn holder(guest: Guest, is_confirmed: Bool = false) -> Holder { Holder { guest, is_confirmed } }

fn moves(plan: Plan) -> List<(Guest, Bed)> { plan.moved.map(guest => (guest, plan.bed_of[guest])) }

test "a chain starts with the guest who takes the free bed" {
  sample = Sample {
    accepts: [[0, 1], [1, 2], [0]],
    holders: Map.of_pairs([(0, holder(0)), (1, holder(1))]),
  }

  expect moves(sample.plan()) == [(1, 2), (0, 1), (2, 0)]
}

test "the shortest chain is chosen" {
  sample = Sample {
    accepts: [[0, 1], [1, 2], [3, 4], [0, 3]],
    holders: Map.of_pairs([(0, holder(0)), (1, holder(1)), (3, holder(2))]),
  }

  expect moves(sample.plan()) == [(2, 4), (3, 3)]
}

test "a chain doesn't pass through a confirmed placement" {
  sample = Sample { accepts: [[0, 1], [0]], holders: Map.of_pairs([(0, holder(0, true))]) }
  expect moves(sample.plan()) == [] and sample.plan().stuck.keys() == [1]
}

test "the first of two waiting guests gets the only bed" {
  expect moves(Sample { accepts: [[0], [0]] }.plan()) == [(0, 0)]
}

test "a store with a guest in two beds is refused" {
  sample = Sample {
    accepts: [[0, 1], [0, 1]],
    holders: Map.of_pairs([(0, holder(0)), (1, holder(0))]),
  }

  expect sample.plan() fails Unsound.in_two_places(0)
}

// Guests 0 and 1 are in beds 0 and 1, at a host who also has bed 2 and takes two guests.
fn with_full_host(accepts: List<List<Bed>>) -> Sample {
  Sample {
    accepts,
    holders: Map.of_pairs([(0, holder(0)), (1, holder(1))]),
    homes: [Home { host: 0, limit: 2, beds: [0, 1, 2] }],
  }
}

test "a free bed at a full host is taken once the guest in the later bed has left" {
  expect moves(with_full_host([[3, 0], [1, 4], [2]]).plan()) == [(1, 4), (2, 2)]
  expect moves(with_full_host([[3, 0], [1], [2]]).plan()) == [(0, 3), (2, 2)]
}

test "fewer moves and earlier pairings both count for more than a later bed" {
  var sample = with_full_host([[0, 3], [1, 4], [2], [4, 5]])
  sample.holders[4] = holder(3)
  expect moves(sample.plan()) == [(0, 3), (2, 2)]
  expect moves(with_full_host([[0, 3], [1, 4], [0, 2]]).plan()) == [(0, 3), (2, 0)]
  expect moves(with_full_host([[0, 3], [1], [2, 0]]).plan()) == [(0, 3), (2, 2)]
}

test "neither a move within a full host nor a confirmed guest makes room there" {
  var sample = with_full_host([[0, 2], [1, 3], [each(Bed(0), Bed(2))]])
  sample.holders[1] = holder(1, true)
  expect moves(sample.plan()) == [] and sample.plan().stuck.keys() == [2, 0]
}

test "a store with a host over their limit is refused" {
  var sample = with_full_host([[0], [1], [2]])
  sample.homes[0].limit = 1
  expect sample.plan() fails Unsound.over_limit(0)
}

// Tries every way to give the guests from `first` on a bed that isn't taken, within the limits.
fn most_housed(accepts: [List<Bed>], first: Size, taken: [Bed], homes: [Home] = []) -> Int {
  if first == accepts.size { return 0 }
  var most = most_housed(accepts, first + 1, taken, homes)
  for bed in accepts[first] {
    if not taken.has(bed) and keeps_limits(homes, taken + [bed]) {
      most = max(most, 1 + most_housed(accepts, first + 1, taken + [bed], homes))
    }
  }

  most
}

fn keeps_limits(homes: [Home], taken: [Bed]) -> Bool {
  homes.all(home => taken.count(bed => home.beds.has(bed)) <= home.limit)
}

type Start = waits | has_first_bed | is_confirmed_in_first_bed

test "every camp of three guests and three beds houses as many as possible" {
  for pairings in 0..512 {
    for starts in 0..27 {
      var sample = Sample { accepts: [] }, allowed = List<List<Bed>>()
      for guest in 0..3 {
        beds =
          [0, 1, 2].filter(bed => (pairings >> (guest * 3 + bed)) & 1 == 1).map(bed => Bed(bed))
        start = Start.all[starts / 3.pow(guest) % 3]
        if start is not :waits
            and beds.first_where(bed => not sample.holders.has(bed)) is some(bed) {
          sample.holders[bed] = holder(Guest(guest), start is :is_confirmed_in_first_bed)
        }

        sample.accepts.push(beds)
      }

      confirmed = sample.holders.filter((_, held) => held.is_confirmed)
      for guest, beds in sample.accepts {
        is_fixed = confirmed.any((_, held) => held.guest == Guest(guest))
        allowed.push(if is_fixed { [] } else { beds })
      }

      plan = sample.plan()
      housed = sample.holders.size + sample.waiting().count(guest => plan.bed_of.has(guest))
      expect housed == confirmed.size + most_housed(allowed, 0, confirmed.keys())
      expect confirmed.all((_, held) => not plan.moved.has(held.guest))
    }
  }
}

test "random camps house as many as their hosts' limits allow" (seed: Int) {
  var rng = random.new(seed)
  beds = List.filled_by(9, bed => Bed(bed))
  for _ in 0..20 {
    sample = Sample {
      accepts: List.filled_by(
        7,
        _ => Set.of(List.filled_by(rng.below(4), _ => beds[rng.below(9)])).keys(),
      ),
      homes: List.filled_by(3, n => Home {
        host: Host(n),
        limit: rng.below(3),
        beds: beds[3 * n..].first_items(2 + rng.below(2)),
      }),
    }

    taken = sample.plan().bed_of.values()
    expect keeps_limits(sample.homes, taken)
    expect taken.size == most_housed(sample.accepts, 0, [], sample.homes)
  }
}
