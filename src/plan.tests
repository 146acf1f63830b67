import ./sample_camp { Sample }

fn holder(guest: Guest, is_confirmed: Bool = false) -> Holder { Holder { guest, is_confirmed } }

fn moves(plan: Plan) -> List<(Guest, Bed)> { plan.moved.map(guest => (guest, plan.bed_of[guest])) }

test "a chain starts with the guest who takes the free bed" {
  sample = Sample {
    accepts: [[0, 1], [1, 2], [0]],
    holders: Map.of_pairs([(0, holder(0)), (1, holder(1))]),
  }

  expect moves(sample.plan()) == [(1, 2), (0, 1), (2, 0)]
}

test "the shortest chain is chosen" {
  sample = Sample {
    accepts: [[0, 1], [1, 2], [3, 4], [0, 3]],
    holders: Map.of_pairs([(0, holder(0)), (1, holder(1)), (3, holder(2))]),
  }

  expect moves(sample.plan()) == [(2, 4), (3, 3)]
}

test "a chain doesn't pass through a confirmed placement" {
  sample = Sample { accepts: [[0, 1], [0]], holders: Map.of_pairs([(0, holder(0, true))]) }
  expect moves(sample.plan()) == [] and sample.plan().stuck.keys() == [1]
}

test "the first of two waiting guests gets the only bed" {
  expect moves(Sample { accepts: [[0], [0]] }.plan()) == [(0, 0)]
}

test "a store with a guest in two beds is refused" {
  sample = Sample {
    accepts: [[0, 1], [0, 1]],
    holders: Map.of_pairs([(0, holder(0)), (1, holder(0))]),
  }

  expect sample.plan() fails InTwoPlaces { guest: 0 }
}

// Tries every way to give the guests from `first` on a bed that isn't taken.
fn most_housed(accepts: [List<Bed>], first: Size, taken: [Bed]) -> Int {
  if first == accepts.size { return 0 }
  var most = most_housed(accepts, first + 1, taken)
  for bed in accepts[first] {
    if not taken.has(bed) {
      most = max(most, 1 + most_housed(accepts, first + 1, taken + [bed]))
    }
  }

  most
}

type Start = waits | has_first_bed | is_confirmed_in_first_bed

test "every camp of three guests and three beds houses as many as possible" {
  for pairings in 0..512 {
    for starts in 0..27 {
      var sample = Sample { accepts: [] }, allowed = List<List<Bed>>()
      for guest in 0..3 {
        beds =
          [0, 1, 2].filter(bed => (pairings >> (guest * 3 + bed)) & 1 == 1).map(bed => Bed(bed))
        start = Start.all[starts / 3.pow(guest) % 3]
        if start is not :waits
            and beds.first_where(bed => not sample.holders.has(bed)) is some(bed) {
          sample.holders[bed] = holder(Guest(guest), start is :is_confirmed_in_first_bed)
        }

        sample.accepts.push(beds)
      }

      confirmed = sample.holders.filter((_, held) => held.is_confirmed)
      for guest, beds in sample.accepts {
        is_fixed = confirmed.any((_, held) => held.guest == Guest(guest))
        allowed.push(if is_fixed { [] } else { beds })
      }

      plan = sample.plan()
      housed = sample.holders.size + sample.waiting().count(guest => plan.bed_of.has(guest))
      expect housed == confirmed.size + most_housed(allowed, 0, confirmed.keys())
      expect confirmed.all((_, held) => not plan.moved.has(held.guest))
    }
  }
}
