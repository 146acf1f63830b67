import ./plan { Holder }
import ./sample_camp { Sample }

// Guest n accepts the beds in `accepts[n]`. Everyone is waiting, and bed 9 is confirmed for
// guest 99.
fn groups_for(accepts: [List<Bed>]) -> List<Group> {
  confirmed = Holder { guest: 99, is_confirmed: true }
  groups(Sample { accepts, holders: Map.of_pairs([(9, confirmed)]) }.plan())
}

test "guests who share no beds are in different groups" {
  expect groups_for([[0], [1], [2], [1], [0], []]) == [
    Group { waiting: [3], housed: [1], beds: [1] },
    Group { waiting: [4], housed: [0], beds: [0] },
    Group { waiting: [5] },
  ]
}

test "a guest who accepts beds of two groups joins them" {
  expect groups_for([[0], [1], [0], [1], [0, 1]])
    == [Group { waiting: [2, 3, 4], housed: [0, 1], beds: [0, 1] }]
}

test "a confirmed bed is named, but doesn't join groups" {
  alone = Group { confirmed_beds: Set.of([Bed(9)]) }
  expect groups_for([[9], [9]])
    == [Group { ..alone, waiting: [0] }, Group { ..alone, waiting: [1] }]
}
