import ./plan { Holder, Home }
import ./sample_camp { Sample }

// Guest n accepts the beds in `accepts[n]`. Everyone is waiting, and bed 9 is confirmed for
// guest 99.
fn groups_for(accepts: [List<Bed>], homes: [Home] = []) -> List<Group> {
  confirmed = Holder { guest: 99, is_confirmed: true }
  groups(Sample { accepts, holders: Map.of_pairs([(9, confirmed)]), homes }.plan())
}

test "guests who share no beds are in different groups" {
  expect groups_for([[0], [1], [2], [1], [0], []]) == [
    Group { waiting: [3], housed: [1], beds: [1] },
    Group { waiting: [4], housed: [0], beds: [0] },
    Group { waiting: [5] },
  ]
}

test "a guest who accepts beds of two groups joins them" {
  expect groups_for([[0], [1], [0], [1], [0, 1]])
    == [Group { waiting: [2, 3, 4], housed: [0, 1], beds: [0, 1] }]
}

test "a confirmed bed is named, but doesn't join groups" {
  alone = Group { confirmed_beds: Set.of([Bed(9)]) }
  expect groups_for([[9], [9]])
    == [Group { ..alone, waiting: [0] }, Group { ..alone, waiting: [1] }]
}

test "a free bed at a full host joins all of that host's guests, and a taken one doesn't" {
  homes = [Home { host: 7, limit: 2, beds: [0, 1, 2] }]
  expect groups_for([[0], [1], [0], [1]], homes) == [
    Group { waiting: [2], housed: [0], beds: [0] },
    Group { waiting: [3], housed: [1], beds: [1] },
  ]
  expect groups_for([[0], [1], [0], [2], [2]], homes)
    == [Group { waiting: [2, 3, 4], housed: [0, 1], beds: [0, 1], full_hosts: Set.of([Host(7)]) }]
}

test "a full host with no unconfirmed guests is named, but doesn't join groups" {
  home = each(Home { host: 7, limit: 0, beds: [0] }, Home { host: 7, limit: 1, beds: [0, 9] })
  alone = Group { full_hosts: Set.of([Host(7)]) }
  expect groups_for([[0], [0]], [home])
    == [Group { ..alone, waiting: [0] }, Group { ..alone, waiting: [1] }]
}
