// Explains why guests are still waiting, by splitting the stuck ones into groups that share beds.
import graph
import ./plan { Bed, Guest, Plan }

// Guests who compete for too few beds. The housed ones fill `beds`, and the only other beds that
// anyone here accepts are `confirmed_beds`, which are confirmed for guests outside the group.
pub data Group {
  waiting: List<Guest> = [],
  housed: List<Guest> = [],
  beds: List<Bed> = [],
  confirmed_beds: Set<Bed> = Set(),
}

// The groups, and the waiting guests in each, are in the order of the waiting list.
pub fn groups(chains: Plan) -> List<Group> {
  var rivals = graph.UnionFind.new()
  for guest in chains.stuck {
    for bed in chains.acceptable[guest] {
      if chains.stuck.position(chains.guest_in[bed]) is some(holder) {
        _ = rivals.union(position_of(chains, guest), holder)
      }
    }
  }

  var found = Map<Size, Group>()
  for guest in chains.stuck {
    edit group = found.get_or_insert(rivals.find(position_of(chains, guest)), Group {})
    if chains.bed_of.get(guest) is some(bed) {
      group.housed.push(guest)
      group.beds.push(bed)
    } else {
      group.waiting.push(guest)
    }

    for bed in chains.acceptable[guest] {
      if chains.confirmed.has(chains.guest_in[bed]) { group.confirmed_beds.add(bed) }
    }
  }

  found.values()
}

fn position_of(chains: Plan, guest: Guest) -> Size {
  chains.stuck.position(guest) else panic("only stuck guests are grouped")
}
