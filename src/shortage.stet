// Explains why guests are still waiting, by splitting the stuck ones into groups that share beds.
import graph
import ./plan { Bed, Guest, Host, Plan }

// Guests who compete for too few beds. The housed ones fill `beds`, and the only other beds that
// anyone here accepts are `confirmed_beds`, which are confirmed for guests outside the group, and
// the free beds of `full_hosts`.
pub data Group {
  waiting: List<Guest> = [],
  housed: List<Guest> = [],
  beds: List<Bed> = [],
  confirmed_beds: Set<Bed> = Set(),
  full_hosts: Set<Host> = Set(),
}

// The groups, and the waiting guests in each, are in the order of the waiting list.
pub fn groups(chains: Plan) -> List<Group> {
  var rivals = find_rivals(chains)
  var found = Map<Size, Group>()
  for guest in chains.stuck {
    edit group = found.get_or_insert(rivals.find(position_of(chains, guest)), Group {})
    if chains.bed_of.get(guest) is some(bed) {
      group.housed.push(guest)
      group.beds.push(bed)
    } else {
      group.waiting.push(guest)
    }

    for bed in chains.acceptable[guest] {
      match chains.guest_in.get(bed) {
        some(holder) => if chains.confirmed.has(holder) { group.confirmed_beds.add(bed) }
        none => group.full_hosts.add(chains.host_of[bed])
      }
    }
  }

  found.values()
}

// Joins the stuck guests who compete with each other, by their positions.
fn find_rivals(chains: Plan) -> graph.UnionFind {
  // A full host's unconfirmed guests are joined first, so that one can stand for them all.
  var rivals = graph.UnionFind.new(), first_at = Map<Host, Size>()
  for host in chains.stuck_hosts {
    for bed in chains.homes[host].beds {
      if chains.guest_in.get(bed) is some(holder) and chains.stuck.position(holder) is some(rival) {
        _ = rivals.union(first_at.get_or_insert(host, rival), rival)
      }
    }
  }

  for guest in chains.stuck {
    for bed in chains.acceptable[guest] {
      in_the_way = match chains.guest_in.get(bed) {
        some(holder) => chains.stuck.position(holder)
        none => first_at.get(chains.host_of[bed])
      }

      if in_the_way is some(rival) { _ = rivals.union(position_of(chains, guest), rival) }
    }
  }

  rivals
}

fn position_of(chains: Plan, guest: Guest) -> Size {
  chains.stuck.position(guest) else panic("only stuck guests are grouped")
}
