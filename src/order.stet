// Puts an edit's moves in an order that they can be made in, one at a time.
import unicode
import ./camp { Move }

// Holds each move back while its bed's earlier guest has one still to come, and puts it straight
// after theirs. The moves in a ring, and all the others, keep their order.
pub fn followable(moves: [Move]) -> List<Move> {
  followers = followers_of(moves)
  var is_blocked = blocked_moves(followers), ordered = List<Move>()
  for turn in 0..moves.size {
    if is_blocked[turn] { continue }

    // The move that this one frees a bed for goes next if it's been held back, and else in its
    // turn.
    var at = turn
    loop {
      ordered.push(moves[at])
      next = followers[at] else break
      was_blocked = replace(edit is_blocked[next], false)
      if not was_blocked or next > turn { break }
      at = next
    }
  }

  ordered
}

// For each move, the position of the one that takes the bed which it leaves. This goes by the beds'
// names, as their reader has to.
fn followers_of(moves: [Move]) -> List<Int?> {
  var arrivals = Map<Text, Int>()
  for at, move in moves {
    if move.to is :bed(bed) | :namesake(bed, _, _) { arrivals[unicode.name_key(bed)] = at }
  }

  moves.map(move => arrivals.get(unicode.name_key(try move.from)))
}

// Which moves have to wait for another. Each is reached from a move that follows none, and a ring
// has no such move.
fn blocked_moves(followers: [Int?]) -> List<Bool> {
  following = Set.of(followers.filter_map(next => next))
  var is_blocked = List.filled(followers.size, false)
  for first in 0..followers.size {
    if following.has(first) { continue }
    var at = first
    while followers[at] is some(next) {
      is_blocked[next] = true
      at = next
    }
  }

  is_blocked
}
