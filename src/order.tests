import random

fn moving(guest: Str, from: Str, to: Str) -> Move { Move { guest, from, to: :bed(to) } }

fn guests_in_order(moves: [Move]) -> Text {
  followable(moves).map(move => move.guest[..]).join(" ")
}

test "a ring keeps its place among the other moves, however long it is" {
  moves = [
    moving("A", "a", "b"),
    moving("X", "x", "y"),
    moving("B", "b", "c"),
    moving("Y", "y", "z"),
    moving("C", "c", "a"),
  ]
  expect guests_in_order(moves) == "A B Y X C"
}

test "a move that wasn't held back isn't brought forward" {
  expect guests_in_order([moving("A", "a", "b"), moving("X", "x", "y"), moving("C", "c", "a")])
    == "A X C"
}

test "a new bed waits for the guest of an old one with its name, case aside" {
  expect guests_in_order([moving("B", "b", "SOFA"), moving("A", "sofa", "a")]) == "A B"
}

test "a row of moves comes out from its free bed back, whatever order it's given in" (seed: Int) {
  var rng = random.new(seed)
  row = List.filled_by(rng.below(12), n => moving("g{n}", "b{n + 1}", "b{n}"))
  var shuffled = copy row
  rng.shuffle(edit shuffled)
  expect followable(shuffled) == row
}
