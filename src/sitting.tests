// The last families use every column, so any place is allowed.
fn large_sitting() -> Sitting { Sitting.new(puzzle.generate(1, 6)) }

test "moving each person to their place in the solution is perfect" {
  var sitting = Sitting.new(puzzle.generate(each(0..4), each(1, 2, 3, 4, 5, 6)))
  expect not sitting.is_perfect()
  for who, sitter in copy sitting.puzzle.answer().sitters {
    sitting.swap(sitting.group.sitters[who].place, sitter.place)
  }

  expect sitting.is_perfect()
}

test "undoing every move brings back the way they arrived" (moves: List<Move>) {
  var sitting = large_sitting()
  for move in moves { sitting.swap(move.from, move.to) }

  while sitting.undo() is not none {}
  expect sitting.group == sitting.puzzle.arrival
}

test "starting over brings back the way they arrived, and leaves nothing to undo" (
  moves: List<Move>,
) {
  var sitting = large_sitting()
  for move in moves { sitting.swap(move.from, move.to) }

  sitting.start_over()
  expect sitting == Sitting { ..large_sitting(), changes: sitting.changes }
    and sitting.undo() is none
}

test "each undo takes back one move, latest first" (moves: List<Move>) {
  var sitting = large_sitting(), history = List<(Arrangement, Place)>()
  for Move { from, to } in moves {
    // Putting someone back where they were isn't a move.
    if from != to { history.push((sitting.group, from)) }
    sitting.swap(from, to)
  }

  for _, (before, from) in reverse history {
    expect sitting.undo() == from and sitting.group == before
  }

  expect sitting.undo() is none
}

test "nothing moves after the shot" {
  var sitting = large_sitting()
  (a, b) = (sitting.group.sitters[0].place, sitting.group.sitters[1].place)
  sitting.swap(a, b)
  sitting.shoot()
  sitting.swap(a, b)
  sitting.start_over()
  expect sitting.undo() is none
  expect sitting.group.who_is_at(b) == 0 and sitting.group.who_is_at(a) == 1
}
