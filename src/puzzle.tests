type EarlyNumber = Int where 1 <= it <= 7

fn expect_sound(puzzle: Puzzle, level: Difficulty) {
  expect wishes.count_granted(puzzle.wishes, puzzle.solution) == puzzle.wishes.size
  expect wishes.hidden_faces(puzzle.solution).is_empty()
  expect puzzle.wishes.count(wish => wish is :print(_)) == level.prints
  expect puzzle.wishes.size == 3 + level.prints + level.requests

  // The solution is for the people who arrive, in the places that the player can reach.
  expect puzzle.arrival.sitters.size == level.size
  expect puzzle.arrival.sitters.map(it => it.person) == puzzle.solution.sitters.map(it => it.person)
  expect (puzzle.arrival.sitters + puzzle.solution.sitters).all(
    it => it.place.column < puzzle.width
  )
}

test "every family can be given all that it wishes for" (seed: Int, number: EarlyNumber) {
  set_time_limit(120s)
  expect_sound(generate(seed, number), difficulty(number))
}

test "the extremes of the seed and the number make puzzles" {
  seed = each(Int.min_value(), 0, Int.max_value())
  expect_sound(generate(seed, Int.max_value()), difficulty(6))
}

test "a seed always gives the same family, and the next in line is another" {
  expect generate(1960, 6) == generate(1960, 6)
  expect generate(1960, 6) != generate(1960, 7) and generate(1960, 6) != generate(1961, 6)
}

test "a family arrives with most of its wishes still to grant" {
  puzzle = generate(each(0..5), each(1, 3, 6))
  expect 3 * wishes.count_granted(puzzle.wishes, puzzle.arrival) <= puzzle.wishes.size
}
