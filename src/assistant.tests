import ./fixtures { EarlyNumber, after_moves, as_planned, fewest_up_to_two, is_perfect, muddled }

// Asks afresh after each move, as a player does.
fn expect_hints_lead_there(family: Puzzle, take group: Arrangement, take advice: Advice) {
  promised = copy advice.portrait()
  expect advice.moves_left() == route.distance(group, promised)
  for left in reverse 1..=advice.moves_left() {
    hint = advice.hint() else panic("the hints ran out")
    expect hint.moves_left == left and left <= route.distance(group, family.answer())
    expect fewest_up_to_two(family, group) == if left <= 2 { left } else { none }
    expect group.who_is_at(hint.move.from) is not none and hint.move.to.column < family.width
    group.swap(hint.move.from, hint.move.to)
    advice = advise(family, group, advice)
  }

  expect advice.hint() is none and group == promised and is_perfect(family, group)
}

test "from anywhere, the hints count down to the portrait that was promised" (
  seed: u8,
  number: EarlyNumber,
  moves: u8,
) {
  set_time_limit(120s)
  family = puzzle.generate(seed, number)
  start = muddled(family, family.answer(), moves, seed)
  expect_hints_lead_there(family, start, advise(family, start, none))
}

test "a way that passes near another perfect portrait has a shortcut" {
  family = puzzle.generate(1960, 6)
  near = as_planned(family.arrival, fixtures.nearly_perfect)
  direct = approve(family, near, family.answer()) else panic("the answer is perfect")
  end = direct.shortcut(family) else panic("it has none")
  expect is_perfect(family, end) and route.distance(near, end) <= 3
}

test "after a move of the player's own, the way starts there, and is one longer at most" (
  seed: u8,
) {
  set_time_limit(120s)
  family = puzzle.generate(seed, 3)
  first = advise(family, family.arrival, none)
  group = muddled(family, family.arrival, 1, seed)
  second = advise(family, group, first)
  expect second.moves_left() <= first.moves_left() + 1
  expect_hints_lead_there(family, group, second)
}

test "a portrait isn't approved if it's flawed, out of reach or of other people" {
  family = puzzle.generate(9, 1)
  expect approve(family, family.arrival, family.answer()) is not none
  expect approve(family, family.arrival, family.arrival) is none
  expect approve(family, puzzle.generate(10, 1).arrival, family.answer()) is none

  shift = family.answer().sitters.map(it => {
    Move { from: it.place, to: Place { ..it.place, column: it.place.column + 3 } }
  })

  shifted = after_moves(family.answer(), shift)
  expect is_perfect(family, shifted) and approve(family, family.arrival, shifted) is none
}

// The search alone misses such a shortcut for a few large families in a hundred.
test "the advice takes a shortcut that it would pass on the way" {
  set_time_limit(120s)
  (seed, number) = each((22, 4), (7, 5), (132, 6))
  family = puzzle.generate(seed, number)
  advice = advise(family, family.arrival, none)
  searched = nearby.nearest(family, family.arrival, family.answer())
  expect advice.moves_left() < route.distance(family.arrival, searched)
  expect_hints_lead_there(family, family.arrival, advice)
}
