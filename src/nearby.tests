import ./fixtures { EarlyNumber, as_planned, fewest_up_to_two, is_perfect, muddled }

type FewMoves = Int where 0 <= it <= 4

fn expect_none_missed(family: Puzzle, start: Arrangement) {
  found = within(family, start, 2)
  expect found.map(portrait => route.distance(start, portrait)) == fewest_up_to_two(family, start)
  if found is some(portrait) { expect is_perfect(family, portrait) }
}

test "one move or two are found whenever trying them all finds some" (
  seed: u8,
  number: EarlyNumber,
  moves: FewMoves,
) {
  set_time_limit(120s)
  family = puzzle.generate(seed, number)
  expect_none_missed(family, muddled(family, family.answer(), moves, seed))
}

test "one move or two are never missed in many muddles of small families" {
  set_time_limit(120s)
  family = puzzle.generate(each(0..10), each(1, 2))
  for seed in 0..20 {
    expect_none_missed(family, muddled(family, family.answer(), 3, seed))
  }
}

test "the only perfect portrait two moves away is found, though the answer is six away" {
  family = puzzle.generate(9, 1)
  expect within(family, family.arrival, 1) is none
  expect within(family, family.arrival, 2) == as_planned(family.arrival, fixtures.two_moves_on)
}

test "the cost is 0 exactly for a perfect portrait" (seed: u8, number: EarlyNumber) {
  set_time_limit(120s)
  family = puzzle.generate(seed, number)
  for muddle in 0..200 {
    group = muddled(family, family.answer(), muddle % 4, muddle)
    expect (cost_up_to(group, family.wishes, 0) == 0) == is_perfect(family, group)
  }
}

test "the nearest portrait is usually several moves nearer than the family's own" {
  set_time_limit(120s)
  number = each(3, 6)
  var saved = 0
  for seed in 0..10 {
    family = puzzle.generate(seed, number)
    portrait = nearest(family, family.arrival, family.answer())
    expect is_perfect(family, portrait)
    saved += route.distance(family.arrival, family.answer())
      - route.distance(family.arrival, portrait)
  }

  expect saved >= 10 * 3
}

test "work that's a few moves from perfect is kept, however far away the answer is" {
  set_time_limit(120s)
  family = puzzle.generate(1960, 6)
  start = muddled(family, as_planned(family.arrival, fixtures.nearly_perfect), 3, each(0..4))
  expect route.distance(start, nearest(family, start, family.answer())) <= 4
}
