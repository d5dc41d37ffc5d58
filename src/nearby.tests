import ./fixtures { as_planned, fewest_up_to_two, is_perfect, muddled }
import ./route

type EarlyNumber = Int where 1 <= it <= 6
type FewMoves = Int where 0 <= it <= 4

fn expect_none_missed(family: Puzzle, start: Arrangement) {
  found = within(family, start, 2)
  expect found.map(portrait => route.distance(start, portrait)) == fewest_up_to_two(family, start)
  if found is some(portrait) { expect is_perfect(family, portrait) }
}

test "one move or two are found whenever trying them all finds some" (
  seed: u8,
  number: EarlyNumber,
  moves: FewMoves,
) {
  set_time_limit(120s)
  family = puzzle.generate(seed, number)
  expect_none_missed(family, muddled(family, family.answer(), moves, seed))
}

test "so they are in many muddles of small families" {
  set_time_limit(120s)
  family = puzzle.generate(each(0..10), each(1, 2))
  for seed in 0..20 {
    expect_none_missed(family, muddled(family, family.answer(), 3, seed))
  }
}

test "the only perfect portrait two moves away is found, though the answer is six away" {
  family = puzzle.generate(9, 1)
  expect within(family, family.arrival, 1) is none
  expect within(family, family.arrival, 2) == as_planned(family.arrival, fixtures.two_moves_on)
}
