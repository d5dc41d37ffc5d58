import ./fixtures { after_moves, arrange, as_planned }
import ./puzzle

fn places_of(group: Arrangement) -> List<Size> { group.sitters.map(it => index_of(it.place)) }

test "no way is shorter, to any arrangement of four people in eight places" {
  set_time_limit(120s)
  start = arrange([
    (:mat, 0, :baby, :bare),
    (:bench, 0, :tall, :cap),
    (:bench, 1, :short, :headwrap),
    (:step, 1, :child, :bare),
  ])

  // Each arrangement is first met after the fewest moves that reach it.
  var met: List<(Arrangement, Int)> = [(start, 0)], seen = Set.of([places_of(start)]), at = 0
  places = studio.all_places(2)
  while at < met.size {
    (end, fewest) = copy met[at]
    expect distance(start, end) == fewest and between(start, end, [:every_face]).size == fewest
    for sitter in end.sitters {
      for to in places {
        next = after_moves(end, [Move { from: sitter.place, to }])
        if seen.has(places_of(next)) { continue }
        seen.add(places_of(next))
        met.push((next, fewest + 1))
      }
    }

    at += 1
  }

  expect met.size == 8 * 7 * 6 * 5
}

test "in a large family, each move takes someone to where they end up" (shuffle: List<Move>) {
  family = puzzle.generate(1, 6)
  end = after_moves(family.arrival, shuffle)
  moves = between(family.arrival, end, family.wishes)
  expect moves.size == distance(family.arrival, end) and moves.size <= shuffle.size

  var group = copy family.arrival
  for Move { from, to } in moves {
    expect group.who_is_at(from) is some(who) and end.sitters[who].place == to
    group.swap(from, to)
  }

  expect group == end
}

test "known arrangements are 6, 15 and 17 moves from their family's own answer" {
  (small, large) = (puzzle.generate(9, 1), puzzle.generate(1960, 6))
  expect distance(small.arrival, small.answer()) == 6
  expect distance(large.arrival, large.answer()) == 15
  expect distance(as_planned(large.arrival, fixtures.nearly_perfect), large.answer()) == 17
}

test "a move that loses a wish is put off" {
  start = arrange([(:mat, 0, :baby, :bare), (:mat, 1, :tall, :bare), (:step, 0, :tall, :bare)])
  end = arrange([(:floor, 0, :baby, :bare), (:mat, 1, :tall, :bare), (:step, 2, :tall, :bare)])
  expect between(start, end, [:beside(0, 1)]).map(move => move.from.row) == [:step, :mat]
}
