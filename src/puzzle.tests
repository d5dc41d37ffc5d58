import codec
import sha256
import ./fixtures { EarlyNumber, arrange }
import ./people { Person }

fn expect_sound(puzzle: Puzzle, level: Difficulty) {
  expect wishes.count_granted(puzzle.wishes, puzzle.solution) == puzzle.wishes.size
  expect wishes.hidden_faces(puzzle.solution).is_empty()
  expect puzzle.wishes.count(wish => wish is :print(_)) == level.prints
  expect puzzle.wishes.size == 3 + level.prints + level.requests

  // Every family wants its grandparents on the bench and its baby on the mat.
  people = puzzle.arrival.sitters.map(it => it.person)
  expect puzzle.wishes.has(:in_row([0, 1], :bench)) and puzzle.wishes.has(:in_row([4], :mat))
  expect people[0].role == "the grandmother" and people[0].headwear is :headwrap
  expect people[1].role == "the grandfather" and people[4].height is :baby

  // The solution is for the people who arrive, in the places that the player can reach.
  expect puzzle.arrival.sitters.size == level.size
  expect puzzle.arrival.sitters.map(it => it.person) == puzzle.solution.sitters.map(it => it.person)
  expect (puzzle.arrival.sitters + puzzle.solution.sitters).all(
    it => it.place.column < puzzle.width
  )
}

test "every family can be given all that it wishes for" (seed: Int, number: EarlyNumber) {
  set_time_limit(120s)
  expect_sound(generate(seed, number), difficulty(number))
}

test "the extremes of the seed and the number make puzzles" {
  seed = each(Int.min_value(), 0, Int.max_value())
  expect_sound(generate(seed, Int.max_value()), difficulty(6))
}

test "a seed always gives the same family, and the next in line is another" {
  expect generate(1960, 6) == generate(1960, 6)
  expect generate(1960, 6) != generate(1960, 7) and generate(1960, 6) != generate(1961, 6)
}

test "a family arrives with most of its wishes still to grant" {
  puzzle = generate(each(0..5), each(1, 3, 6))
  expect 3 * wishes.count_granted(puzzle.wishes, puzzle.arrival) <= puzzle.wishes.size
}

test "families grow from 7 people to 18, and smaller ones get fewer columns" {
  line = List.filled_by(7, index => generate(1960, index + 1))
  expect line.map(puzzle => puzzle.arrival.sitters.size) == [7, 10, 12, 14, 16, 18, 18]
  expect line.map(puzzle => puzzle.width) == [3, 4, 5, 5, 6, 6, 6]
}

// Whether these two are one of the grandparents' children and then their spouse, with no children.
fn are_newlyweds(people: [Person], faces: [Size]) -> Bool {
  [first, second] = faces else return false
  (own, role) = (people[first].name, people[second].role)
  role == "{own}'s wife" or role == "{own}'s husband"
}

test "newlyweds are titled by name exactly when a family orders several such prints" {
  set_time_limit(120s)
  var seen = Set<Int>()
  for seed in 0..100 {
    made = generate(seed, 4 + seed % 3)
    people = made.arrival.sitters.map(it => it.person)
    orders = made.wishes.filter_map(wish => if wish is :print(order) { order } else { none })
    expect Set.of(orders.map(order => order.title)).size == orders.size

    couples = orders.filter(order => are_newlyweds(people, order.faces))
    seen.add(couples.size)
    for order in couples {
      by_name = "{people[order.faces[0]].name} and {people[order.faces[1]].name}"
      expect order.title == if couples.size == 1 { "The newlyweds" } else { by_name }
      expect people[order.faces[0]].role.starts_with("{people[family.grandmother].name}'s ")
    }
  }

  expect seen.has(1) and seen.has(2)
}

// Two people who want to be side by side, and arrive with one hiding the other.
fn fair_draft() -> Draft {
  Draft {
    surname: "Keïta",
    width: 2,
    wanted: [:every_face, :beside(0, 1), :in_row([0], :floor)],
    solution: arrange([(:floor, 0, :tall, :bare), (:floor, 1, :child, :bare)]),
    arrival: arrange([(:floor, 0, :tall, :bare), (:step, 0, :child, :bare)]),
  }
}

test "a draft is approved, but not with any one thing wrong" {
  fair = fair_draft()
  expect approve(fair) is not none

  other_people = arrange([(:floor, 0, :tall, :bare), (:floor, 1, :short, :bare)])
  too_far_right = arrange([(:floor, 1, :tall, :bare), (:floor, 2, :child, :bare)])
  hidden_out_of_reach = arrange([(:floor, 2, :tall, :bare), (:step, 2, :child, :bare)])
  nearly_there = arrange([(:floor, 0, :tall, :bare), (:step, 1, :child, :bare)])
  expect approve(Draft { ..fair, solution: other_people }) is none
  expect approve(Draft { ..fair, solution: too_far_right }) is none
  expect approve(Draft { ..fair, arrival: hidden_out_of_reach }) is none
  expect approve(Draft { ..fair, arrival: nearly_there }) is none
  expect approve(Draft { ..fair, wanted: [:beside(0, 1)] }) is none
  expect approve(Draft {
    ..fair,
    wanted: fair.wanted + [:apart(0, 1), :beside(1, 0), :beside(0, 1)],
  }) is none
}

// A hash of the people, places, wishes and answers of this many seeds. It leaves out the titles.
fn fingerprint(seeds: Int) -> Text {
  var text = ""
  for seed in 0..seeds {
    for number in 1..=7 {
      made = generate(seed, number)
      text.add("{made.surname} {made.width} {made.arrival.sitters} {made.solution.sitters}")
      for wish in made.wishes {
        text.add(if wish is :print(order) { "{order.faces}" } else { "{wish}" })
      }
    }
  }

  codec.hex(sha256.sha256(text))
}

// Players note seeds down, so a change that fails this takes their families away.
test "each seed brings the family that it always has" {
  expect fingerprint(20) == "0ccade2d5422a3838d8b5777028bb0dc7040f2ef97deb3e5846c27829eff8d64"
}

test "a draft is refused if two of its prints have one title" {
  fair = fair_draft()
  pair = Wish.print(Order { title: "The pair", faces: [0, 1] })
  title = each("The pair", "The child")
  wanted = [pair] + fair.wanted + [Wish.print(Order { title, faces: [1] })]
  expect (approve(Draft { ..fair, wanted }) is none) == (title == "The pair")
}
