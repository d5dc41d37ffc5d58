// Short ways for tests to choose a family and build an arrangement.
import random
import ./people { Headwear, Height, Person }
import ./puzzle { Puzzle }
import ./studio { Arrangement, Column, Move, Place, Row }

// A family of each size, and the first one after they stop growing.
pub type EarlyNumber = Int where 1 <= it <= 7

pub type Entry = (Row, Column, Height, Headwear)

// People are named A, B, C and so on. An entry whose place is already taken is left out.
pub fn arrange(entries: [Entry]) -> Arrangement {
  var group = Arrangement.new()
  for (row, column, height, headwear) in entries {
    place = Place { row, column }
    name = "{Char(u8(65 + group.sitters.size))}"
    if group.who_is_at(place) is none { group.add(Person { name, height, headwear }, place) }
  }

  group
}

// The same people, placed as in a plan that has a line for each row, from the step to the mat.
pub fn as_planned(family: Arrangement, plan: Str) -> Arrangement {
  var group = copy family
  for line, names in plan.lines() {
    for column, name in names.words().list() {
      who = group.sitters.find_where(sitter => sitter.person.name == name) else continue
      group.swap(group.sitters[who].place, Place { row: Row.all[3 - line], column: Column(column) })
    }
  }

  group
}

// The only perfect portrait that's two moves from how the first family of seed 9 arrives.
pub const two_moves_on = """
  Oumou   ·     ·
  ·       ·     Fanta
  Drissa  Inna  Moussa
  Assa    Adja  ·
  """

// The sixth family of seed 1960, which is perfect once Inna and Siaka swap.
pub const nearly_perfect = """
  Fanta  ·       Adama  Sali   ·       Sidi
  ·      ·       ·      Rokia  Sira    ·
  Boua   Mariam  Assa   Kadia  Seydou  Karim
  Diaba  Sekou   Safi   Coura  Inna    Siaka
  """

pub fn after_moves(start: Arrangement, moves: [Move]) -> Arrangement {
  var group = copy start
  for move in moves { group.swap(move.from, move.to) }

  group
}

pub fn is_perfect(family: Puzzle, group: Arrangement) -> Bool {
  family.wishes.all(wish => wish.is_granted(group))
}

// Makes this many moves at random, in the family's columns.
pub fn muddled(family: Puzzle, start: Arrangement, moves: Int, seed: Int) -> Arrangement {
  var group = copy start, rng = random.new(seed)
  places = studio.all_places(family.width)
  for _ in 0..moves {
    group.swap(group.sitters[rng.below(group.sitters.size)].place, places[rng.below(places.size)])
  }

  group
}

// Returns the fewest moves to a perfect portrait, if that's two at most, by trying every one.
pub fn fewest_up_to_two(family: Puzzle, start: Arrangement) -> Int? {
  if is_perfect(family, start) { return 0 }
  var group = copy start, moves = List<Move>(), fewest: Int? = none
  places = studio.all_places(family.width)
  for at, from in places { moves.append(places[..at].map(to => Move { from, to })) }

  backward = family.wishes.reversed()  // This only saves time.
  for first in moves {
    group.swap(first.from, first.to)
    if is_perfect(family, group) { return 1 }
    for second in moves {
      if fewest is not none { break }
      group.swap(second.from, second.to)
      if backward.all(wish => wish.is_granted(group)) { fewest = 2 }
      group.swap(second.from, second.to)
    }

    group.swap(first.from, first.to)
  }

  fewest
}
