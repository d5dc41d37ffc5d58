// Short ways for tests to build an arrangement.
import ./people { Headwear, Height, Person }
import ./studio { Arrangement, Column, Place, Row }

pub type Entry = (Row, Column, Height, Headwear)

// People are named A, B, C and so on. An entry whose place is already taken is left out.
pub fn arrange(entries: [Entry]) -> Arrangement {
  var group = Arrangement.new()
  for (row, column, height, headwear) in entries {
    place = Place { row, column }
    name = "{Char(u8(65 + group.sitters.size))}"
    if group.who_is_at(place) is none { group.add(Person { name, height, headwear }, place) }
  }

  group
}

// The same people, placed as in a plan that has a line for each row, from the step to the mat.
pub fn as_planned(family: Arrangement, plan: Str) -> Arrangement {
  var group = copy family
  for line, names in plan.lines() {
    for column, name in names.words().list() {
      who = group.sitters.find_where(sitter => sitter.person.name == name) else continue
      group.swap(group.sitters[who].place, Place { row: Row.all[3 - line], column: Column(column) })
    }
  }

  group
}

// The only perfect portrait that's two moves from how the first family of seed 9 arrives.
pub const two_moves_on = """
  Oumou   ·     ·
  ·       ·     Fanta
  Drissa  Inna  Moussa
  Assa    Adja  ·
  """

// The sixth family of seed 1960, which is perfect once Inna and Siaka swap.
pub const nearly_perfect = """
  Fanta  ·       Adama  Sali   ·       Sidi
  ·      ·       ·      Rokia  Sira    ·
  Boua   Mariam  Assa   Kadia  Seydou  Karim
  Diaba  Sekou   Safi   Coura  Inna    Siaka
  """

pub fn after_moves(start: Arrangement, moves: [(Place, Place)]) -> Arrangement {
  var group = copy start
  for (from, to) in moves { group.swap(from, to) }

  group
}
