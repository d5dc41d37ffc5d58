// Short ways for tests to build an arrangement.
import ./people { Headwear, Height, Person }
import ./studio { Arrangement, Column, Place, Row }

pub type Entry = (Row, Column, Height, Headwear)

// People are named A, B, C and so on. An entry whose place is already taken is left out.
pub fn arrange(entries: [Entry]) -> Arrangement {
  var group = Arrangement.new()
  for (row, column, height, headwear) in entries {
    place = Place { row, column }
    name = "{Char(u8(65 + group.sitters.size))}"
    if group.who_is_at(place) is none { group.add(Person { name, height, headwear }, place) }
  }

  group
}
