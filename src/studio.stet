// The studio's places, who is in each one, and whose face the camera can see.
import ./people { Person }

pub const max_width = 6

// How many levels a face takes up.
pub const face_height = 2

// The rows, from the camera backward. `lift` is how far a row raises whoever is in it.
pub table Row | lift: u8 | is_seated: Bool {
  mat         | 0        | true
  bench       | 3        | true
  floor       | 1        | false
  step        | 4        | false
}

pub type Column = Int where 0 <= it < max_width
pub type Width = Int where 1 <= it <= max_width
pub data Place { row: Row, column: Column }

pub fn all_places(width: Width) -> List<Place> {
  var places = List<Place>()
  for row in Row.all {
    for column in 0..width { places.push(Place { row, column: Column(column) }) }
  }

  places
}

// A person in a place.
pub data Sitter { person: Person, place: Place }

// Returns the lowest level of the face. The bottom of the picture is level 0.
pub fn Sitter.chin(self) -> Int {
  height = @person.height
  Int(@place.row.lift) + if @place.row.is_seated { height.seated } else { height.standing }
}

// Returns the first level that's clear of the head and whatever is worn on it.
pub fn Sitter.top(self) -> Int { @chin() + face_height + @person.headwear.rise }

pub fn Sitter.hides(self, other: Sitter) -> Bool {
  @place.column == other.place.column
    and Int(@place.row) < Int(other.place.row)
    and @top() > other.chin()
}

// In the same column and nearer the camera, with a head or headwear that passes the other's chin.
pub spec fn Sitter.is_in_the_way_of(self, other: Sitter) -> Bool {
  @place.column == other.place.column
    and Int(@place.row) < Int(other.place.row)
    and @chin() + face_height + @person.headwear.rise > other.chin()
}

// A whole family in the studio. A person is known by their position in `sitters`, which stays the
// same wherever they go.
pub type Arrangement { pub readonly sitters: List<Sitter> = [] }
  // No two people are in one place.
  claim every a in 0..@sitters.size {
    every b in 0..@sitters.size { a == b or @sitters[a].place != @sitters[b].place }
  }

pub spec fn Arrangement.has_same_people(self, other: Arrangement) -> Bool {
  @sitters.size == other.sitters.size
    and every who, sitter in @sitters { sitter.person == other.sitters[who].person }
}

// Whether everyone is within this many columns.
pub spec fn Arrangement.fits(self, width: Int) -> Bool {
  every sitter in @sitters { sitter.place.column < width }
}

// Where someone in this place ends up when a and b are swapped.
pub spec fn exchanged(place: Place, a: Place, b: Place) -> Place {
  if place == a { b } else if place == b { a } else { place }
}

// Everyone is still here, and only the people in those two places have moved, each to the other.
pub spec fn Arrangement.is_swap_of(self, before: Arrangement, a: Place, b: Place) -> Bool {
  @has_same_people(before)
    and every who, sitter in @sitters { sitter.place == exchanged(before.sitters[who].place, a, b) }
}

// Someone is led from one place to another, and whoever was there takes the place that they left.
pub data Move { from: Place, to: Place }

// Whether both places are within this many columns.
pub spec fn Move.fits(self, width: Int) -> Bool { @from.column < width and @to.column < width }

// Where someone who starts in this place ends up after these moves.
pub spec fn place_after(start: Place, moves: [Move]) -> Place {
  last = moves.last() else return start
  exchanged(place_after(start, moves[..moves.size - 1]), last.from, last.to)
}

pub fn Arrangement.new() -> Arrangement { Arrangement {} }

pub fn Arrangement.add(edit self, take person: Person, place: Place) {
  require @who_is_at(place) is none

  @sitters.push(Sitter { person, place })
}

pub fn Arrangement.who_is_at(self, place: Place) -> Size? {
  claim every who, sitter in @sitters { (result == who) == (sitter.place == place) }
  claim if result is some(who) { who < @sitters.size }

  @sitters.find_where(sitter => sitter.place == place)
}

// Exchanges whoever is in these two places. Either may be empty, and doing it again undoes it.
pub fn Arrangement.swap(edit self, a: Place, b: Place) {
  claim @is_swap_of(old self, a, b)

  (from_a, from_b) = (@who_is_at(a), @who_is_at(b))
  if from_a is some(who) { @sitters[who].place = b }
  if from_b is some(who) { @sitters[who].place = a }
}

// Returns someone who hides this person's face, or none if it shows.
pub fn Arrangement.hider_of(self, who: Size) -> Size? {
  // The player is told whom to move, so it has to be someone who is really in the way.
  claim if result is some(hider) {
    hider < @sitters.size and @sitters[hider].is_in_the_way_of(@sitters[who])
  } else {
    every other in @sitters { not other.is_in_the_way_of(@sitters[who]) }
  }

  @sitters.find_where(other => other.hides(@sitters[who]))
}

pub fn Arrangement.shows(self, who: Size) -> Bool {
  // A face shows exactly when nobody in front of it, in any row, reaches past its chin.
  claim result == every other in @sitters { not other.is_in_the_way_of(@sitters[who]) }

  @hider_of(who) is none
}

// Two faces that both count as showing are never in the same part of the picture.
pub proof fn shown_faces_are_apart(group: Arrangement, a: Size, b: Size) {
  require a < group.sitters.size and b < group.sitters.size and a != b
  require group.shows(a) and group.shows(b)
  claim group.sitters[a].place.column != group.sitters[b].place.column
    or (group.sitters[a].chin() - group.sitters[b].chin()).abs() >= face_height
}
