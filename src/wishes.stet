// What a family can ask for, and whether an arrangement grants it.
import ./crop
import ./studio { Arrangement, Place, Row }

pub type Faces = List<Size> where it.size > 0

// An order for a small print, such as "The sisters".
pub data Order { title: Text, faces: Faces }

pub type Wish =
  | every_face
  | print(Order)
  | in_row(Faces, Row)
  | beside(Size, Size)
  // The first is directly behind the second.
  | behind(Size, Size)
  // They don't touch, even at a corner.
  | apart(Size, Size)

// How many rows are between this one and the camera. The code goes by the order of Row's cases.
pub spec fn depth(row: Row) -> Int {
  match row {
    :mat => 0
    :bench => 1
    :floor => 2
    :step => 3
  }
}

// How many columns to the right of the second person the first one is, and how many rows back.
pub spec fn offset(group: Arrangement, a: Size, b: Size) -> (Int, Int) {
  (first, second) = (group.sitters[a].place, group.sitters[b].place)
  (first.column - second.column, depth(first.row) - depth(second.row))
}

pub fn Wish.is_granted(self, group: Arrangement) -> Bool {
  claim if self is :every_face {
    result == every who in 0..group.sitters.size { group.shows(who) }
  }

  claim if self is :print(order) and result {
    crop.fills_order(group, order.faces, crop.around(group, order.faces))
  }

  claim if self is :print(order) and not result {
    every cut: crop.Crop { not crop.fills_order(group, order.faces, cut) }
  }

  claim if self is :in_row(faces, row) {
    result == every who in faces {
      who < group.sitters.size and group.sitters[who].place.row == row
    }
  }

  claim if self is :beside(a, b) { result == (offset(group, a, b) is (-1, 0) | (1, 0)) }

  claim if self is :behind(a, b) { result == (offset(group, a, b) == (0, 1)) }
  claim if self is :apart(a, b) { result == (offset(group, a, b) is not (-1..=1, -1..=1)) }

  match self {
    :every_face => hidden_faces(group).is_empty()
    :print(order) => crop.flaw(group, order.faces) is none
    :in_row(faces, row) => faces.all(who => group.sitters[who].place.row == row)
    :beside(a, b) => is_beside(group.sitters[a].place, group.sitters[b].place)
    :behind(a, b) => is_behind(group.sitters[a].place, group.sitters[b].place)
    :apart(a, b) => is_apart(group.sitters[a].place, group.sitters[b].place)
  }
}

// Nobody is told that they're away from someone whom they're beside or right behind, and it makes
// no difference which of two people asked to be together or apart.
pub proof fn neighbors_are_never_apart(group: Arrangement, a: Size, b: Size) {
  require a < group.sitters.size and b < group.sitters.size
  claim if Wish.beside(a, b).is_granted(group) or Wish.behind(a, b).is_granted(group) {
    not Wish.apart(a, b).is_granted(group)
  }

  claim Wish.beside(a, b).is_granted(group) == Wish.beside(b, a).is_granted(group)
  claim Wish.apart(a, b).is_granted(group) == Wish.apart(b, a).is_granted(group)
}

// Returns the people that it names.
pub fn Wish.people(self) -> List<Size> {
  match self {
    :every_face => []
    :print(order) => order.faces
    :in_row(faces, _) => faces
    :beside(a, b) | :behind(a, b) | :apart(a, b) => [a, b]
  }
}

pub fn count_granted(wishes: [Wish], group: Arrangement) -> Size {
  claim (result == wishes.size) == every wish in wishes { wish.is_granted(group) }

  wishes.count(wish => wish.is_granted(group))
}

// Counts the wishes that were granted before and no longer are, whatever is gained besides.
pub fn count_lost(wishes: [Wish], before: Arrangement, after: Arrangement) -> Size {
  wishes.count(wish => wish.is_granted(before) and not wish.is_granted(after))
}

pub fn hidden_faces(group: Arrangement) -> List<Size> {
  var hidden = List<Size>()
  for who in 0..group.sitters.size {
    if not group.shows(who) { hidden.push(who) }
  }

  hidden
}

fn is_beside(a: Place, b: Place) -> Bool { a.row == b.row and (a.column - b.column).abs() == 1 }

fn is_behind(a: Place, b: Place) -> Bool { a.column == b.column and Int(a.row) == Int(b.row) + 1 }

fn is_apart(a: Place, b: Place) -> Bool {
  (a.column - b.column).abs() > 1 or (Int(a.row) - Int(b.row)).abs() > 1
}
