// What a family can ask for, and whether an arrangement grants it.
import ./crop
import ./studio { Arrangement, Place, Row }

pub type Faces = List<Size> where it.size > 0

// An order for a small print, such as "The sisters".
pub data Order { title: Text, faces: Faces }

pub type Wish =
  | every_face
  | print(Order)
  | in_row(Faces, Row)
  | beside(Size, Size)
  // The first is directly behind the second.
  | behind(Size, Size)
  // They don't touch, even at a corner.
  | apart(Size, Size)

pub fn Wish.is_granted(self, group: Arrangement) -> Bool {
  claim if self is :every_face {
    result == every who in 0..group.sitters.size { group.shows(who) }
  }

  claim if self is :print(order) and result {
    crop.fills_order(group, order.faces, crop.around(group, order.faces))
  }

  claim if self is :print(order) and not result {
    every cut: crop.Crop { not crop.fills_order(group, order.faces, cut) }
  }

  match self {
    :every_face => hidden_faces(group).is_empty()
    :print(order) => crop.flaw(group, order.faces) is none
    :in_row(faces, row) => faces.all(who => group.sitters[who].place.row == row)
    :beside(a, b) => is_beside(group.sitters[a].place, group.sitters[b].place)
    :behind(a, b) => is_behind(group.sitters[a].place, group.sitters[b].place)
    :apart(a, b) => is_apart(group.sitters[a].place, group.sitters[b].place)
  }
}

// Returns the people that it names.
pub fn Wish.people(self) -> List<Size> {
  match self {
    :every_face => []
    :print(order) => order.faces
    :in_row(faces, _) => faces
    :beside(a, b) | :behind(a, b) | :apart(a, b) => [a, b]
  }
}

pub fn count_granted(wishes: [Wish], group: Arrangement) -> Size {
  wishes.count(wish => wish.is_granted(group))
}

pub fn hidden_faces(group: Arrangement) -> List<Size> {
  var hidden = List<Size>()
  for who in 0..group.sitters.size {
    if not group.shows(who) { hidden.push(who) }
  }

  hidden
}

fn is_beside(a: Place, b: Place) -> Bool { a.row == b.row and (a.column - b.column).abs() == 1 }

fn is_behind(a: Place, b: Place) -> Bool { a.column == b.column and Int(a.row) == Int(b.row) + 1 }

fn is_apart(a: Place, b: Place) -> Bool {
  (a.column - b.column).abs() > 1 or (Int(a.row) - Int(b.row)).abs() > 1
}
