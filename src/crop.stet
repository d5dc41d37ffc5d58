// Cutting a small print from the negative.
import ./studio { Arrangement, Sitter, face_height }

// The columns `left..right` and the levels `bottom..top`. The faces in a column all line up, so
// cutting partway across one would never help.
pub data Crop { left: Int, right: Int, bottom: Int, top: Int }

pub fn Crop.holds(self, sitter: Sitter) -> Bool {
  @left <= sitter.place.column < @right
    and @bottom <= sitter.chin()
    and sitter.chin() + face_height <= @top
}

// Returns whether any part of the face is inside.
pub fn Crop.touches(self, sitter: Sitter) -> Bool {
  @left <= sitter.place.column < @right
    and @bottom < sitter.chin() + face_height
    and sitter.chin() < @top
}

// What the spec asks of a print: each face that was ordered shows and is wholly inside, and no part
// of any other face that shows is.
pub spec fn fills_order(group: Arrangement, faces: [Size], crop: Crop) -> Bool {
  (every who in faces {
    group.shows(who)
      and crop.left <= group.sitters[who].place.column < crop.right
      and crop.bottom <= group.sitters[who].chin() <= crop.top - face_height
  })
    and every who, other in group.sitters {
      faces.has(who)
        or not group.shows(who)
        or other.place.column < crop.left
        or other.place.column >= crop.right
        or other.chin() >= crop.top
        or other.chin() + face_height <= crop.bottom
    }
}

// Returns the smallest rectangle that holds these faces.
pub fn around(group: Arrangement, faces: [Size]) -> Crop {
  require faces.size > 0
  claim every who in faces { result.holds(group.sitters[who]) }
  claim any who in faces { group.sitters[who].place.column == result.left }
  claim any who in faces { group.sitters[who].place.column + 1 == result.right }
  claim any who in faces { group.sitters[who].chin() == result.bottom }
  claim any who in faces { group.sitters[who].chin() + face_height == result.top }

  var crop = around_face(group.sitters[faces[0]])
  for who in faces {
    face = around_face(group.sitters[who])
    crop = Crop {
      left: min(crop.left, face.left),
      right: max(crop.right, face.right),
      bottom: min(crop.bottom, face.bottom),
      top: max(crop.top, face.top),
    }
  }

  crop
}

fn around_face(sitter: Sitter) -> Crop {
  Crop {
    left: sitter.place.column,
    right: sitter.place.column + 1,
    bottom: sitter.chin(),
    top: sitter.chin() + face_height,
  }
}

// Returns someone who wasn't ordered, and whose face would show in this crop.
fn stranger_in(group: Arrangement, faces: [Size], crop: Crop) -> Size? {
  for who, sitter in group.sitters {
    if crop.touches(sitter) and not faces.has(who) and group.shows(who) { return who }
  }

  none
}

// Why a print doesn't count.
pub type Flaw = hidden(Size) | stranger(Size)

// Returns what's wrong with a print of these faces, or none if it counts.
pub fn flaw(group: Arrangement, faces: [Size]) -> Flaw? {
  require faces.size > 0
  require faces.all(who => who < group.sitters.size)

  // A print that counts can be cut, and one that's refused couldn't be, by any rectangle at all.
  claim if result is none { fills_order(group, faces, around(group, faces)) }
  claim if result is not none {
    every crop: Crop { not fills_order(group, faces, crop) }
  }

  // Whoever is blamed is at fault: an ordered face that's hidden, or another that shows and that no
  // rectangle around the ordered ones can leave out.
  claim if result is some(:hidden(who)) { faces.has(who) and not group.shows(who) }
  claim if result is some(:stranger(who)) {
    who < group.sitters.size and not faces.has(who) and group.shows(who) and every crop: Crop {
      if faces.all(face => crop.holds(group.sitters[face])) { crop.touches(group.sitters[who]) }
    }
  }

  if faces.first_where(who => not group.shows(who)) is some(who) { return :hidden(who) }

  // Any rectangle that holds the faces holds the smallest one, so there's no other to try.
  :stranger(try stranger_in(group, faces, around(group, faces)))
}

// How many levels of shoulders a print takes in below the lowest chin, if it can.
const shoulder_room = 2

// Returns where to cut: around the faces, and then as much of the headwear and shoulders as will
// fit without letting another face in.
pub fn framed(group: Arrangement, faces: [Size]) -> Crop {
  require faces.size > 0
  claim if fills_order(group, faces, around(group, faces)) { fills_order(group, faces, result) }

  var crop = around(group, faces)
  spec counts = fills_order(group, faces, crop)
  highest = faces.map(who => group.sitters[who].top()).max() else panic("there's a face")
  while crop.top < highest {
    invariant if counts { fills_order(group, faces, crop) }

    taller = Crop { ..crop, top: crop.top + 1 }
    if stranger_in(group, faces, taller) is not none { break }
    crop = taller
  }

  for _ in 0..shoulder_room {
    invariant if counts { fills_order(group, faces, crop) }

    deeper = Crop { ..crop, bottom: crop.bottom - 1 }
    if stranger_in(group, faces, deeper) is none { crop = deeper }
  }

  crop
}
