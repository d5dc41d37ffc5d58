import ./fixtures { Entry, arrange }

test "neighbors can be cut out, but not with someone between them" {
  group =
    arrange([(:bench, 0, :tall, :bare), (:bench, 1, :short, :bare), (:bench, 2, :tall, :bare)])
  expect flaw(group, [0, 1]) is none and flaw(group, [2, 1, 0]) is none
  expect around(group, [0, 1]) == Crop { left: 0, right: 2, bottom: 5, top: 8 }
  expect flaw(group, [0, 2]) == :stranger(1)
}

test "a cut can pass over a child's head" {
  group =
    arrange([(:floor, 0, :tall, :bare), (:floor, 1, :child, :bare), (:floor, 2, :tall, :bare)])
  expect flaw(group, [0, 2]) is none
}

test "a print of a hidden face doesn't count, even though nobody else is in it" {
  group = arrange([(:bench, 0, :short, :headwrap), (:floor, 0, :short, :bare)])
  expect flaw(group, [1]) == :hidden(1)
  expect flaw(group, [0, 1]) == :hidden(1)
}

test "a hidden face doesn't spoil someone else's print" {
  expect flaw(arrange([(:bench, 0, :short, :bare), (:floor, 0, :child, :bare)]), [0]) is none
}

// A slow model, which paints who can be seen at each spot and then tries every rectangle.
fn can_be_cut(group: Arrangement, faces: [Size]) -> Bool {
  var spots = List<(Int, Int, Size)>()
  for who, sitter in group.sitters {
    if not group.shows(who) { continue }
    for level in sitter.chin()..sitter.chin() + 2 { spots.push((sitter.place.column, level, who)) }
  }

  for left in 0..6 {
    for right in left..6 {
      for low in 0..14 {
        for high in low..14 {
          inside = spots.filter(((x, y, _)) => left <= x <= right and low <= y <= high)
          is_ordered = inside.all(((_, _, who)) => faces.has(who))
          if is_ordered and inside.size == 2 * faces.size { return true }
        }
      }
    }
  }

  false
}

test "a print counts exactly when a search of every rectangle finds one" (
  first: Entry,
  others: List<Entry>,
  picks: [u8; 3],
) {
  group = arrange([first] + others)
  var faces = List<Size>()
  for pick in picks { faces.push_unique(Int(pick) % group.sitters.size) }

  expect (flaw(group, faces) is none) == can_be_cut(group, faces)
}

test "a print takes in the headwrap and shoulders, unless another face is there" {
  alone = arrange([(:floor, 0, :tall, :headwrap)])
  expect framed(alone, [0]) == Crop { left: 0, right: 1, bottom: 7, top: 13 }
  crowded = arrange([(:floor, 0, :tall, :headwrap), (:bench, 0, :tall, :bare)])
  expect framed(crowded, [0]) == Crop { left: 0, right: 1, bottom: 8, top: 13 }
}
