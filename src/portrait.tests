import ./faces { alone, crowd, face_area, group_of, skin_seen, text_of }
import ./fixtures { Entry, arrange }
import ./people { Headwear, Height }
import ./puzzle

fn count_faces(canvas: Picture) -> Int { text_of(canvas).count("•‿•") }

// Without colors a face is only its glyphs, so each of its lines has to be in the picture once for
// every face like it that shows, and nowhere else.
fn expect_honest_without_colors(group: Arrangement, width: Width) {
  var shown = Map<Text, Int>()
  for who, sitter in group.sitters {
    face = draw(alone(sitter), width, []).cut(face_area(sitter, width))
    for line in text_of(face).lines() {
      shown.get_or_insert(line, 0) += if group.shows(who) { 1 } else { 0 }
    }
  }

  text = text_of(draw(group, width, []))
  for line, count in shown { expect text.count(line) == count }
}

// How many eighths of its cell a block fills, from the bottom up. `▗` and `▖` are half as wide.
fn height_of(glyph: Char) -> Int? {
  if glyph is '▗' | '▖' { return 4 }
  "▁▂▃▄▅▆▇█".char_list().find(glyph).map(at => at + 1)
}

// Whether a line of five blocks is highest in the middle, and slopes down to each side.
fn is_dome(line: Str) -> Bool {
  [left, near_left, middle, near_right, right] =
    line.char_list().filter_map(height_of) else return false

  left < near_left < middle and right < near_right < middle
}

fn brow_of(sitter: Sitter, width: Width) -> Area {
  face = face_area(sitter, width)
  Area { ..face, bottom: face.top + 1 }
}

fn middle_of(line: Area) -> Area { Area { ..line, left: line.left + 1, right: line.right - 1 } }

// Somebody has to be seen in front of a hidden face. If its brow rises above them, that's the round
// top of a bare head, or else the same cloth as the headwear over it.
fn expect_looks_hidden(whole: Picture, group: Arrangement, width: Width, sitter: Sitter) {
  in_front = group.sitters.filter(other => {
    other.place.column == sitter.place.column and Int(other.place.row) < Int(sitter.place.row)
  })

  brow = brow_of(sitter, width)
  eyes = middle_of(Area { ..brow, top: brow.top + 1, bottom: brow.bottom + 1 })
  expect draw(group_of(in_front), width, []).cut(eyes) != draw(group_of([]), width, []).cut(eyes)

  if in_front.any(other => other.top() > sitter.chin() + 1) { return }
  if sitter.person.headwear is :bare {
    expect is_dome(text_of(whole.cut(brow)).trim())
  } else {
    band = middle_of(Area { ..brow, top: brow.top - 1, bottom: brow.top })
    expect whole.cut(middle_of(brow)) == draw(alone(sitter), width, []).cut(band)
  }
}

fn expect_honest(group: Arrangement, width: Width) {
  expect_honest_without_colors(group, width)

  whole = draw(group, width, [])
  for who, sitter in group.sitters {
    face = face_area(sitter, width)
    seen = skin_seen(group, width, who, face)
    if group.shows(who) {
      // The forehead and cheeks are all there, just as if nobody else were.
      expect seen == skin_seen(alone(sitter), width, 0, face)
      expect text_of(whole.cut(face)) == text_of(draw(alone(sitter), width, []).cut(face))
    } else {
      expect seen.is_empty()
      expect_looks_hidden(whole, group, width, sitter)
    }
  }

  text = text_of(whole)
  var shown = 0
  for who, sitter in group.sitters {
    if not group.shows(who) { continue }
    shown += 1
    line = text.lines()[row_of(sitter.chin())].char_list()
    expect line[left_of(sitter.place.column) + 3] == '‿'
  }

  // Not even one eye of a hidden face is left.
  expect text.count("•‿•") == shown and text.count("•") == 2 * shown and text.count("‿") == shown
}

test "a face is drawn just where the rules measure it, in every place of every studio" {
  width: Width = each(1, 2, 3, 4, 5, 6)
  for place in studio.all_places(width) {
    for height in Height.all {
      group = arrange([(place.row, place.column, height, :bare)])
      face = face_area(group.sitters[0], width)

      // The smallest crop has a cell to spare on each side, for the marks.
      expect area_of(crop.around(group, [0]))
        == Area { ..face, left: face.left - 1, right: face.right + 1 }

      // All of the skin above the neck is in that area.
      above_neck = Area { left: 0, right: left_of(width) + margin, top: 0, bottom: face.bottom }
      seen = skin_seen(group, width, 0, above_neck)
      expect seen == skin_seen(group, width, 0, face)
      expect seen.size == 8
    }
  }
}

test "of any two people in line, a face is drawn exactly when the rules say that it shows" {
  set_time_limit(120s)

  // Headwraps come in three shapes.
  outfit: u8 = each(0, 1, 2)
  var looks = List<Entry>()
  for row in Row.all {
    for height in Height.all {
      for headwear in Headwear.all { looks.push((row, 0, height, headwear)) }
    }
  }

  for front in looks {
    for back in looks {
      if Int(front.0) < Int(back.0) { expect_honest(crowd([front, back], 1, outfit), 1) }
    }
  }
}

test "in a crowd of any width, a face is drawn exactly when the rules say that it shows" (
  entries: List<Entry>,
  width: Width,
  outfit: u8,
) {
  expect_honest(crowd(entries, width, outfit), width)
}

test "in a family's own clothes, a face is drawn exactly when the rules say that it shows" {
  made = puzzle.generate(each(0..10), each(1..=6))
  expect_honest(made.arrival, made.width)
  expect_honest(made.answer(), made.width)
}

test "people smile only once their wishes are granted" {
  group = arrange([(:bench, 0, :tall, :bare), (:bench, 1, :tall, :bare), (:bench, 2, :tall, :bare)])
  expect count_faces(draw(group, 3, [:beside(0, 1)])) == 3
  expect count_faces(draw(group, 3, [:beside(0, 1), :beside(0, 2)])) == 1
}

test "a print that counts shows just the faces that were ordered" (
  first: Entry,
  others: List<Entry>,
  picks: [u8; 2],
) {
  group = arrange([first] + others)
  faces = Set.of(picks.map(pick => Size(pick % group.sitters.size))).keys()
  whole = draw(group, 6, [])
  print = whole.cut(area_of(crop.framed(group, faces)))
  if crop.flaw(group, faces) is none { expect count_faces(print) == faces.size }
}

test "each print of a family's own arrangement shows just the faces that were ordered" {
  made = puzzle.generate(each(0..10), 6)
  for wish in made.wishes {
    :print(order) = wish else continue

    // Only the people who were ordered frown, so a smile would be a stranger's.
    whole = draw(made.answer(), 6, [:in_row(order.faces, :mat), :in_row(order.faces, :step)])
    print = whole.cut(area_of(crop.framed(made.answer(), order.faces)))
    expect text_of(print).count("•-•") == order.faces.size and count_faces(print) == 0
  }
}

test "marks cover no part of a face, and nor does developing" (
  first: Entry,
  others: List<Entry>,
  width: Width,
) {
  group = crowd([first] + others, width, 0)
  before = draw(group, width, [])
  var canvas = copy before
  mark_crop(edit canvas, crop.framed(group, [0]))
  for sitter in group.sitters { mark_face(edit canvas, sitter) }

  canvas.develop()
  expect count_faces(canvas) == count_faces(before)
  for sitter in group.sitters {
    face = face_area(sitter, width)
    expect text_of(canvas.cut(face)) == text_of(before.cut(face))
  }
}

test "a hidden stranger's forehead doesn't show in a print that counts" {
  // C's eyes are behind A's head, but the print has to go higher than that to take in B.
  group =
    arrange([(:bench, 0, :tall, :bare), (:floor, 1, :tall, :bare), (:floor, 0, :short, :bare)])
  expect not group.shows(2) and crop.flaw(group, [0, 1]) is none
  expect skin_seen(group, 2, 2, area_of(crop.around(group, [0, 1]))).is_empty()
}

test "without colors, a hidden stranger's forehead doesn't show in a print that counts" {
  group =
    arrange([(:bench, 0, :tall, :bare), (:floor, 1, :tall, :bare), (:floor, 0, :short, :bare)])
  print = draw(group, 2, []).cut(area_of(crop.around(group, [0, 1])))
  expect text_of(print).count("▐▀▀▀▌") == 2
}

test "two hidden children, one behind the other, are two round heads and not a square" {
  made = puzzle.generate(1960, 6)
  group = made.arrival
  hidden = wishes.hidden_faces(group).map(who => group.sitters[who].person.name)
  expect hidden.sorted() == ["Adama", "Assa", "Fanta", "Kadia", "Safi", "Siaka", "Sira"]
  expect wishes.count_granted(made.wishes, group) == 3 and made.wishes.size == 13

  name = each("Siaka", "Kadia")
  child = group.sitters.first_where(it => it.person.name == name) else panic("no such child")
  brow = brow_of(child, 6)
  expect is_dome(text_of(draw(group, 6, []).cut(brow)).trim())
  for who in 0..group.sitters.size { expect skin_seen(group, 6, who, brow).is_empty() }
}
