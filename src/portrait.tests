import extra/tui { Frame }
import ./fixtures { Entry, arrange }
import ./people { Headwear, Height }
import ./puzzle

fn text_of(canvas: Picture) -> Text {
  var frame = Frame.new((canvas.columns, rows))
  canvas.put_on(edit frame, 0, 0)
  frame.text()
}

fn count_faces(canvas: Picture) -> Int { text_of(canvas).count("•‿•") }

fn expect_honest(group: Arrangement) {
  text = text_of(draw(group, 6, []))
  var shown = 0
  for who, sitter in group.sitters {
    if not group.shows(who) { continue }
    shown += 1
    line = text.lines()[row_of(sitter.chin())].char_list()
    expect line[left_of(sitter.place.column) + 3] == '‿'
  }

  // Not even one eye of a hidden face is left.
  expect text.count("•‿•") == shown and text.count("•") == 2 * shown and text.count("‿") == shown
}

test "of any two people in line, a face is drawn exactly when the rules say that it shows" {
  var looks = List<Entry>()
  for row in Row.all {
    for height in Height.all {
      for headwear in Headwear.all { looks.push((row, 0, height, headwear)) }
    }
  }

  for front in looks {
    for back in looks {
      if Int(front.0) < Int(back.0) { expect_honest(arrange([front, back])) }
    }
  }
}

test "the same goes for a crowd" (entries: List<Entry>) { expect_honest(arrange(entries)) }

test "and for families in their own clothes" {
  made = puzzle.generate(each(0..10), 6)
  expect_honest(made.arrival)
  expect_honest(made.answer())
}

test "people smile only once their wishes are granted" {
  group = arrange([(:bench, 0, :tall, :bare), (:bench, 1, :tall, :bare), (:bench, 2, :tall, :bare)])
  expect count_faces(draw(group, 3, [:beside(0, 1)])) == 3
  expect count_faces(draw(group, 3, [:beside(0, 1), :beside(0, 2)])) == 1
}

test "a print that counts shows just the faces that were ordered" (
  first: Entry,
  others: List<Entry>,
  picks: [u8; 2],
) {
  group = arrange([first] + others)
  faces = Set.of(picks.map(pick => Size(pick % group.sitters.size))).keys()
  whole = draw(group, 6, [])
  print = whole.cut(area_of(crop.framed(group, faces)))
  if crop.flaw(group, faces) is none { expect count_faces(print) == faces.size }
}

test "so does each print of a family's own arrangement" {
  made = puzzle.generate(each(0..10), 6)
  for wish in made.wishes {
    :print(order) = wish else continue

    // Only the people who were ordered frown, so a smile would be a stranger's.
    whole = draw(made.answer(), 6, [:in_row(order.faces, :mat), :in_row(order.faces, :step)])
    print = whole.cut(area_of(crop.framed(made.answer(), order.faces)))
    expect text_of(print).count("•-•") == order.faces.size and count_faces(print) == 0
  }
}

test "marks cover no face" (first: Entry, others: List<Entry>) {
  group = arrange([first] + others)
  var canvas = draw(group, 6, [])
  before = count_faces(canvas)
  mark_crop(edit canvas, crop.framed(group, [0]))
  for sitter in group.sitters { mark_face(edit canvas, sitter) }

  expect count_faces(canvas) == before
}
