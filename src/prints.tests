import ./faces { crowd, face_area, skin_seen }
import ./fixtures { Entry, arrange }
import ./page
import ./player { Player }
import ./puzzle { Number }
import ./studio { Width }

fn sheets_of(group: Arrangement, wanted: [Wish]) -> List<Text> {
  sheets(portrait.draw(group, 6, []), group, wanted, :true_color).map(sheet => sheet.text())
}

test "a solved family's sheets have each print, with all of its faces" {
  made = puzzle.generate(each(0..10), 6)
  text = sheets_of(made.answer(), made.wishes).join("\n")
  expect text.count("✓ counts") == 4
  expect text.count("•‿•")
    == made.wishes.filter(wish => wish is :print(_)).sum(wish => wish.people().size)
}

test "a print as large as the portrait gets a sheet to itself" {
  group =
    arrange([(:mat, 0, :baby, :bare), (:step, 5, :tall, :headwrap), (:bench, 2, :tall, :bare)])
  order = Wish.print(Order { title: "Far apart", faces: [0, 1] })
  pages = sheets_of(group, [order, order])
  expect pages.size == 2 and pages[0] == pages[1]
  expect pages[0].contains("✗ C is in it") and pages[0].count("•‿•") == 3
  expect pages[0].contains("▀".repeat(44))
}

// Three of forehead, and five from cheek to cheek.
const cells_in_face = 8

// A Greek letter for each person, which is on no caption.
fn letter_of(who: Size) -> Text { "{Char.of(u32(0x3B1 + who)) else panic("it's a letter")}" }

// Returns the portrait with each person's letter written on all that can be seen of their face.
fn lettered(group: Arrangement, width: Width) -> Picture {
  var canvas = portrait.draw(group, width, [])
  for who, sitter in group.sitters {
    for (column, row) in skin_seen(group, width, who, face_area(sitter, width)) {
      canvas.paint(column, row, letter_of(who), border)
    }
  }

  canvas
}

// Returns the column and row of each cell on a lettered card that has some of this person's face.
fn face_cells(card: Str, who: Size) -> List<(Int, Int)> {
  letter = letter_of(who).char_list()[0]
  var cells = List<(Int, Int)>()
  for row, line in card.lines() {
    for column, glyph in line.char_list() {
      if glyph == letter { cells.push((column, row)) }
    }
  }

  cells
}

// Returns each caption that a player could give a lettered card by looking at it.
fn fair_captions(card: Str, group: Arrangement, faces: [Size]) -> List<Text> {
  missing = faces.filter(who => face_cells(card, who).is_empty())
  if not missing.is_empty() {
    return missing.map(who => "✗ {words.name(group, who)} is hidden")
  }

  // A face is in the smallest rectangle around the ordered ones if they reach it from every side.
  ordered = faces.flat_map(who => face_cells(card, who))
  var captions = List<Text>()
  for who in 0..group.sitters.size {
    is_inside = face_cells(card, who).any(((column, row)) => {
      ordered.any(cell => cell.0 <= column)
        and ordered.any(cell => cell.0 >= column)
        and ordered.any(cell => cell.1 <= row)
        and ordered.any(cell => cell.1 >= row)
    })

    if is_inside and not faces.has(who) { captions.push("✗ {words.name(group, who)} is in it") }
  }

  if captions.is_empty() { ["✓ counts"] } else { captions }
}

// Returns whether the card says that the print counts.
fn expect_honest_card(whole: Picture, group: Arrangement, order: Order) -> Bool {
  [sheet] =
    sheets(whole, group, [:print(order)], :true_color) else panic("one print took two sheets")
  card = sheet.text()
  expect fair_captions(card, group, order.faces).has(card.lines()[1].trim())

  counts = card.contains("✓ counts")
  expect counts == Wish.print(order).is_granted(group)
  if not counts { return false }

  for who in 0..group.sitters.size {
    expect card.count(letter_of(who)) == if order.faces.has(who) { cells_in_face } else { 0 }
  }

  true
}

test "a print is judged as it looks, and one that counts has whole faces and no stranger's" (
  entries: List<Entry>,
  width: Width,
  outfit: u8,
) {
  set_time_limit(120s)
  group = crowd(entries, width, outfit)
  whole = lettered(group, width)
  for a in 0..group.sitters.size {
    for b in a..group.sitters.size {
      _ = expect_honest_card(whole, group, Order {
        title: "",
        faces: if a == b { [a] } else { [a, b] },
      })
    }
  }
}

test "each print that a family orders is judged as it looks" {
  made = puzzle.generate(each(0..5), each(1..=6))
  (answer, arrival) = (lettered(made.answer(), made.width), lettered(made.arrival, made.width))
  for wish in made.wishes {
    :print(order) = wish else continue
    expect expect_honest_card(answer, made.answer(), order)
    _ = expect_honest_card(arrival, made.arrival, order)
  }
}

test "a print of someone's shoulders stops above the forehead in front of them" {
  // The chin behind is one level above the head in front.
  group = arrange([(:floor, 0, :tall, :bare), (:bench, 0, :tall, :bare)])
  expect expect_honest_card(lettered(group, 1), group, Order { title: "", faces: [0] })
}

test "a print that's refused for the baby's face has some of that face in it" {
  // The cut passes above the baby's eyes.
  group = arrange([(:mat, 0, :short, :bare), (:mat, 1, :baby, :bare), (:mat, 2, :short, :bare)])
  card = sheets(
    lettered(group, 3),
    group,
    [:print(Order { title: "", faces: [0, 2] })],
    :true_color,
  )[0].text()
  expect card.contains("✗ B is in it") and card.contains(letter_of(1))
}

test "p leafs through every print, and then goes back to the studio" {
  var player = Player.new(each(0..4), 6)
  studio_screen = player.press("")
  var seen = ""
  for _ in page.print_sheets(player.game, :true_color) { seen.add(player.press("p")) }

  expect player.press("p") == studio_screen
  for wish in player.game.sitting.puzzle.wishes {
    if wish is :print(order) { expect seen.contains(order.title) }
  }
}

test "Space and Enter leaf through the prints too, and pick nobody" {
  var player = Player.new(1960, 6)
  studio_screen = player.press("")
  first = player.press("p")
  expect first.lines()[0] == "Prints: the Keïta family, sheet 1 of 2"
  expect first.lines()[23] == "p next sheet  Esc back"
  second = player.press(" ")
  expect second.lines()[0] == "Prints: the Keïta family, sheet 2 of 2"
  expect second.lines()[23] == "p or Esc back"
  expect player.press("\r") == studio_screen and player.game.leading_from is none
}

// The list of wishes has just these titles, and the sheets of prints have them in the same order.
fn expect_titles(seed: Int, number: Number, titles: [Str]) {
  var player = Player.new(seed, number)
  listed = player.press("").lines().filter_map(line => line.cut_text("Print: ").1)
  expect listed == titles

  var sheets = ""
  for _ in page.print_sheets(player.game, :true_color) { sheets.add(player.press("p")) }

  expect titles.all(title => sheets.count(title) == 1)
  expect titles.map(title => sheets.cut_text(title).0.size).is_sorted()
}

test "several newlyweds' prints are titled by name, in the list and on the sheets" {
  expect_titles(1, 6, [
    "The couple and baby",
    "Fanta and Karim",
    "Salif and Bintou",
    "Father and son",
  ])
  expect_titles(14, 5, ["Father and sons", "Madou and Mariam", "Moussa and Sali"])
}

test "a family's only print of a childless couple is titled The newlyweds" {
  var player = Player.new(6, 3)
  lines = player.press("").lines()
  at = lines.find_where(line => line.ends_with("Print: The newlyweds"))
    else panic("it's not listed")
  expect lines[at + 1].ends_with(" Rokia Moussa") and player.press("p").contains("The newlyweds")
}
