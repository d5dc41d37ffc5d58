import ./fixtures { arrange }
import ./puzzle

fn sheets_of(group: Arrangement, wanted: [Wish]) -> List<Text> {
  sheets(portrait.draw(group, 6, []), group, wanted).map(sheet => sheet.text())
}

test "a solved family's sheets have each print, with all of its faces" {
  made = puzzle.generate(each(0..10), 6)
  text = sheets_of(made.answer(), made.wishes).join("\n")
  expect text.count("✓ counts") == 4
  expect text.count("•‿•")
    == made.wishes.filter(wish => wish is :print(_)).sum(wish => wish.people().size)
}

test "a print as large as the portrait gets a sheet to itself" {
  group =
    arrange([(:mat, 0, :baby, :bare), (:step, 5, :tall, :headwrap), (:bench, 2, :tall, :bare)])
  order = Wish.print(Order { title: "Far apart", faces: [0, 1] })
  pages = sheets_of(group, [order, order])
  expect pages.size == 2 and pages[0] == pages[1]
  expect pages[0].contains("✗ C is in it") and pages[0].count("•‿•") == 3
  expect pages[0].contains("▀".repeat(44))
}
