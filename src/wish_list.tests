// The list of wishes, and looking at each with Tab.
import ./player { Player, escape }
import ./puzzle { Number }
import ./screens { has_whole, hints_shown, status_of }

test "the keys can grant every wish, and the list ticks them off" {
  var player = Player.new(2, each(1, 3, 6))
  count = player.game.sitting.puzzle.wishes.size
  before = player.press("")
  expect before.count("✓") == player.game.sitting.granted()
  expect before.count("✓") + before.count("✗") == count

  after = player.solve()
  expect after.count("✓") == count and after.contains("{count} of {count} wishes granted")
}

// Returns each stretch of text that has such a style.
fn text_in_style(frame: Frame, is_wanted: fn(Style) -> Bool) -> List<Text> {
  frame.runs().flat_map(line => line.filter(run => is_wanted(run.style))).map(run => run.text)
}

test "the wishes of whoever is at the cursor are in bold yellow, and an empty place has none" {
  (keys, theirs): (Str, List<Text>) = each(("", ["Inna, Moussa on the bench"]), ("k", []))
  frame = Player.new(9, 1).frame_after(keys)
  expect text_in_style(frame, style => style.bold and style.color is :yellow) == theirs
}

test "the plan underlines just those whom the selected wish names" {
  frame = Player.new(9, 1).frame_after("\t\t")
  expect text_in_style(frame, style => style.reverse) == ["Print: The couple and baby", "[Inna]"]
  expect text_in_style(frame, style => style.underline) == ["Drissa", "Oumou", "Assa"]
  expect status_of(frame.text())[1] == "Inna's face gets into it."
}

test "Tab explains each wish in turn, and none of the words are cut off" {
  var player = Player.new(each(0..8), 6)
  group = copy player.game.sitting.group
  for wish in copy player.game.sitting.puzzle.wishes {
    screen = player.press("\t")
    expect screen.contains(words.summary(wish, group))
    expect screen.contains(words.meaning(wish, group))
    if wish is :print(order) { expect screen.contains(words.names(group, order.faces, " ")) }
  }

  expect player.press("\t").contains(", the grandmother: ")
}

test "Shift-Tab goes to the last wish, and Esc to none" {
  var player = Player.new(1, 1)
  _ = player.press("\x1b[Z")
  expect player.game.selected == 4
  _ = player.press(escape)
  expect player.game.selected is none
}

test "Shift-Tab goes back through the wishes that Tab went through" {
  var player = Player.new(1, each(1, 6)), screens = List<Text>()
  for _ in 0..=player.game.sitting.puzzle.wishes.size {
    screens.push(player.press(""))
    _ = player.press("\t")
  }

  for _, screen in reverse screens { expect player.press("\x1b[Z") == screen }
}

test "selecting a print marks its crop on the portrait" {
  var player = Player.new(1, 1)
  expect not player.press("\t").contains("┗")
  expect player.press("\t").contains("┗")
}

test "a long seed is shown in full" {
  var player = Player.new(1736423040123456789, 1)
  expect player.press("").contains("seed 1736423040123456789")
}

fn expect_nothing_cut_off(seed: Int, number: Number) {
  var player = Player.new(seed, number)
  screen = player.press("")
  (family, group) = (player.game.sitting.puzzle, player.game.sitting.group)
  expect has_whole(screen, "The {family.surname} family")
  expect has_whole(screen, "of {family.wishes.size} wishes granted")
  expect has_whole(screen, "Family {number}") and has_whole(screen, "seed {seed}")
  for wish in family.wishes {
    expect has_whole(screen, words.summary(wish, group))
    if wish is :print(order) {
      expect has_whole(screen, words.names(group, order.faces, " "))
    }
  }
}

test "nothing in the list of wishes is cut off, for any seed and family" (
  seed: Int,
  number: Number,
) {
  expect_nothing_cut_off(seed, number)
}

test "nothing in the list of wishes is cut off by a seed or a family's number of any length" {
  expect_nothing_cut_off(each(Int.min_value(), Int.max_value()), each(1, Int.max_value()))
  for digits in 1..=18 { expect_nothing_cut_off(Int(10).pow(digits) - 1, 1) }
}

test "the hints and the family's number both fit above the wishes when the seed is long" {
  var player = Player.new(Int.min_value(), 4294967295)
  line = hints_shown(player.press("i"))
  expect line.starts_with("Family 4294967295 ") and line.ends_with(" 1 hint")
}
