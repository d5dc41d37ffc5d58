// A Session runs the view with no terminal.
import extra/tui { Frame }
import ./duet { Step, expect_model_agrees }
import ./player { Player, escape }
import ./puzzle { Number }
import ./screens { has_whole, hints_shown }
import ./studio { Place }
import ./words

test "the keys can grant every wish, and the list ticks them off" {
  var player = Player.new(2, each(1, 3, 6))
  count = player.game.sitting.puzzle.wishes.size
  before = player.press("")
  expect before.count("✓") == player.game.sitting.granted()
  expect before.count("✓") + before.count("✗") == count

  after = player.solve()
  expect after.count("✓") == count and after.contains("{count} of {count} wishes granted")
}

test "Tab explains each wish in turn, and none of the words are cut off" {
  var player = Player.new(each(0..8), 6)
  group = copy player.game.sitting.group
  for wish in copy player.game.sitting.puzzle.wishes {
    screen = player.press("\t")
    expect screen.contains(words.summary(wish, group))
    expect screen.contains(words.meaning(wish, group))
    if wish is :print(order) { expect screen.contains(words.names(group, order.faces, " ")) }
  }

  expect player.press("\t").contains(", the grandmother: ")
}

test "a long seed is shown in full" {
  var player = Player.new(1736423040123456789, 1)
  expect player.press("").contains("seed 1736423040123456789")
}

fn expect_nothing_cut_off(seed: Int, number: Number) {
  var player = Player.new(seed, number)
  screen = player.press("")
  (family, group) = (player.game.sitting.puzzle, player.game.sitting.group)
  expect has_whole(screen, "The {family.surname} family")
  expect has_whole(screen, "of {family.wishes.size} wishes granted")
  expect has_whole(screen, "Family {number}") and has_whole(screen, "seed {seed}")
  for wish in family.wishes {
    expect has_whole(screen, words.summary(wish, group))
    if wish is :print(order) {
      expect has_whole(screen, words.names(group, order.faces, " "))
    }
  }
}

test "nothing in the list of wishes is cut off, for any seed and family" (
  seed: Int,
  number: Number,
) {
  expect_nothing_cut_off(seed, number)
}

test "nor for a seed or a family's number of any length" {
  expect_nothing_cut_off(each(Int.min_value(), Int.max_value()), each(1, Int.max_value()))
  for digits in 1..=18 { expect_nothing_cut_off(Int(10).pow(digits) - 1, 1) }
}

test "Shift-Tab goes to the last wish, and Esc to none" {
  var player = Player.new(1, 1)
  _ = player.press("\x1b[Z")
  expect player.game.selected == 4
  _ = player.press(escape)
  expect player.game.selected is none
}

test "Shift-Tab goes back through the wishes that Tab went through" {
  var player = Player.new(1, each(1, 6)), screens = List<Text>()
  for _ in 0..=player.game.sitting.puzzle.wishes.size {
    screens.push(player.press(""))
    _ = player.press("\t")
  }

  for _, screen in reverse screens { expect player.press("\x1b[Z") == screen }
}

test "selecting a print marks its crop on the portrait" {
  var player = Player.new(1, 1)
  expect not player.press("\t").contains("┗")
  expect player.press("\t").contains("┗")
}

test "p leafs through every print, and then goes back to the studio" {
  var player = Player.new(each(0..4), 6)
  studio_screen = player.press("")
  var seen = ""
  for _ in page.print_sheets(player.game, :true_color) { seen.add(player.press("p")) }

  expect player.press("p") == studio_screen
  for wish in player.game.sitting.puzzle.wishes {
    if wish is :print(order) { expect seen.contains(order.title) }
  }
}

// The list of wishes has just these titles, and the sheets of prints have them in the same order.
fn expect_titles(seed: Int, number: Number, titles: [Str]) {
  var player = Player.new(seed, number)
  listed = player.press("").lines().filter_map(line => line.cut_text("Print: ").1)
  expect listed == titles

  var sheets = ""
  for _ in page.print_sheets(player.game, :true_color) { sheets.add(player.press("p")) }

  expect titles.all(title => sheets.count(title) == 1)
  expect titles.map(title => sheets.cut_text(title).0.size).is_sorted()
}

test "several newlyweds' prints are titled by name, in the list and on the sheets" {
  expect_titles(1, 6, [
    "The couple and baby",
    "Fanta and Karim",
    "Salif and Bintou",
    "Father and son",
  ])
  expect_titles(14, 5, ["Father and sons", "Madou and Mariam", "Moussa and Sali"])
}

test "a family's only such print is still The newlyweds" {
  var player = Player.new(6, 3)
  lines = player.press("").lines()
  at = lines.find_where(line => line.ends_with("Print: The newlyweds"))
    else panic("it's not listed")
  expect lines[at + 1].ends_with(" Rokia Moussa") and player.press("p").contains("The newlyweds")
}

test "whatever is pressed, nobody is lost and a photograph stays as it is" (choices: List<u8>) {
  var player = Player.new(4, 1)
  _ = player.press("")
  for choice in choices.first_items(100) {
    before = copy player.game
    events = player.session.active_events()
    player.session.send_event(events[choice % events.size])
    _ = player.press("")

    game = player.game
    sitters = game.preview().sitters
    expect sitters.map(it => it.person) == game.sitting.puzzle.arrival.sitters.map(it => it.person)
    expect Set.of(sitters.map(it => it.place)).size == sitters.size
    expect sitters.all(it => it.place.column < game.sitting.puzzle.width)
    if before.sitting.is_shot and before.number == game.number {
      expect game.sitting == before.sitting
    }
  }
}

type Steps = List<Step> where it.size <= 30
type EarlyNumber = Int where 1 <= it <= 6

test "whatever is played, the screen agrees with a plain model" (
  seed: u8,
  number: EarlyNumber,
  steps: Steps,
) {
  set_time_limit(120s)
  expect_model_agrees(seed, number, steps)
}

test "so does a day with a perfect portrait, a near miss and a look at the answer" {
  corner = Place { row: :step, column: 0 }
  expect_model_agrees(1960, each(1, 2, 3, 4, 5, 6), [
    :lead(0, corner),
    :see_prints,
    :press(:answer),
    :press(:no_or_next),
    :press(:esc),
    :solve,
    :move(0, corner),
    :press(:undo),
    :press(:shoot),
    :press(:shoot_then_yes),
    :press(:undo),
    :see_prints,
    :press(:no_or_next),
    :solve,
    :lead(4, corner),
    :press(:shoot_then_yes),
    :see_prints,
    :press(:answer),
    :see_prints,
    :press(:no_or_next),
    :press(:shoot_then_yes),
  ])
}

fn is_in_color(frame: Frame) -> Bool {
  frame.runs()
    .any(line => line.any(run => run.style.background is :rgb(red, _, blue) and blue > red))
}

test "the photograph is developed, but the studio and the perfect portraits are in color" {
  var player = Player.new(3, 1)
  expect is_in_color(player.frame_after(""))
  expect not is_in_color(player.frame_after("sy"))
  expect is_in_color(player.frame_after("a"))
  expect is_in_color(player.frame_after("i"))
  expect not is_in_color(player.frame_after("i"))
}

test "the hints and the family's number both fit above the wishes when the seed is long" {
  var player = Player.new(Int.min_value(), 4294967295)
  line = hints_shown(player.press("i"))
  expect line.starts_with("Family 4294967295 ") and line.ends_with(" 1 hint")
}
