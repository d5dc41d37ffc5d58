// A Session runs the view with no terminal.
import extra/tui { Frame }
import ./duet { SmallWindow, Step, expect_model_agrees }
import ./player { Player, escape, keys_to }
import ./puzzle { Number }
import ./screens { has_whole, hints_shown }
import ./studio { Place }
import ./words

test "the plan names everyone, and marks the cursor" {
  var player = Player.new(1, each(1, 6))
  screen = player.press(keys_to(player.place_of(0)))
  sitters = player.game.sitting.group.sitters
  expect sitters.all(sitter => screen.contains(sitter.person.name))
  expect screen.contains("[{sitters[0].person.name}]")
}

test "the arrows move the cursor, which stops at the edges" {
  var player = Player.new(1, 1)
  _ = player.press("\x1b[C".repeat(9) + "\x1b[A".repeat(9))
  expect player.game.cursor == Place { row: :step, column: 2 }
  _ = player.press("\x1b[D".repeat(9) + "\x1b[B".repeat(9))
  expect player.game.cursor == Place { row: :mat, column: 0 }
}

test "two people change places, and u changes them back" {
  var player = Player.new(1, 2)
  (a, b) = (player.place_of(0), player.place_of(1))
  _ = player.press("{keys_to(a)} {keys_to(b)}\r")
  expect player.place_of(0) == b and player.place_of(1) == a
  _ = player.press("u")
  expect player.game.sitting.group == player.game.sitting.puzzle.arrival
}

test "a move is shown while it's tried, and Esc or u calls it off" {
  var player = Player.new(1, 2)
  (a, b) = (player.place_of(0), player.place_of(1))
  before = player.press(keys_to(a))
  name = copy player.game.sitting.group.sitters[0].person.name
  expect player.press(" {keys_to(b)}").contains("«{name}»")
  expect player.game.preview().who_is_at(b) == 0 and player.place_of(0) == a
  expect player.press(each(escape, "u")) == before
}

test "a window that's too small says so, and takes no key but q" {
  var player = Player.new(1, 1)
  player.session.resize(each((79, 24), (80, 23)))
  expect player.press("l ksi").contains("at least 80 by 24") and player.game == App.new(1, 1)
  _ = player.press("q")
  expect player.session.has_quit()
}

test "the shutter's question waits for the window to grow" {
  var player = Player.new(1960, 6)
  _ = player.press("s")
  _ = player.resize(70, 20)
  _ = player.press(each("y", "n", escape))
  expect player.resize(80, 24).contains("Take the picture?") and not player.game.sitting.is_shot
  _ = player.resize(70, 20)
  _ = player.press("q")
  expect player.session.has_quit()
}

test "a screen of any size can be drawn" (columns: u8, rows: u8) {
  var player = Player.new(1, 1)
  player.session.resize((Int(columns), Int(rows)))
  _ = player.press("")
}

test "the keys can grant every wish, and the list ticks them off" {
  var player = Player.new(2, each(1, 3, 6))
  count = player.game.sitting.puzzle.wishes.size
  before = player.press("")
  expect before.count("✓") == player.game.sitting.granted()
  expect before.count("✓") + before.count("✗") == count

  after = player.solve()
  expect after.count("✓") == count and after.contains("{count} of {count} wishes granted")
}

test "Tab explains each wish in turn, and none of the words are cut off" {
  var player = Player.new(each(0..8), 6)
  group = copy player.game.sitting.group
  for wish in copy player.game.sitting.puzzle.wishes {
    screen = player.press("\t")
    expect screen.contains(words.summary(wish, group))
    expect screen.contains(words.meaning(wish, group))
    if wish is :print(order) { expect screen.contains(words.names(group, order.faces, " ")) }
  }

  expect player.press("\t").contains(", the grandmother: ")
}

test "a long seed is shown in full" {
  var player = Player.new(1736423040123456789, 1)
  expect player.press("").contains("seed 1736423040123456789")
}

fn expect_nothing_cut_off(seed: Int, number: Number) {
  var player = Player.new(seed, number)
  screen = player.press("")
  (family, group) = (player.game.sitting.puzzle, player.game.sitting.group)
  expect has_whole(screen, "The {family.surname} family")
  expect has_whole(screen, "of {family.wishes.size} wishes granted")
  expect has_whole(screen, "Family {number}") and has_whole(screen, "seed {seed}")
  for wish in family.wishes {
    expect has_whole(screen, words.summary(wish, group))
    if wish is :print(order) {
      expect has_whole(screen, words.names(group, order.faces, " "))
    }
  }
}

test "nothing in the list of wishes is cut off, for any seed and family" (
  seed: Int,
  number: Number,
) {
  expect_nothing_cut_off(seed, number)
}

test "nor for a seed or a family's number of any length" {
  expect_nothing_cut_off(each(Int.min_value(), Int.max_value()), each(1, Int.max_value()))
  for digits in 1..=18 { expect_nothing_cut_off(Int(10).pow(digits) - 1, 1) }
}

test "Shift-Tab goes to the last wish, and Esc to none" {
  var player = Player.new(1, 1)
  _ = player.press("\x1b[Z")
  expect player.game.selected == 4
  _ = player.press(escape)
  expect player.game.selected is none
}

test "Shift-Tab goes back through the wishes that Tab went through" {
  var player = Player.new(1, each(1, 6)), screens = List<Text>()
  for _ in 0..=player.game.sitting.puzzle.wishes.size {
    screens.push(player.press(""))
    _ = player.press("\t")
  }

  for _, screen in reverse screens { expect player.press("\x1b[Z") == screen }
}

test "selecting a print marks its crop on the portrait" {
  var player = Player.new(1, 1)
  expect not player.press("\t").contains("┗")
  expect player.press("\t").contains("┗")
}

test "p leafs through every print, and then goes back to the studio" {
  var player = Player.new(each(0..4), 6)
  studio_screen = player.press("")
  var seen = ""
  for _ in page.print_sheets(player.game, :true_color) { seen.add(player.press("p")) }

  expect player.press("p") == studio_screen
  for wish in player.game.sitting.puzzle.wishes {
    if wish is :print(order) { expect seen.contains(order.title) }
  }
}

// The list of wishes has just these titles, and the sheets of prints have them in the same order.
fn expect_titles(seed: Int, number: Number, titles: [Str]) {
  var player = Player.new(seed, number)
  listed = player.press("").lines().filter_map(line => line.cut_text("Print: ").1)
  expect listed == titles

  var sheets = ""
  for _ in page.print_sheets(player.game, :true_color) { sheets.add(player.press("p")) }

  expect titles.all(title => sheets.count(title) == 1)
  expect titles.map(title => sheets.cut_text(title).0.size).is_sorted()
}

test "several newlyweds' prints are titled by name, in the list and on the sheets" {
  expect_titles(1, 6, [
    "The couple and baby",
    "Fanta and Karim",
    "Salif and Bintou",
    "Father and son",
  ])
  expect_titles(14, 5, ["Father and sons", "Madou and Mariam", "Moussa and Sali"])
}

test "a family's only such print is still The newlyweds" {
  var player = Player.new(6, 3)
  lines = player.press("").lines()
  at = lines.find_where(line => line.ends_with("Print: The newlyweds"))
    else panic("it's not listed")
  expect lines[at + 1].ends_with(" Rokia Moussa") and player.press("p").contains("The newlyweds")
}

test "a perfect portrait is taken at once, and counted when the next family comes" {
  var player = Player.new(3, 1)
  expect player.solve().contains("Press s")
  expect player.press("s").contains("Perfect portraits so far: 1 of 1.")
  expect player.press("n").contains("Family 2, seed 3")
  expect player.game.sitting == App.new(3, 2).sitting
  expect player.press("sy").contains("Perfect portraits so far: 1 of 2.")
}

test "a flawed portrait is asked about, and no keeps the film" {
  var player = Player.new(3, 1)
  before = player.press("")
  expect player.press("s").contains("Take the picture?")
  expect player.press("l kj" + each("n", escape)) == before
}

test "the camera takes what's on the screen, even in the middle of a move" {
  var player = Player.new(3, 2)
  _ = player.press(" {keys_to(player.place_of(1))}")
  seen = player.game.preview()
  _ = player.press("sy")
  expect player.game.sitting.is_shot and player.game.sitting.group == seen
}

test "the answer and the next family both wait for the shot" {
  var player = Player.new(3, 2)
  before = player.press("")
  expect player.press("an") == before
  photo = player.press("sy")
  expect player.press("a").contains("7 of 7 wishes granted")
  expect player.press("a") == photo and player.game.perfect_shots == 0
}

test "whatever is pressed, nobody is lost and a photograph stays as it is" (choices: List<u8>) {
  var player = Player.new(4, 1)
  _ = player.press("")
  for choice in choices.first_items(100) {
    before = copy player.game
    events = player.session.active_events()
    player.session.send_event(events[choice % events.size])
    _ = player.press("")

    game = player.game
    sitters = game.preview().sitters
    expect sitters.map(it => it.person) == game.sitting.puzzle.arrival.sitters.map(it => it.person)
    expect Set.of(sitters.map(it => it.place)).size == sitters.size
    expect sitters.all(it => it.place.column < game.sitting.puzzle.width)
    if before.sitting.is_shot and before.number == game.number {
      expect game.sitting == before.sitting
    }
  }
}

test "? shows how to play, and changes nothing" {
  var player = Player.new(1, 1)
  before = player.press("")
  expect before.contains("? help  q quit")
  expect player.press("?").contains("Every family can be given all that it wishes for.")
  expect player.press("lisy" + each("?", " ", escape)) == before
}

type Steps = List<Step> where it.size <= 30
type EarlyNumber = Int where 1 <= it <= 6

test "whatever is played, the screen agrees with a plain model" (
  seed: u8,
  number: EarlyNumber,
  steps: Steps,
) {
  set_time_limit(120s)
  expect_model_agrees(seed, number, steps)
}

test "so does a day with a perfect portrait, a near miss and a look at the answer" {
  corner = Place { row: :step, column: 0 }
  expect_model_agrees(1960, each(1, 2, 3, 4, 5, 6), [
    :lead(0, corner),
    :see_prints,
    :press(:answer),
    :press(:no_or_next),
    :press(:esc),
    :solve,
    :move(0, corner),
    :press(:undo),
    :press(:shoot),
    :press(:shoot_then_yes),
    :press(:undo),
    :see_prints,
    :press(:no_or_next),
    :solve,
    :lead(4, corner),
    :press(:shoot_then_yes),
    :see_prints,
    :press(:answer),
    :see_prints,
    :press(:no_or_next),
    :press(:shoot_then_yes),
  ])
}

test "while a move is tried, each wish is explained for where everyone would be" {
  var steps: List<Step> = [
    :solve,
    :lead(each(0, 2, 4), Place { row: each(:mat, :step), column: 0 }),
  ]
  steps.grow_by(13, :press(:tab))
  expect_model_agrees(1960, 6, steps)
}

test "a move that would be perfect isn't called that until it's made" {
  corner = Place { row: :step, column: 0 }
  babys_place = puzzle.generate(1960, 1).answer().sitters[4].place
  expect_model_agrees(1960, 1, [:solve, :move(4, corner), :lead(4, babys_place), :press(:space)])
}

test "a small window agrees with the model, whatever was going on when it shrank" {
  corner = Place { row: :step, column: 0 }
  expect_model_agrees(1960, 1, [
    each(Step.lead(0, corner), :move(0, corner), :solve),
    :press(each(:tab, :shoot, :start_over, :quit)),
    :shrink_and_press(SmallWindow { columns: 20, rows: 6 }, [
      each(:quit, :shoot_then_yes, :undo, :start_over),
      each(:yes, :no_or_next, :esc, :quit),
    ]),
  ])
}

fn is_in_color(frame: Frame) -> Bool {
  frame.runs()
    .any(line => line.any(run => run.style.background is :rgb(red, _, blue) and blue > red))
}

test "the photograph is developed, but the studio and the perfect portraits are in color" {
  var player = Player.new(3, 1)
  expect is_in_color(player.frame_after(""))
  expect not is_in_color(player.frame_after("sy"))
  expect is_in_color(player.frame_after("a"))
  expect is_in_color(player.frame_after("i"))
  expect not is_in_color(player.frame_after("i"))
}

test "the hints and the family's number both fit above the wishes when the seed is long" {
  var player = Player.new(Int.min_value(), 4294967295)
  line = hints_shown(player.press("i"))
  expect line.starts_with("Family 4294967295 ") and line.ends_with(" 1 hint")
}
