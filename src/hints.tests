// i: hints before the shot, and how near I came after it. assistant.tests has the search for them.
import ./duet { Step, expect_model_agrees }
import ./fixtures { as_planned }
import ./player { Player, escape, keys_to }
import ./screens { hints_shown, moves_remaining, plan_of, status_of }
import ./studio { Place }

fn suggests_swap(screen: Str, a: Str, b: Str) -> Bool {
  screen.contains("Hint: {a} and {b} swap.") or screen.contains("Hint: {b} and {a} swap.")
}

// Which of its two moves the first family of seed 9 is being told to make.
fn hinted(screen: Str) -> Str {
  if screen.contains("Hint: Adja goes to the mat's second place.") { return "Adja" }
  expect suggests_swap(screen, "Oumou", "Moussa")
  "Oumou"
}

test "i previews each of the two moves that are needed, and s then takes the picture" {
  var player = Player.new(9, 1)
  first = player.press("i")
  expect first.contains("2 moves remain to a perfect portrait, this one included.")
  expect not player.is_as_arrived() and player.game.sitting.moves.is_empty()

  second = player.press(" i")
  expect hinted(second) != hinted(first) and second.contains("1 move remains")
  expect hints_shown(second) == "2 hints"
  expect player.press("s").contains("Perfect portraits so far: 1 of 1, 1 with help.")
  expect player.game.preview() == as_planned(player.game.preview(), fixtures.two_moves_on)

  // The next family starts with none, and only a perfect portrait counts as helped.
  expect hints_shown(player.press("n")) == ""
  expect player.press("i{escape}sy").contains("Perfect portraits so far: 1 of 2, 1 with help.")
}

test "a hint can be declined, repeated, made and undone" {
  var player = Player.new(9, 1)
  first = player.press("i")
  declined = player.press(escape)
  expect not declined.contains("Hint:") and player.is_as_arrived()
  expect hints_shown(first) == "1 hint" and hints_shown(declined) == "1 hint"
  expect player.press("i") == first and player.press("i") == first
  expect hints_shown(player.press(" u")) == "1 hint" and player.is_as_arrived()
  again = player.press("i")
  expect hints_shown(again) == "2 hints" and moves_remaining(again) == 2
}

test "a hint doesn't count again after keys that make no move and undo none" {
  var player = Player.new(9, 1)
  first = player.press("i")
  expect player.press(each("u", "uu", "hk", "{escape}  ", "{escape}sn", "pp", "??") + "i") == first
}

test "being told that nobody needs to move isn't help, but a declined hint is" {
  var player = Player.new(9, 1)
  is_helped = each(false, true)
  if is_helped { _ = player.press("i" + escape) }
  _ = player.arrange(fixtures.two_moves_on)
  expect hints_shown(player.press("i")) == if is_helped { "1 hint" } else { "" }
  tally = if is_helped { "1 of 1, 1 with help." } else { "1 of 1." }
  expect player.press("s").contains("Perfect portraits so far: {tally}")
}

test "a hint is given over a selected wish, and the arrows lead that person elsewhere" {
  var player = Player.new(9, 1)
  expect moves_remaining(player.press("\ti")) == 2
  hint = player.game.standing_hint() else panic("there's no hint")
  screen = player.press(if hint.move.to.column == 0 { "l" } else { "h" })
  expect player.game.leading_from == hint.move.from and player.game.cursor != hint.move.to
  expect not screen.contains("Hint:") and screen.contains("Nobody's head or headwear may")
}

test "once every wish is granted, nobody needs to move, and that's said until the next key" {
  var player = Player.new(9, 1)
  _ = player.arrange(fixtures.two_moves_on)
  before = player.press("hhjjj" + each("", "\t"))
  screen = player.press(each("i", "ii", " ki"))
  expect screen.contains("nobody needs to move") and not screen.contains("Hint:")
  expect player.press("") == screen and player.press("h") == before
}

test "i calls off the move that's being tried, and makes none" {
  var player = Player.new(9, 1)
  expect player.press(" k").contains("«Inna»")
  screen = player.press("i")
  expect screen == Player.new(9, 1).press("i") and moves_remaining(screen) == 2
  _ = player.press(escape + "q")
  expect player.session.has_quit()
}

test "i does nothing on the help or the prints, or during a question" {
  var player = Player.after_one_move()
  screen = player.press(each("?", "p", "s", "q"))
  before = copy player.game
  expect player.press("i") == screen and player.game == before
}

test "the help and the line of keys mention i" {
  var player = Player.new(9, 1)
  expect player.press(each("", " ")).lines()[23].contains("  i hint")
  expect player.press("?").contains("ask the assistant")
}

test "a hint builds on my work, though the answer is 17 moves away" {
  var player = Player.new(1960, 6)
  expect player.arrange(fixtures.nearly_perfect).contains("12 of 13 wishes granted")
  screen = player.press("i")
  expect suggests_swap(screen, "Inna", "Siaka") and moves_remaining(screen) == 1

  (adama, diaba) = (Place { row: :step, column: 2 }, Place { row: :mat, column: 0 })
  later = player.press("{escape}{keys_to(adama)} {keys_to(diaba)} i")
  expect suggests_swap(later, "Inna", "Siaka") or suggests_swap(later, "Adama", "Diaba")
  expect moves_remaining(later) == 2
}

// Presses i and Space until the portrait is perfect, and returns the screen that each hint was on.
fn Player.follow_hints(edit self) -> List<Text> {
  var screens = List<Text>()
  while not @game.sitting.is_perfect() {
    screen = @press("i")
    left = moves_remaining(screen) else panic("there's no hint in {screen}")
    if screens.last() is some(last) { expect moves_remaining(last) == left + 1 }
    screens.push(screen)
    _ = @press(" ")
  }

  screens
}

test "hints lead the largest family to a perfect portrait, the same way every time" {
  set_time_limit(120s)
  var player = Player.new(1960, 6)
  screens = player.follow_hints()
  expect moves_remaining(screens[0]) == screens.size and screens.size <= 15
  expect player.press("").contains("13 of 13 wishes granted")
  expect Player.new(1960, 6).follow_hints() == screens
}

test "a hint's number falls if its move is made by hand, from the other end" {
  set_time_limit(120s)
  var player = Player.new(1960, 3)
  var left = moves_remaining(player.press("i")) else panic("there's no hint")
  while left > 1 {
    move = player.game.standing_hint()?.move else panic("there's no hint")
    is_swap = player.game.sitting.group.who_is_at(move.to) is not none
    (from, to) = if is_swap { (move.to, move.from) } else { (move.from, move.to) }
    left -= 1
    expect moves_remaining(player.press("{escape}{keys_to(from)} {keys_to(to)} i")) == left
  }
}

test "the model agrees with each hint, down to the last" {
  set_time_limit(120s)
  var steps: List<Step> = [:press(:tab)]
  steps.grow_by(16, :take_hint)
  steps.extend([:press(:shoot), :press(:no_or_next), :solve, :press(:shoot)])
  expect_model_agrees(1960, each(1, 3, 6), steps)
}

test "after an imperfect shot, i shows how near I came, and changes nothing" {
  var player = Player.new(9, 1)
  question = player.press("s")
  expect player.press("i") == question
  photograph = player.press("y")
  expect photograph.contains("1 of 5 wishes granted") and hints_shown(photograph) == ""
  expect photograph.contains("Perfect portraits so far: 0 of 1.")

  near = player.press("i")
  expect plan_of(near) == ["Oumou* · ·", "· · Fanta", "Drissa Inna Moussa*", "Assa Adja* ·"]
  expect near.contains("5 of 5 wishes granted") and near.contains("You were 2 moves away")

  answer = player.press("a")
  expect plan_of(answer)[0].contains("Drissa") and not answer.contains("*")
  expect player.press("i") == near and player.press("i") == photograph
}

test "how near I came is said over a selected wish until any key, even one that does nothing" {
  var player = Player.new(9, 1)
  how_near = "You were 2 moves away from this perfect portrait."
  expect status_of(player.press("sy\ti"))[0] == how_near
  expect status_of(player.press("x"))
    == ["Nobody's head or headwear may reach past the chin of someone behind them.", "Granted."]
  expect status_of(player.press(escape))[0] == how_near
}

test "after a perfect shot, i only says that nobody needed to move" {
  var player = Player.new(9, 1)
  _ = player.solve()
  before = player.press("s" + each("", "a", "\t")).lines().map(line => "{line}")
  after = player.press("i").lines().map(line => "{line}")
  expect after[..21] == before[..21] and after[21].contains("nobody needed to move")
  expect after[22] == "Perfect portraits so far: 1 of 1."
}

test "in the assistant's portrait, the cursor can be seen among the stars, and covers none" {
  set_time_limit(120s)
  var player = Player.new(1960, 6)
  screen = player.press("syi")
  expect screen.lines()[23].contains("i your photograph")
  for place in studio.all_places(6) {
    frame = player.frame_after(keys_to(place))
    expect frame.text() == screen
    expect frame.runs()[20 - Int(place.row)].any(run => run.style.reverse)
  }
}

test "after the shot, i shows where the hints would have led, whether or not I had taken some" {
  set_time_limit(120s)
  var steps = List.filled(each(0, 2), Step.take_hint)
  steps.extend([
    each(Step.press(:esc), :move(0, Place { row: :step, column: 0 })),
    :press(:shoot_then_yes),
    :press(:tab),
    :press(:assistant),
    :press(:tab),
    :see_prints,
    :press(:answer),
    :press(:assistant),
    :press(:assistant),
    :press(:assistant),
    :press(:no_or_next),
  ])

  expect_model_agrees(1960, each(3, 6), steps)
}
