// r, and its question.
import ./duet { Step, expect_model_agrees }
import ./player {
  Player, Stroke, escape, keys_to, lead_adja_to_the_mat, move_fanta_to_the_mat,
  swap_moussa_and_oumou,
}
import ./screens { asks_to_start_over, hints_shown, moves_remaining, plan_of }
import ./studio { Place }

test "r asks, and y brings back the first screen, with nothing to undo or to lose" {
  var player = Player.new(9, 1)
  first = player.frame_after("").runs()
  question = player.press(swap_moussa_and_oumou + move_fanta_to_the_mat + "\tr")
  expect asks_to_start_over(question)
  expect plan_of(question) == ["Oumou · Adja", "· · ·", "Drissa Inna Moussa", "Assa · Fanta"]
  expect player.frame_after("y").runs() == first and player.frame_after("u").runs() == first
  _ = player.press("q")
  expect player.session.has_quit()
}

test "n or Esc to Start over? keeps my moves, and once they're undone r doesn't ask" {
  var player = Player.new(9, 1)
  first = player.press("")
  swapped = player.press(swap_moussa_and_oumou)
  expect swapped.contains("3 of 5 wishes granted")
  expect player.press("rn") == swapped and player.press("r" + escape) == swapped
  expect player.press("u").contains("[Moussa]") and player.is_as_arrived()
  expect player.press("r") == first and first.contains("[Inna]")
}

test "r doesn't ask about a move that's only being tried" {
  var player = Player.new(9, 1)
  first = player.frame_after("").runs()
  expect player.press("\t k").contains("«Inna»") and player.game.selected == 0
  expect player.frame_after("r").runs() == first
}

test "r asks about moves that cancel out, since they haven't been undone" {
  var player = Player.new(9, 1)
  screen = player.press(swap_moussa_and_oumou.repeat(2) + "r")
  expect player.is_as_arrived() and asks_to_start_over(screen)
}

test "n to Start over? leaves a move being tried, and after y the portrait can still be perfect" {
  var player = Player.new(9, 1)
  first = player.press("")
  trying = player.press(swap_moussa_and_oumou + lead_adja_to_the_mat)
  expect trying.contains("«Adja»") and trying.contains("5 of 5 wishes granted")
  expect player.press("rn") == trying
  expect player.press("ry") == first and first.contains("1 of 5 wishes granted")
  _ = player.press(swap_moussa_and_oumou + lead_adja_to_the_mat + " ")
  expect player.press("s").contains("Perfect portraits so far: 1 of 1.")
}

test "it's the same family however often I start over, and earlier portraits still count" {
  var player = Player.new(9, 1)
  arrived = player.press(swap_moussa_and_oumou + lead_adja_to_the_mat + " sn")
  expect arrived.contains("The Keïta family") and arrived.contains("Family 2, seed 9")
  expect arrived.contains("1 of 7 wishes granted")

  sitters = copy player.game.sitting.group.sitters
  [a, b] = sitters.filter(it => it.person.name is "Mariam" | "Sali") else panic("they aren't here")
  for _ in 0..3 {
    expect asks_to_start_over(player.press("{keys_to(a.place)} {keys_to(b.place)} r"))
    expect player.press("y") == arrived
  }

  expect player.press("sy").contains("Perfect portraits so far: 1 of 2.")
}

test "r does nothing on the help or the prints, during a question, or in a small window" {
  var player = Player.new(9, 1)
  _ = player.press(each(swap_moussa_and_oumou, "\t k") + each("?", "p", "s", "q", "r", ""))
  if player.game.screen is :studio and player.game.question is none { _ = player.resize(60, 20) }
  (screen, before) = (player.press(""), copy player.game)
  expect player.press("r") == screen and player.game == before
}

test "Start over? takes no other key, and waits for the window to grow" {
  var player = Player.new(9, 1)
  first = player.press("")
  question = player.press(swap_moussa_and_oumou + "r")
  before = copy player.game
  for key in "suqipa?hk\t\r ".chars {
    expect player.press("{key}") == question and player.game == before
  }

  expect player.resize(60, 20).contains("Make the window at least 80 by 24")
  _ = player.press(each("y", "n", escape))
  expect player.resize(80, 24) == question and player.game == before
  expect player.press("y") == first
}

test "r doesn't bring back the film, or change the photograph or the tally" {
  var player = Player.new(9, 1)
  _ = player.press(each("sy", "{swap_moussa_and_oumou}sy", "i is"))
  (screen, before) = (player.press(each("", "a", "i") + "\tl"), copy player.game)
  expect before.sitting.is_shot
  for key in ["r", "y"] { expect player.press(key) == screen and player.game == before }
}

test "starting over doesn't make a hinted portrait pass for one that had no help" {
  var player = Player.new(9, 1)
  expect hints_shown(player.press(each("ir", "i ry"))) == "1 hint" and player.is_as_arrived()
  _ = player.press(swap_moussa_and_oumou + lead_adja_to_the_mat + " ")
  expect player.press("s").contains("Perfect portraits so far: 1 of 1, 1 with help.")
}

test "a hint counts again after starting over, but only if that took back a move" {
  var player = Player.new(9, 1)
  first = player.press("i")
  expect player.press("ri") == first
  again = player.press(" iryi")
  expect hints_shown(again) == "3 hints" and moves_remaining(again) == 2
}

test "the help mentions r" {
  lines = Player.new(9, 1).press("?").lines().map(line => "{line}")
  expect lines.any(
    line => line.starts_with("Esc, u, r ") and line.ends_with("start the family over")
  )
}

test "the model agrees about starting over among hints, and hints then lead to a perfect portrait" {
  set_time_limit(120s)
  var steps: List<Step> = [
    :press(:tab),
    each(Step.press(:assistant), :take_hint, :move(0, Place { row: :step, column: 0 }), :solve),
    :press(:assistant),
    :press(:start_over),
    :press(:no_or_next),
    :press(:start_over_then_yes),
  ]
  steps.grow_by(12, :take_hint)
  steps.extend([
    :press(:shoot),
    :press(:start_over_then_yes),
    :press(:no_or_next),
    :press(:start_over),
  ])
  expect_model_agrees(1960, each(1, 3), steps)
}

test "only u, and y to a Start over? that's on the screen, ever take a move back" (
  strokes: List<(Stroke, Bool)>,
) {
  set_time_limit(120s)
  var player = Player.new(9, 1)
  _ = player.press(swap_moussa_and_oumou)
  for press in player.play_while_resizing(strokes, (60, 20)) {
    if press.has_quit or press.after.number != press.before.number { continue }
    if press.screen.contains("Start over?") and press.key == 'y' {
      expect press.after.preview() == press.after.sitting.puzzle.arrival
    } else if press.key != 'u' {
      earlier = press.before.sitting.moves
      expect press.after.sitting.moves.first_items(earlier.size) == earlier[..]
    }
  }
}
