// The cursor, and leading people from place to place.
import ./duet { Step, expect_model_agrees }
import ./player { Player, escape, keys_to }
import ./puzzle
import ./screens { status_of }
import ./studio { Place }

test "the plan names everyone, and marks the cursor" {
  var player = Player.new(1, each(1, 6))
  screen = player.press(keys_to(player.place_of(0)))
  sitters = player.game.sitting.group.sitters
  expect sitters.all(sitter => screen.contains(sitter.person.name))
  expect screen.contains("[{sitters[0].person.name}]")
}

test "the arrows move the cursor, which stops at the edges" {
  var player = Player.new(1, 1)
  _ = player.press("\x1b[C".repeat(9) + "\x1b[A".repeat(9))
  expect player.game.cursor == Place { row: :step, column: 2 }
  _ = player.press("\x1b[D".repeat(9) + "\x1b[B".repeat(9))
  expect player.game.cursor == Place { row: :mat, column: 0 }
}

test "an empty place has no verdict, and Space does nothing there" {
  var player = Player.new(9, 1)
  frame = player.frame_after("k")
  expect status_of(frame.text()) == ["An empty place on the floor.", ""]
  before = copy player.game
  expect player.frame_after(" ").runs() == frame.runs() and player.game == before
}

test "two people change places, and u changes them back" {
  var player = Player.new(1, 2)
  (a, b) = (player.place_of(0), player.place_of(1))
  _ = player.press("{keys_to(a)} {keys_to(b)}\r")
  expect player.place_of(0) == b and player.place_of(1) == a
  _ = player.press("u")
  expect player.game.sitting.group == player.game.sitting.puzzle.arrival
}

test "a move is shown while it's tried, and Esc or u calls it off" {
  var player = Player.new(1, 2)
  (a, b) = (player.place_of(0), player.place_of(1))
  before = player.press(keys_to(a))
  name = copy player.game.sitting.group.sitters[0].person.name
  expect player.press(" {keys_to(b)}").contains("«{name}»")
  expect player.game.preview().who_is_at(b) == 0 and player.place_of(0) == a
  expect player.press(each(escape, "u")) == before
}

test "while a move is tried, each wish is explained for where everyone would be" {
  var steps: List<Step> = [
    :solve,
    :lead(each(0, 2, 4), Place { row: each(:mat, :step), column: 0 }),
  ]
  steps.grow_by(13, :press(:tab))
  expect_model_agrees(1960, 6, steps)
}

test "a move that would be perfect isn't called that until it's made" {
  corner = Place { row: :step, column: 0 }
  babys_place = puzzle.generate(1960, 1).answer().sitters[4].place
  expect_model_agrees(1960, 1, [:solve, :move(4, corner), :lead(4, babys_place), :press(:space)])
}
