// s, and then the answer and the next family.
import ./app { App }
import ./player { Player, escape, keys_to, swap_moussa_and_oumou }
import ./screens { plan_of, status_of }

test "README.md's first portrait goes as it says" {
  var player = Player.new(9, 1)
  arrival = player.press("")
  expect arrival.contains("1 of 5 wishes granted") and arrival.contains("Drissa [Inna]  Oumou")
  expect plan_of(arrival) == ["Moussa · Adja", "· · Fanta", "Drissa Inna Oumou", "Assa · ·"]
  expect player.press("hkk lljj kk hjjj ").contains("5 of 5 wishes granted")
  expect status_of(player.press("s")) == [
    "Click! \"I ni ce!\" The Diarra family thanks you, and will hang it by the door.",
    "Perfect portraits so far: 1 of 1.",
  ]
}

test "a perfect portrait is taken at once, and counted when the next family comes" {
  var player = Player.new(3, 1)
  expect player.solve().contains("Press s")
  expect player.press("s").contains("Perfect portraits so far: 1 of 1.")
  expect player.press("n").contains("Family 2, seed 3")
  expect player.game.sitting == App.new(3, 2).sitting
  expect player.press("sy").contains("Perfect portraits so far: 1 of 2.")
}

test "a flawed portrait is asked about, and n or Esc keeps the film" {
  var player = Player.new(3, 1)
  before = player.press("")
  expect player.press("s").contains("Take the picture?")
  expect player.press("l kj" + each("n", escape)) == before
}

test "a family is polite about two ungranted wishes, and goes across the river for four" {
  (keys, granted, reaction) = each(
    (swap_moussa_and_oumou, 3, "is polite about it, but they had hoped for more."),
    ("", 1, "will try the studio across the river next year."),
  )
  screen = Player.new(9, 1).press(keys + "sy")
  expect screen.contains("{granted} of 5 wishes granted")
  expect status_of(screen)[0] == "Click! The Diarra family {reaction}"
}

test "the camera takes what's on the screen, even in the middle of a move" {
  var player = Player.new(3, 2)
  _ = player.press(" {keys_to(player.place_of(1))}")
  seen = player.game.preview()
  _ = player.press("sy")
  expect player.game.sitting.is_shot and player.game.sitting.group == seen
}

test "shooting in the middle of a move takes the picture that's on the screen" {
  var game = App.new(3, 2)
  game.pick_or_place()
  game.move_cursor(if game.cursor.column == 0 { 1 } else { -1 }, 0)
  seen = game.preview()
  expect seen != game.sitting.group
  game.shoot()
  expect game.sitting.group == seen and game.preview() == seen
}

test "the answer and the next family both wait for the shot" {
  var player = Player.new(3, 2)
  before = player.press("")
  expect player.press("an") == before
  photo = player.press("sy")
  expect player.press("a").contains("7 of 7 wishes granted")
  expect player.press("a") == photo and player.game.perfect_shots == 0
}
