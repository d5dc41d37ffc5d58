test "shooting in the middle of a move takes the picture that's on the screen" {
  var game = App.new(3, 2)
  game.pick_or_place()
  game.move_cursor(if game.cursor.column == 0 { 1 } else { -1 }, 0)
  seen = game.preview()
  expect seen != game.sitting.group
  game.shoot()
  expect game.sitting.group == seen and game.preview() == seen
}
