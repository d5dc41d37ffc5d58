// ?, which shows how to play.
import ./player { Player, escape }

test "? shows how to play, and changes nothing" {
  var player = Player.new(1, 1)
  before = player.press("")
  expect before.contains("? help  q quit")
  expect player.press("?").contains("Every family can be given all that it wishes for.")
  expect player.press("lisy" + each("?", " ", escape)) == before
}
