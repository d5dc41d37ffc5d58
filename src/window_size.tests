// Windows that are larger or smaller than the page. q's and r's own files have what they do there.
import extra/tui { Frame }
import ./app { App }
import ./duet { SmallWindow, Step, expect_model_agrees }
import ./player { Player, escape }
import ./studio { Place }

test "in a larger window, the page is in the middle" {
  var player = Player.new(9, 1)
  var expected = Frame.new((101, 31))
  expected.put_frame(10, 3, player.frame_after(""))
  player.session.resize((101, 31))
  expect player.frame_after("").runs() == expected.runs()
}

test "a window that's too small says so, and takes no key but q" {
  var player = Player.new(1, 1)
  player.session.resize(each((79, 24), (80, 23)))
  expect player.press("l ksi").contains("at least 80 by 24") and player.game == App.new(1, 1)
  _ = player.press("q")
  expect player.session.has_quit()
}

test "the shutter's question waits for the window to grow" {
  var player = Player.new(1960, 6)
  _ = player.press("s")
  _ = player.resize(70, 20)
  _ = player.press(each("y", "n", escape))
  expect player.resize(80, 24).contains("Take the picture?") and not player.game.sitting.is_shot
  _ = player.resize(70, 20)
  _ = player.press("q")
  expect player.session.has_quit()
}

test "a screen of any size can be drawn" (columns: u8, rows: u8) {
  var player = Player.new(1, 1)
  player.session.resize((Int(columns), Int(rows)))
  _ = player.press("")
}

test "a small window agrees with the model, whatever was going on when it shrank" {
  corner = Place { row: :step, column: 0 }
  expect_model_agrees(1960, 1, [
    each(Step.lead(0, corner), :move(0, corner), :solve),
    :press(each(:tab, :shoot, :start_over, :quit)),
    :shrink_and_press(SmallWindow { columns: 20, rows: 6 }, [
      each(:quit, :shoot_then_yes, :undo, :start_over),
      each(:yes, :no_or_next, :esc, :quit),
    ]),
  ])
}
