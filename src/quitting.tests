// q, and its question, in a window of any size. main.tests has Ctrl-C and signals.
import extra/term_ui as ui
import ./app { App }
import ./duet { SmallWindow, expect_model_agrees }
import ./player { Player, Stroke, escape, keys_to }
import ./screens { asks_to_start_over, has_whole_quit_question, moves_warning, tally_warning }

test "starting at a later family is no tally, so q quits at once" {
  var player = Player.new(9, 3)
  _ = player.press("q")
  expect player.session.has_quit()
}

test "q asks first if moves would be lost, in the studio, the prints or the help" {
  var player = Player.new(3, 2)
  _ = player.press(" {keys_to(player.place_of(1))} " + each("", "p", "?"))
  expect player.press("q").contains("Close the studio?")
  _ = player.press("n")
  expect not player.session.has_quit()
  _ = player.press("qy")
  expect player.session.has_quit()
}

test "after a perfect portrait q asks, and the n that answers doesn't call the next family" {
  var player = Player.new(9, 1)
  photograph = player.press("i i s")
  question = player.press("q")
  expect question.lines()[21] == tally_warning and has_whole_quit_question(question, tally_warning)
  expect player.press("n") == photograph and photograph.contains("The Diarra family")
  expect photograph.contains("Perfect portraits so far: 1 of 1, 1 with help.")
  expect player.press("n").contains("The Keïta family")
  expect has_whole_quit_question(player.press("q"), tally_warning) and not player.session.has_quit()
  _ = player.press("y")
  expect player.session.has_quit()
}

test "after an imperfect portrait q asks, and its question can be read and answered at 20 by 6" {
  var player = Player.new(9, 1)
  expect has_whole_quit_question(player.press("syaq"), tally_warning)
  expect player.press(escape).contains("This is how the family had pictured it.")
  _ = player.resize(20, 6)
  expect has_whole_quit_question(player.press("q"), tally_warning) and not player.session.has_quit()
  _ = player.press("y")
  expect player.session.has_quit()
}

test "n or Esc to q keeps the portrait that was showing, and the wish or the move being tried" {
  var player = Player.new(9, 1)
  before = player.frame_after("sy" + each("", "a", "i", "\t\t", "a\t\t", "n k")).runs()
  _ = player.press(each("", "p", "?"))
  _ = if each(true, false) { player.resize(20, 6) } else { player.resize(80, 24) }
  expect has_whole_quit_question(player.press("q"), tally_warning)
  _ = player.press(each("n", escape))
  player.session.resize((80, 24))
  expect player.frame_after("").runs() == before and not player.session.has_quit()
}

test "q warns of moves while there are any, and a tally doesn't make r ask" {
  var player = Player.new(9, 1)
  expect has_whole_quit_question(player.press("syni q"), moves_warning)
  expect has_whole_quit_question(player.press("nuq"), tally_warning)
  expect not asks_to_start_over(player.press("nr")) and player.game.question is none
}

test "q asks in a small window, and n or Esc goes back to waiting" {
  var player = Player.after_one_move()
  before = player.press("")
  _ = player.resize(70, 20)
  screen = player.press("q")
  expect not player.session.has_quit() and has_whole_quit_question(screen)
  expect player.press(each("n", escape)).contains("Make the window at least 80 by 24")
  expect player.resize(80, 24) == before and before.contains("Karim [Assa]")
  expect player.press("u").contains("[Assa]  Karim")
}

test "q's question stays through a resize, and can be read and answered at 20 by 6" {
  var player = Player.after_one_move()
  _ = player.press("q")
  expect has_whole_quit_question(player.resize(20, 6))
  _ = player.press("y")
  expect player.session.has_quit()
}

test "the parts of q's question run together in 4 lines, and have a line each in 5" {
  var player = Player.new(9, 1)
  _ = player.press("sy")
  _ = player.resize(40, 4)
  expect player.press("q").trim().lines()
    == ["Today's portraits won't be kept. Close", "the studio? y yes  n no"]
  expect player.resize(40, 5).trim().lines() == [tally_warning, "Close the studio?", "y yes  n no"]
}

test "in a small window, q's question takes the place of the shutter's" {
  var player = Player.after_one_move()
  before = player.press("")
  _ = player.press("s")
  _ = player.resize(70, 20)
  _ = player.press("qn")
  expect not player.session.has_quit()
  expect player.resize(80, 24) == before and not player.game.sitting.is_shot
}

test "the model agrees after q quits from under the shutter's question" {
  window = SmallWindow { columns: 20, rows: 6 }
  expect_model_agrees(0, 1, [:press(:shoot), :shrink_and_press(window, [:quit]), :see_prints])
}

// The first key comes right behind the resize, before the screen has been drawn again.
fn expect_no_harm(take game: App, columns: Int, rows: Int, keys: [Char]) {
  var player = Player { game, session: ui.Session.new((80, 24)) }
  var is_asking = has_whole_quit_question(player.press(""))
  player.session.resize((columns, rows))
  for key in keys {
    screen = player.press("{key}")
    if player.game.sitting.is_shot {
      expect columns >= 80 and rows >= 24
      return
    }

    expect player.session.has_quit() == (is_asking and key == 'y')
    if player.session.has_quit() { return }
    is_asking = player.game.question == :quit
    if columns >= 20 and rows >= 6 { expect has_whole_quit_question(screen) == is_asking }
  }
}

test "at any size, q loses no move unasked and no shot is taken unseen" {
  set_time_limit(120s)
  var player = Player.new(3, 1)
  is_perfect = each(true, false)
  _ = if is_perfect { player.solve() } else { player.press(" k ") }
  _ = player.press(each("", "p", "?", " ", "q", if is_perfect { "\t" } else { "s" }))
  expect player.game.has_moves_to_lose()

  for (columns, rows) in [(0, 0), (1, 1), (20, 6), (79, 24), (80, 23), (80, 24), (200, 60)] {
    for first in "qsyn\x1b\r".chars {
      for second in "qsy".chars { expect_no_harm(player.game, columns, rows, [first, second]) }
    }
  }
}

test "q never throws the tally away unasked, whatever is pressed and however the window changes" (
  strokes: List<(Stroke, Bool)>,
) {
  set_time_limit(120s)
  var player = Player.new(9, 1)
  _ = player.press("sy")
  for press in player.play_while_resizing(strokes, (20, 6)) {
    expect press.has_quit == (press.screen.contains("Close the studio?") and press.key == 'y')
  }
}
