// Plays the game by its keys, with no terminal. screens.tests reads what it then shows.
import extra/term_ui as ui
import extra/tui { Frame }
import ./app { App }
import ./fixtures { as_planned }
import ./puzzle { Number }
import ./studio { Arrangement, Place }
import ./view

pub const escape = "\x1b"

pub data Player { game: App, session: ui.Session }

pub fn Player.new(seed: Int, number: Number) -> Player {
  Player { game: App.new(seed, number), session: ui.Session.new((80, 24)) }
}

// Returns the text on the screen after these keys.
pub fn Player.press(edit self, keys: Str) -> Text { @frame_after(keys).text() }

pub fn Player.frame_after(edit self, keys: Str) -> Frame {
  @session.send_keys(keys, uses_alt: false)
  edit game = @game
  @session.render((edit provider) => with ui.View = edit provider {
    view.show(edit game, :true_color)
  })
}

// Returns the text on the screen once the window has this size.
pub fn Player.resize(edit self, columns: Int, rows: Int) -> Text {
  @session.resize((columns, rows))
  @press("")
}

pub fn Player.place_of(self, who: Size) -> Place { @game.sitting.group.sitters[who].place }

pub fn Player.is_as_arrived(self) -> Bool { @game.preview() == @game.sitting.puzzle.arrival }

// Returns keys that reach this place from anywhere, by way of the front left corner.
pub fn keys_to(place: Place) -> Text {
  "hhhhhjjj" + "l".repeat(place.column) + "k".repeat(Int(place.row))
}

// Returns the screen once everyone has been led to their place in the goal.
fn Player.lead_everyone(edit self, goal: Arrangement) -> Text {
  for who, sitter in goal.sitters {
    _ = @press("{keys_to(@place_of(who))} {keys_to(sitter.place)} ")
  }

  @press("")
}

pub fn Player.solve(edit self) -> Text { @lead_everyone(@game.sitting.puzzle.answer()) }

pub fn Player.arrange(edit self, plan: Str) -> Text {
  @lead_everyone(as_planned(@game.sitting.group, plan))
}

// Assa and Karim have changed places.
pub fn Player.after_one_move() -> Player {
  var player = Player.new(1960, 6)
  _ = player.press(" l ")
  player
}

// These are for the first family of seed 9, whose portrait is perfect after the first two moves.
pub const swap_moussa_and_oumou = "hhjjjkkk lljj "
pub const lead_adja_to_the_mat = "llkkk hjjj"
pub const move_fanta_to_the_mat = "llkkkj jj "

// What a generated game may press.
pub table Stroke      | keys: Str {
  left                | "h"
  right               | "l"
  up                  | "k"
  down                | "j"
  space               | " "
  enter               | "\r"
  esc                 | "\x1b"
  tab                 | "\t"
  undo                | "u"
  start_over          | "r"
  start_over_then_yes | "ry"
  shoot               | "s"
  yes                 | "y"
  shoot_then_yes      | "sy"
  no_or_next          | "n"
  answer              | "a"
  assistant           | "i"
  quit                | "q"
}

// One key of a longer game, with the screen that it was pressed on.
pub data Keypress { key: Char, screen: Text, before: App, after: App, has_quit: Bool }

// Plays the first 40 strokes, or until the game quits. Those that are paired with true are pressed
// in the small window.
pub fn Player.play_while_resizing(
  edit self,
  strokes: [(Stroke, Bool)],
  small_window: (Int, Int),
) -> List<Keypress> {
  var presses = List<Keypress>()
  for (stroke, is_small) in strokes.first_items(40) {
    (columns, rows) = if is_small { small_window } else { (80, 24) }
    var screen = @resize(columns, rows)
    for key in stroke.keys.chars {
      before = copy @game
      pressed_on = replace(edit screen, @press("{key}"))
      has_quit = @session.has_quit()
      presses.push(Keypress { key, screen: pressed_on, before, after: @game, has_quit })
      if has_quit { return presses }
    }
  }

  presses
}
