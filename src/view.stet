// What the screen shows, and what each key does.
import extra/term_ui as ui
import extra/tui { Frame, Key, Style }
import ./app { App }
import ./plan
import ./portrait
import ./studio

// The game is laid out on a page of this size, in the middle of the terminal.
const page_columns = 80
const page_rows = 24

const studio_left = 6
const plan_top = portrait.rows
const help_line = 23

data Direction { arrow: Key, letter: Char, right: i8 = 0, back: i8 = 0 }

const directions = [
  Direction { arrow: :left, letter: 'h', right: -1 },
  Direction { arrow: :down, letter: 'j', back: -1 },
  Direction { arrow: :up, letter: 'k', back: 1 },
  Direction { arrow: :right, letter: 'l', right: 1 },
]

// This runs again after every key, so change the state only inside a handler.
pub fn show(edit game: App) {
  ui.with_size((columns, rows) => {
    // Nothing is played blind, since a shot can't be taken back.
    if columns < page_columns or rows < page_rows {
      ui.text("Make the window at least {page_columns} by {page_rows}, or press q to quit.")
      if pressed('q') { ui.quit() }
      return
    }

    ui.canvas((edit frame) => {
      frame.put_frame((columns - page_columns) / 2, (rows - page_rows) / 2, page(game))
    })

    handle_keys(edit game)
  })
}

fn pressed(letter: Char) -> Bool { ui.is_pressed(:char(letter)) }

fn handle_keys(edit game: App) {
  for direction in directions {
    if ui.is_pressed(direction.arrow) or pressed(direction.letter) {
      game.move_cursor(direction.right, direction.back)
    }
  }

  if pressed(' ') or ui.is_pressed(:enter) { game.pick_or_place() }
  if ui.is_pressed(:escape) { game.cancel() }
  if pressed('u') { game.undo() }
  if pressed('q') { ui.quit() }
}

fn page(game: App) -> Frame {
  var frame = Frame.new((page_columns, page_rows))
  group = game.preview()
  unused = studio.max_width - game.sitting.puzzle.width
  left = studio_left + unused * portrait.place_width / 2
  picture = portrait.draw(group, game.sitting.puzzle.width, game.sitting.puzzle.wishes)
  picture.put_on(edit frame, left - portrait.margin, 0)
  plan.draw(edit frame, left, plan_top, game, group)
  frame.put(0, help_line, key_help(game), Style { dim: true })
  frame
}

fn key_help(game: App) -> Str {
  if game.leading_from is not none {
    return "Arrows try a place  Space place or swap  Esc go back"
  }

  "Arrows move  Space pick  u undo  q quit"
}
