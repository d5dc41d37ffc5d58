// Puts the page on the screen, and says what each key does.
import colors { ColorSupport }
import extra/term_ui as ui
import extra/tui { Key }
import ./app { App, Question }
import ./layout
import ./page
import ./small_window

data Direction { arrow: Key, letter: Char, right: i8 = 0, back: i8 = 0 }

const directions = [
  Direction { arrow: :left, letter: 'h', right: -1 },
  Direction { arrow: :down, letter: 'j', back: -1 },
  Direction { arrow: :up, letter: 'k', back: 1 },
  Direction { arrow: :right, letter: 'l', right: 1 },
]

// This runs again after every key, so change the state only inside a handler.
pub fn show(edit game: App, palette: ColorSupport) {
  // App's claims are about its methods, so a key that began a new game would get around them.
  claim never uses App.new except [App.call_next_family]

  // Nor can a key start over without going by way of the question.
  claim never uses App.start_over except [App.start_over_or_ask, handle_answer]

  // The same goes for quitting.
  claim never uses ui.quit except [quit_or_ask, handle_answer]

  ui.with_size((columns, rows) => {
    if columns < layout.columns or rows < layout.rows {
      ui.styled_text(small_window.message(game, rows))
      return handle_small_window_keys(edit game)
    }

    ui.canvas((edit frame) => {
      frame.put_frame(
        (columns - layout.columns) / 2,
        (rows - layout.rows) / 2,
        page.draw(game, palette),
      )
    })

    handle_keys(edit game, palette)
  })
}

fn handle_keys(edit game: App, palette: ColorSupport) {
  if game.question is some(question) { return handle_answer(edit game, question) }
  match game.screen {
    :studio => handle_studio_keys(edit game)
    :prints(sheet) => handle_prints_keys(edit game, sheet, palette)
    :help => if pressed('?') or ui.is_pressed(:escape) or pressed_space_or_enter() {
      game.screen = :studio
    }
  }

  if pressed('q') { quit_or_ask(edit game) }
}

// Nothing is played blind, since a shot can't be taken back. So every question but q's has to wait.
fn handle_small_window_keys(edit game: App) {
  if game.question == :quit { return handle_answer(edit game, :quit) }
  if pressed('q') { quit_or_ask(edit game) }
}

fn quit_or_ask(edit game: App) {
  // With a shot taken or a move to undo, it asks. Otherwise it quits at once.
  claim if old game.shots > 0 or (old game.sitting.moves).size > 0 {
    ui.quit never called and game.question == :quit and game.screen is :studio
  } else {
    ui.quit called
  }

  if game.has_moves_or_tally_to_lose() {
    (game.screen, game.question) = (:studio, :quit)
  } else {
    ui.quit()
  }
}

fn handle_answer(edit game: App, question: Question) {
  if pressed('n') or ui.is_pressed(:escape) { game.question = none }
  if pressed('y') {
    game.question = none
    match question {
      :shoot => game.shoot()
      :start_over => game.start_over()
      :quit => ui.quit()
    }
  }
}

fn pressed(letter: Char) -> Bool { ui.is_pressed(:char(letter)) }

fn pressed_space_or_enter() -> Bool { pressed(' ') or ui.is_pressed(:enter) }

fn handle_studio_keys(edit game: App) {
  // The assistant's reply lasts until the next key, even one that does nothing else. So this sees
  // each key first, and returns false to pass it on to the handlers below.
  ui.intercept_keys(_ => {
    game.dismiss_reply()
    false
  })

  for direction in directions {
    if ui.is_pressed(direction.arrow) or pressed(direction.letter) {
      game.move_cursor(direction.right, direction.back)
    }
  }

  if pressed_space_or_enter() { game.pick_or_place() }
  if ui.is_pressed(:escape) { game.cancel() }
  if ui.is_pressed(:tab) { game.select_next(1) }
  if ui.is_pressed(:tab, mods: :shift) { game.select_next(-1) }
  if pressed('u') { game.undo() }
  if pressed('r') { game.start_over_or_ask() }
  if pressed('i') {
    if game.sitting.is_shot { game.toggle_advice() } else { game.ask_for_hint() }
  }

  if pressed('p') { game.screen = :prints(0) }
  if pressed('?') { game.screen = :help }
  if pressed('s') { game.reach_for_shutter() }
  if pressed('a') { game.toggle_answer() }
  if pressed('n') { game.call_next_family() }
}

fn handle_prints_keys(edit game: App, sheet: Size, palette: ColorSupport) {
  if ui.is_pressed(:escape) { game.screen = :studio }
  if pressed('p') or pressed_space_or_enter() {
    game.screen = if sheet + 1 < page.print_sheets(game, palette).size {
      :prints(sheet + 1)
    } else {
      :studio
    }
  }
}
