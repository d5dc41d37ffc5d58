// picture [--seed N] [--family N]
//
// Everyone in the Picture: a puzzle in a Bamako portrait studio.
import cli
import io
import screen_io { ScreenIo }
import terminal
import extra/term_ui as ui
import ./app { App }
import ./assistant
import ./puzzle
import ./view

// The answer can reach the screen only by way of the preview, which keeps it back until the shot,
// or of the assistant, who has to be asked and tells one move.
claim never uses puzzle.Puzzle.answer except [App.preview, assistant.advise]
claim never uses assistant.advise except [App.ask_for_hint, App.toggle_advice]
claim never uses assistant.Advice.portrait except [App.preview]

type FamilyNumber = u32 where it >= 1, "has to be 1 or more"

// Arrange each family so that every face shows and every print can be cut out.
data Options {
  seed: Int?,                // meet the same families again
  family: FamilyNumber = 1,  // start at this family; they grow until the sixth
}

Options is cli.Cli {}

// A seed that the game picks is short enough to remember.
const fresh_seeds = 100_000

// How long the program has to finish after a signal such as SIGTERM.
const time_to_stop = 5s

// The game reads single keys, so Esc and then a letter is never Alt.
const screen_options = ui.Options { uses_mouse: false, uses_alt: false }

// Takes over the terminal, runs the view until it ends, and then puts the terminal back.
fn run_on_screen(edit app: App) -> ui.Ending {
  (ending, received) = terminal.full_screen(time_to_stop, screen => with ScreenIo = screen.io() {
    palette = ScreenIo.palette()
    ui.run(edit app, screen_options, (edit draft, edit provider) => with ui.View = edit provider {
      view.show(edit draft, palette)
    })
  })

  // If a signal stopped the program, it exits by that signal once main has returned.
  if received is some(signal) { Signals.exit_with_signal(signal) }
  ending
}

fn main() -> u8 {
  options = cli.read<Options>("picture") catch e { return cli.report(e) }
  var app = App.new(options.seed else Random.below(fresh_seeds), options.family)
  ending = run_on_screen(edit app) catch e {
    return io.report(1, "picture: can't use the terminal: {e}")
  }

  match ending {
    :quit => 0
    :interrupted => 130  // as a shell reports Ctrl-C
  }
}
