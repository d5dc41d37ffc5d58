// What's shown in a window that's too small for the page.
import extra/tui { Run }
import ./app { App }
import ./layout { columns, rows }
import ./questions { Wording, answers, prompt_style, warning_style }

// Returns the text to wrap there.
pub fn message(game: App, height: Size) -> List<Run> {
  if game.question != :quit {
    return [Run { text: "Make the window at least {columns} by {rows}, or press q to quit." }]
  }

  // The parts run together where there may not be lines enough to set them apart.
  gap = if height < 5 { " " } else { "\n" }
  Wording { warning, prompt } = questions.wording(game, :quit)
  [
    Run { text: warning + gap, style: warning_style },
    Run { text: prompt, style: prompt_style },
    Run { text: gap + answers },
  ]
}
