// Reads what a screen shows.
import colors { ColorSupport }
import extra/tui { Frame }

// Returns the text in these columns of one line of the screen.
pub fn text_at(screen: Str, line: Int, left: Int, count: Int) -> Text {
  var text = ""
  for glyph in screen.lines()[line].pad_end(80).char_list()[left..left + count] {
    text.push_char(glyph)
  }

  text
}

// Whether the text is on the screen, and isn't just the start of a longer word or number.
pub fn has_whole(screen: Str, text: Str) -> Bool {
  screen.replace(",", " ").replace("\n", " ").contains(text.replace(",", " ") + " ")
}

// The names in each row of the plan, from the step to the mat.
pub fn plan_of(screen: Str) -> List<Text> {
  List.filled_by(4, row => {
    names = text_at(screen, 17 + row, 0, 50).replace("[", " ").replace("]", " ").words().list()
    names[1..].join(" ")
  })
}

// The two lines under the plan.
pub fn status_of(screen: Str) -> List<Text> {
  List.filled_by(2, line => copy text_at(screen, 21 + line, 0, 80).trim())
}

pub fn hints_shown(screen: Str) -> Text { text_at(screen, 2, 51, 29).trim() }

pub fn moves_remaining(screen: Str) -> Int? { screen.lines()[22].cut_text(" move").0.to_int() }

pub fn asks_to_start_over(screen: Str) -> Bool {
  text_at(screen, 21, 0, 80).trim()
      == "Everyone will go back to where they arrived, and your moves won't be kept."
    and text_at(screen, 22, 0, 80).trim() == "Start over?"
    and text_at(screen, 23, 0, 80).trim() == "y yes  n no"
}

pub const moves_warning = "This portrait hasn't been taken, and your moves won't be kept."
pub const tally_warning = "Today's portraits won't be kept."

// However its lines are wrapped.
pub fn has_whole_quit_question(screen: Str, warning: Str = moves_warning) -> Bool {
  text = screen.replace("\n", " ").words().list().join(" ")
  text.contains("{warning} Close the studio?") and text.contains("y yes n no")
}

// Returns the screen of a terminal of 80 by 24 that has been sent this output.
pub fn emulate(output: [u8]) -> Frame {
  var pane = tui.Pane.new(80, 24, 0)
  _ = pane.push(output)
  pane.frame(0)
}

pub data Cell { glyph: Char, ink: tui.Color, paper: tui.Color }

// Each row of a screen.
pub type Cells = List<List<Cell>>

// Tests read colors from an emulator, so that they get what a player would.
pub fn cells_after(output: [u8]) -> Cells {
  emulate(output).runs().map(line => line.flat_map(run => {
    run.text.char_list()
      .map(glyph => Cell { glyph, ink: run.style.color, paper: run.style.background })
  }))
}

// Returns the frame as this kind of terminal shows it.
pub fn cells_of(frame: Frame, palette: ColorSupport) -> Cells {
  cells_after(frame.runs().map(line => tui.format_runs(line, palette)).join("\r\n"))
}
