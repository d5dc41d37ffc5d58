// Reads what a screen shows.

// Returns the text in these columns of one line of the screen.
pub fn text_at(screen: Str, line: Int, left: Int, count: Int) -> Text {
  var text = ""
  for glyph in screen.lines()[line].pad_end(80).char_list()[left..left + count] {
    text.push_char(glyph)
  }

  text
}

// Whether the text is on the screen, and isn't just the start of a longer word or number.
pub fn has_whole(screen: Str, text: Str) -> Bool {
  screen.replace(",", " ").replace("\n", " ").contains(text.replace(",", " ") + " ")
}

// The names in each row of the plan, from the step to the mat.
pub fn plan_of(screen: Str) -> List<Text> {
  List.filled_by(4, row => {
    names = text_at(screen, 17 + row, 0, 50).replace("[", " ").replace("]", " ").words().list()
    names[1..].join(" ")
  })
}

pub fn hints_shown(screen: Str) -> Text { text_at(screen, 2, 51, 29).trim() }

pub fn moves_remaining(screen: Str) -> Int? { screen.lines()[22].cut_text(" move").0.to_int() }

pub fn asks_to_start_over(screen: Str) -> Bool {
  text_at(screen, 21, 0, 80).trim()
      == "Everyone will go back to where they arrived, and your moves won't be kept."
    and text_at(screen, 22, 0, 80).trim() == "Start over?"
    and text_at(screen, 23, 0, 80).trim() == "y yes  n no"
}

pub const moves_warning = "This portrait hasn't been taken, and your moves won't be kept."
pub const tally_warning = "Today's portraits won't be kept."

// However its lines are wrapped.
pub fn has_whole_quit_question(screen: Str, warning: Str = moves_warning) -> Bool {
  text = screen.replace("\n", " ").words().list().join(" ")
  text.contains("{warning} Close the studio?") and text.contains("y yes n no")
}
