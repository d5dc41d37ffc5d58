// What the screen shows.
import colors { ColorSupport }
import extra/tui { Frame, Run, Style }
import ./app { App, Question }
import ./assistant { Hint }
import ./crop
import ./layout { body_top, columns, keys_line, rows, status_top }
import ./picture { Picture }
import ./plan
import ./portrait
import ./prints
import ./studio { Arrangement }
import ./styles
import ./wish_list
import ./wishes
import ./words

const plan_top = portrait.rows
const wishes_left = columns - wish_list.columns

pub fn draw(game: App, palette: ColorSupport) -> Frame {
  match game.screen {
    :studio => studio_page(game, palette)
    :prints(sheet) => prints_page(game, sheet, palette)
    :help => help_page()
  }
}

const how_to_play = """
  You run Studio Soleil, in Bamako. Each family comes in its best clothes, and
  there is film for one shot. Grant every wish on the list before you take it.

  Faces   Anyone in front, in the same column, hides a face if their head or
          headwear passes its chin. Look out for tall headwraps. Hidden people
          are red on the seating plan.
  Rows    People sit on the mat and the bench, and stand on the floor and the
          step. Height matters less sitting down.
  Prints  A small print counts if one rectangle holds all of its faces and no
          part of another that shows. They needn't be neighbors: a cut can pass
          over a child's head. A hidden face never counts.

  Arrows or h j k l   move over the seating plan
  Space or Enter      pick someone, then place them or swap them with another
  Esc, u, r           call off a move, undo one, start the family over
  i                   ask the assistant for a hint, or later how near you came
  Tab, Shift-Tab      look at each wish, and at where a print would be cut
  p                   see the prints cut out
  s                   shoot; then a shows an answer, and n calls the next family

  Every family can be given all that it wishes for.
  """

fn help_page() -> Frame {
  var frame = Frame.new((columns, rows))
  frame.put(0, 0, "Everyone in the Picture", Style { bold: true })
  for index, line in how_to_play.lines() { frame.put(0, body_top + index, line, Style {}) }

  frame.put(0, keys_line, "? or Esc back", Style { dim: true })
  frame
}

pub fn print_sheets(game: App, palette: ColorSupport) -> List<Frame> {
  group = game.preview()
  prints.sheets(photograph(game, group, palette), group, game.sitting.puzzle.wishes, palette)
}

fn prints_page(game: App, sheet: Size, palette: ColorSupport) -> Frame {
  var frame = Frame.new((columns, rows))
  sheets = print_sheets(game, palette)
  kind = match game.showing {
    :own => "Prints"
    :answer => "The prints they had pictured"
    :advice => "The assistant's prints"
  }

  title = "{kind}: the {game.sitting.puzzle.surname} family, sheet {sheet + 1} of {sheets.size}"
  frame.put(0, 0, title, Style { bold: true })
  frame.put_frame(0, body_top, sheets[sheet])
  help = if sheet + 1 < sheets.size { "p next sheet  Esc back" } else { "p or Esc back" }
  frame.put(0, keys_line, help, Style { dim: true })
  frame
}

fn studio_page(game: App, palette: ColorSupport) -> Frame {
  var frame = Frame.new((columns, rows))
  group = game.preview()
  unused = studio.max_width - game.sitting.puzzle.width
  left = layout.left_margin + unused * layout.place_width / 2
  marked_portrait(game, group, palette).put_on(edit frame, left - portrait.margin, 0, palette)
  plan.draw(edit frame, left, plan_top, game, group)
  frame.put_frame(wishes_left, 0, wish_list.draw(game, group))
  if game.question is some(question) {
    draw_question(edit frame, game, question)
  } else {
    draw_status(edit frame, game, group)
  }

  frame.put(0, keys_line, key_help(game), Style { dim: true })
  frame
}

fn photograph(game: App, group: Arrangement, palette: ColorSupport) -> Picture {
  var canvas = portrait.draw(group, game.sitting.puzzle.width, game.sitting.puzzle.wishes)
  if game.sitting.is_shot and game.showing is :own { canvas.develop(palette) }
  canvas
}

fn marked_portrait(game: App, group: Arrangement, palette: ColorSupport) -> Picture {
  var canvas = photograph(game, group, palette)
  if game.selected_wish() is some(:print(order)) {
    portrait.mark_crop(edit canvas, crop.framed(group, order.faces))
  }

  if not game.sitting.is_shot and group.who_is_at(game.cursor) is some(who) {
    portrait.mark_face(edit canvas, group.sitters[who])
  }

  canvas
}

const warning_style = Style { color: :yellow }
const prompt_style = Style { color: :yellow, bold: true, reverse: true }
const answers = "y yes  n no"

// Returns a warning, and the question itself.
fn wording(game: App, question: Question) -> (Text, Text) {
  missing = game.sitting.ungranted().with_noun("wish", "wishes")
  match question {
    :shoot =>
      ("There's film for one shot, and it would leave {missing} ungranted.", "Take the picture?")
    :start_over =>
      ("Everyone will go back to where they arrived, and your moves won't be kept.", "Start over?")
    :quit if game.has_work_to_lose() =>
      ("This portrait hasn't been taken, and your moves won't be kept.", "Close the studio?")
    :quit => ("Today's portraits won't be kept.", "Close the studio?")
  }
}

// It goes below the portrait, which the player needs to see in order to answer.
fn draw_question(edit frame: Frame, game: App, question: Question) {
  (warning, prompt) = wording(game, question)
  frame.put(0, status_top, warning, warning_style)
  frame.put(0, status_top + 1, " {prompt} ", prompt_style)
}

// Returns the text to wrap in a window that's too small for the page.
pub fn small_window(game: App, height: Size) -> List<Run> {
  if game.question != :quit {
    return [Run { text: "Make the window at least {columns} by {rows}, or press q to quit." }]
  }

  // The parts run together where there may not be lines enough to set them apart.
  gap = if height < 5 { " " } else { "\n" }
  (warning, prompt) = wording(game, :quit)
  [
    Run { text: warning + gap, style: warning_style },
    Run { text: prompt, style: prompt_style },
    Run { text: gap + answers },
  ]
}

// Gives the assistant's reply, or else explains the selected wish, or how the shot came out, or who
// is at the cursor.
fn draw_status(edit frame: Frame, game: App, group: Arrangement) {
  (about, verdict, is_well) = if game.hint_on_show() is some(hint) {
    (suggestion(game, hint, group), moves_remaining(hint), true)
  } else if game.has_just_asked and game.sitting.is_perfect() {
    if game.sitting.is_shot {
      ("The assistant says that nobody needed to move.", tally(game), true)
    } else {
      ("The assistant says that nobody needs to move.", "Press s to take the picture.", true)
    }
  } else if game.moves_away() is some(moves) and (game.has_just_asked or game.selected is none) {
    away = "You were {moves.with_noun("move", "moves")} away from this perfect portrait."
    (away, "A * follows everyone whose place differs from your photograph.", true)
  } else if game.selected_wish() is some(wish) {
    (words.meaning(wish, group), words.verdict(wish, group), wish.is_granted(group))
  } else if game.showing is :answer {
    ("This is how the family had pictured it.", "Other arrangements may work too.", true)
  } else if game.sitting.is_shot {
    (reaction(game), tally(game), game.sitting.is_perfect())
  } else if game.sitting.is_perfect() and game.leading_from is none {
    ("Every wish is granted. Nobody move!", "Press s to take the picture.", true)
  } else if group.who_is_at(game.cursor) is some(who) {
    (words.introduction(group, who), words.whether_seen(group, who), group.shows(who))
  } else {
    return frame.put(0, status_top, "An empty place on the {game.cursor.row.name}.", Style {})
  }

  frame.put(0, status_top, about, Style {})
  frame.put(0, status_top + 1, verdict, if is_well { styles.granted } else { styles.refused })
}

fn suggestion(game: App, hint: Hint, after: Arrangement) -> Text {
  before = game.sitting.group
  caveat = match wishes.count_lost(game.sitting.puzzle.wishes, before, after) {
    0 => ""
    1 => " It loses a wish, only for now."
    else => " It loses wishes, only for now."
  }

  "Hint: {words.instruction(before, hint.move)}{caveat}"
}

fn moves_remaining(hint: Hint) -> Text {
  count = hint.moves_left.with_noun("move remains", "moves remain")
  "{count} to a perfect portrait, this one included."
}

fn tally(game: App) -> Text {
  helped = if game.helped_shots > 0 { ", {game.helped_shots} with help" } else { "" }
  "Perfect portraits so far: {game.perfect_shots} of {game.shots}{helped}."
}

fn reaction(game: App) -> Text {
  family = "The {game.sitting.puzzle.surname} family"
  match game.sitting.ungranted() {
    0 => "Click! \"I ni ce!\" {family} thanks you, and will hang it by the door."
    1 | 2 => "Click! {family} is polite about it, but they had hoped for more."
    else => "Click! {family} will try the studio across the river next year."
  }
}

fn key_help(game: App) -> Str {
  if game.question is not none { return answers }
  if game.leading_from is not none {
    return "Arrows try a place  Space place or swap  Esc go back  i hint"
  }

  if game.sitting.is_shot {
    return match game.showing {
      :own => "n next family  p prints  a answer  i assistant  Tab wishes  q quit"
      :answer => "n next family  p prints  a your photograph  i assistant  Tab wishes  q quit"
      :advice => "n next family  p prints  a answer  i your photograph  Tab wishes  q quit"
    }
  }

  "←↑↓→  Space pick  Tab wishes  p prints  u undo  i hint  s shoot  ? help  q quit"
}
