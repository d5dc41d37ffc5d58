// What the screen shows.
import colors { ColorSupport }
import extra/tui { Frame, Style }
import ./app { App }
import ./assistant { Hint }
import ./crop
import ./help
import ./layout { body_top, columns, keys_line, rows, status_top }
import ./picture { Picture }
import ./plan
import ./portrait
import ./prints
import ./questions
import ./studio { Arrangement }
import ./styles
import ./wish_list
import ./wishes
import ./words

const plan_top = portrait.rows
const wishes_left = columns - wish_list.columns

pub fn draw(game: App, palette: ColorSupport) -> Frame {
  match game.screen {
    :studio => studio_page(game, palette)
    :prints(sheet) => prints_page(game, sheet, palette)
    :help => help.draw()
  }
}

pub fn print_sheets(game: App, palette: ColorSupport) -> List<Frame> {
  group = game.preview()
  prints.sheets(photograph(game, group, palette), group, game.sitting.puzzle.wishes, palette)
}

fn prints_page(game: App, sheet: Size, palette: ColorSupport) -> Frame {
  var frame = Frame.new((columns, rows))
  sheets = print_sheets(game, palette)
  kind = match game.showing {
    :own => "Prints"
    :answer => "The prints they had pictured"
    :advice => "The assistant's prints"
  }

  title = "{kind}: the {game.sitting.puzzle.surname} family, sheet {sheet + 1} of {sheets.size}"
  frame.put(0, 0, title, Style { bold: true })
  frame.put_frame(0, body_top, sheets[sheet])
  keys = if sheet + 1 < sheets.size { "p next sheet  Esc back" } else { "p or Esc back" }
  frame.put(0, keys_line, keys, Style { dim: true })
  frame
}

fn studio_page(game: App, palette: ColorSupport) -> Frame {
  var frame = Frame.new((columns, rows))
  group = game.preview()
  unused = studio.max_width - game.sitting.puzzle.width
  left = layout.left_margin + unused * layout.place_width / 2
  marked_portrait(game, group, palette).put_on(edit frame, left - portrait.margin, 0, palette)
  plan.draw(edit frame, left, plan_top, game, group)
  frame.put_frame(wishes_left, 0, wish_list.draw(game, group))
  if game.question is some(question) {
    questions.draw(edit frame, game, question)
  } else {
    draw_status(edit frame, game, group)
  }

  frame.put(0, keys_line, help.studio_keys(game), Style { dim: true })
  frame
}

fn photograph(game: App, group: Arrangement, palette: ColorSupport) -> Picture {
  var canvas = portrait.draw(group, game.sitting.puzzle.width, game.sitting.puzzle.wishes)
  if game.sitting.is_shot and game.showing is :own { canvas.develop(palette) }
  canvas
}

fn marked_portrait(game: App, group: Arrangement, palette: ColorSupport) -> Picture {
  var canvas = photograph(game, group, palette)
  if game.selected_wish() is some(:print(order)) {
    portrait.mark_crop(edit canvas, crop.framed(group, order.faces))
  }

  if not game.sitting.is_shot and group.who_is_at(game.cursor) is some(who) {
    portrait.mark_face(edit canvas, group.sitters[who])
  }

  canvas
}

// Gives the assistant's reply, or else explains the selected wish, or how the shot came out, or who
// is at the cursor.
fn draw_status(edit frame: Frame, game: App, group: Arrangement) {
  (about, verdict, is_well) = if game.hint_on_show() is some(hint) {
    (suggestion(game, hint, group), moves_remaining(hint), true)
  } else if game.has_just_asked and game.sitting.is_perfect() {
    if game.sitting.is_shot {
      ("The assistant says that nobody needed to move.", tally(game), true)
    } else {
      ("The assistant says that nobody needs to move.", "Press s to take the picture.", true)
    }
  } else if game.moves_away() is some(moves) and (game.has_just_asked or game.selected is none) {
    away = "You were {moves.with_noun("move", "moves")} away from this perfect portrait."
    (away, "A * follows everyone whose place differs from your photograph.", true)
  } else if game.selected_wish() is some(wish) {
    (words.meaning(wish, group), words.verdict(wish, group), wish.is_granted(group))
  } else if game.showing is :answer {
    ("This is how the family had pictured it.", "Other arrangements may work too.", true)
  } else if game.sitting.is_shot {
    (reaction(game), tally(game), game.sitting.is_perfect())
  } else if game.sitting.is_perfect() and game.leading_from is none {
    ("Every wish is granted. Nobody move!", "Press s to take the picture.", true)
  } else if group.who_is_at(game.cursor) is some(who) {
    (words.introduction(group, who), words.whether_seen(group, who), group.shows(who))
  } else {
    return frame.put(0, status_top, "An empty place on the {game.cursor.row.name}.", Style {})
  }

  frame.put(0, status_top, about, Style {})
  frame.put(0, status_top + 1, verdict, if is_well { styles.granted } else { styles.refused })
}

fn suggestion(game: App, hint: Hint, after: Arrangement) -> Text {
  before = game.sitting.group
  caveat = match wishes.count_lost(game.sitting.puzzle.wishes, before, after) {
    0 => ""
    1 => " It loses a wish, only for now."
    else => " It loses wishes, only for now."
  }

  "Hint: {words.instruction(before, hint.move)}{caveat}"
}

fn moves_remaining(hint: Hint) -> Text {
  count = hint.moves_left.with_noun("move remains", "moves remain")
  "{count} to a perfect portrait, this one included."
}

fn tally(game: App) -> Text {
  helped = if game.helped_shots > 0 { ", {game.helped_shots} with help" } else { "" }
  "Perfect portraits so far: {game.perfect_shots} of {game.shots}{helped}."
}

fn reaction(game: App) -> Text {
  family = "The {game.sitting.puzzle.surname} family"
  match game.sitting.ungranted() {
    0 => "Click! \"I ni ce!\" {family} thanks you, and will hang it by the door."
    1 | 2 => "Click! {family} is polite about it, but they had hoped for more."
    else => "Click! {family} will try the studio across the river next year."
  }
}
