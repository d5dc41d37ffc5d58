// Puts each page together from its parts.
import colors { ColorSupport }
import extra/tui { Frame, Style }
import ./app { App }
import ./crop
import ./help
import ./layout { body_top, columns, keys_line, rows }
import ./picture { Picture }
import ./plan
import ./portrait
import ./prints
import ./questions
import ./status
import ./studio { Arrangement }
import ./wish_list

const plan_top = portrait.rows
const wishes_left = columns - wish_list.columns

pub fn draw(game: App, palette: ColorSupport) -> Frame {
  match game.screen {
    :studio => studio_page(game, palette)
    :prints(sheet) => prints_page(game, sheet, palette)
    :help => help.draw()
  }
}

pub fn print_sheets(game: App, palette: ColorSupport) -> List<Frame> {
  group = game.preview()
  prints.sheets(family_picture(game, group), group, game.sitting.puzzle.wishes, palette)
}

fn prints_page(game: App, sheet: Size, palette: ColorSupport) -> Frame {
  var frame = Frame.new((columns, rows))
  sheets = print_sheets(game, palette)
  kind = match game.showing {
    :own => "Prints"
    :answer => "The prints they had pictured"
    :advice => "The assistant's prints"
  }

  title = "{kind}: the {game.sitting.puzzle.surname} family, sheet {sheet + 1} of {sheets.size}"
  frame.put(0, 0, title, Style { bold: true })
  frame.put_frame(0, body_top, sheets[sheet])
  keys = if sheet + 1 < sheets.size { "p next sheet  Esc back" } else { "p or Esc back" }
  frame.put(0, keys_line, keys, Style { dim: true })
  frame
}

fn studio_page(game: App, palette: ColorSupport) -> Frame {
  var frame = Frame.new((columns, rows))
  group = game.preview()
  unused = studio.max_width - game.sitting.puzzle.width
  left = layout.left_margin + unused * layout.place_width / 2
  marked_picture(game, group).put_on(edit frame, left - portrait.margin, 0, palette)
  plan.draw(edit frame, left, plan_top, game, group)
  frame.put_frame(wishes_left, 0, wish_list.draw(game, group))
  if game.question is some(question) {
    questions.draw(edit frame, game, question)
  } else {
    status.draw(edit frame, game, group)
  }

  frame.put(0, keys_line, help.studio_keys(game), Style { dim: true })
  frame
}

// Draws whichever arrangement is showing. Only the player's own photograph is developed.
fn family_picture(game: App, group: Arrangement) -> Picture {
  var canvas = portrait.draw(group, game.sitting.puzzle.width, game.sitting.puzzle.wishes)
  if game.sitting.is_shot and game.showing is :own { canvas.develop() }
  canvas
}

// Marks the selected print's crop, and until the shot, the face at the cursor.
fn marked_picture(game: App, group: Arrangement) -> Picture {
  var canvas = family_picture(game, group)
  if game.selected_wish() is some(:print(order)) {
    portrait.mark_crop(edit canvas, crop.framed(group, order.faces))
  }

  if not game.sitting.is_shot and group.who_is_at(game.cursor) is some(who) {
    portrait.mark_face(edit canvas, group.sitters[who])
  }

  canvas
}
