// The small prints, cut out and laid side by side.
import colors { ColorSupport }
import extra/tui { Frame, Style }
import ./crop
import ./layout
import ./palettes { Shade, color }
import ./picture { Picture }
import ./portrait
import ./studio { Arrangement }
import ./styles
import ./wishes { Order, Wish }
import ./words

// The size of a sheet, which is enough for a print of the whole portrait.
const columns = layout.columns
const rows = layout.keys_line - layout.body_top

const gap = 2
const caption_rows = 2
const border = color(0xF4EFE2, :bright_white)

// Returns as many sheets as it takes to show a print of each order.
pub fn sheets(
  whole: Picture,
  group: Arrangement,
  wanted: [Wish],
  palette: ColorSupport,
) -> List<Frame> {
  var finished = List<Frame>(), sheet = Frame.new((columns, rows))
  var left: Size = 0, top: Size = 0, bottom: Size = 0
  for wish in wanted {
    :print(order) = wish else continue
    card = card_for(whole, group, order, palette)
    if left + card.columns > columns { (left, top) = (0, bottom) }
    if top + card.rows > rows {
      finished.push(replace(edit sheet, Frame.new((columns, rows))))
      (left, top, bottom) = (0, 0, 0)
    }

    sheet.put_frame(left, top, card)
    left += card.columns + gap
    bottom = max(bottom, top + card.rows)
  }

  finished.push(sheet)
  finished
}

// A print in a white border, under its title and whether it counts.
fn card_for(whole: Picture, group: Arrangement, order: Order, palette: ColorSupport) -> Frame {
  print = whole.cut(portrait.area_of(crop.framed(group, order.faces)))
  (note, style) = match crop.flaw(group, order.faces) {
    none => ("✓ counts", styles.granted)
    some(:hidden(who)) => ("✗ {words.name(group, who)} is hidden", styles.refused)
    some(:stranger(who)) => ("✗ {words.name(group, who)} is in it", styles.refused)
  }

  width = max(print.columns + 2, max(order.title.char_count(), note.char_count()))
  var card = Frame.new((width, caption_rows + print.rows() + 2))
  card.put(0, 0, order.title, Style { bold: true })
  card.put(0, 1, note, style)

  white = Style { color: Shade { color: border }.on_terminal(palette) }
  card.put(0, caption_rows, "▄".repeat(print.columns + 2), white)
  for row in caption_rows + 1..card.rows - 1 {
    card.put(0, row, "█".repeat(print.columns + 2), white)
  }

  card.put(0, card.rows - 1, "▀".repeat(print.columns + 2), white)
  print.put_on(edit card, 1, caption_rows + 1, palette)
  card
}
