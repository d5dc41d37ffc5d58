// A grid of colored cells that can be painted in layers. It's the same for every terminal, until
// it's put on a frame.
import colors { ColorSupport }
import extra/tui { Frame, Style }
import ./palettes { Color, Shade }

data Cell { glyph: Char, ink: Shade, paper: Shade }

// Row 0 is at the top.
pub type Picture { pub readonly columns: Size, lines: List<List<Cell>> }

pub fn Picture.new(columns: Size, rows: Size, paper: Color) -> Picture {
  blank = Cell { glyph: ' ', ink: Shade { color: paper }, paper: Shade { color: paper } }
  Picture { columns, lines: List.filled(rows, List.filled(columns, blank)) }
}

pub fn Picture.rows(self) -> Size { @lines.size }

// Paints a shape over whatever is behind it. A space leaves its cell alone.
pub fn Picture.paint(edit self, column: Int, row: Int, shape: Str, ink: Color) {
  shade = Shade { color: ink }
  for offset, glyph in shape.char_list() {
    if glyph == ' ' { continue }
    edit cell = @lines[row][column + offset]
    cell = Cell { glyph, ink: shade, paper: if glyph == '█' { shade } else { cell.paper } }
  }
}

// Draws a thin mark over one cell, whose paper stays.
pub fn Picture.mark(edit self, column: Int, row: Int, glyph: Char, ink: Color) {
  edit cell = @lines[row][column]
  (cell.glyph, cell.ink) = (glyph, Shade { color: ink })
}

// Paints cells that nothing shows through.
pub fn Picture.fill(edit self, column: Int, row: Int, pattern: Str, ink: Color, paper: Color) {
  var at = column
  for glyph in pattern.chars {
    @lines[row][at] = Cell { glyph, ink: Shade { color: ink }, paper: Shade { color: paper } }
    at += 1
  }
}

// The columns `left..right` and the rows `top..bottom`.
pub data Area { left: Int, right: Int, top: Int, bottom: Int }

pub fn Picture.cut(self, area: Area) -> Picture {
  Picture {
    columns: Size(area.right - area.left),
    lines: @lines[area.top..area.bottom].map(line => copy line[area.left..area.right]),
  }
}

// Sets this area off from the rest of the picture, ready for marks down each of its sides.
pub fn Picture.set_off(edit self, area: Area) {
  for row, edit line in @lines {
    for column, edit cell in line {
      if not (area.top <= row < area.bottom and area.left <= column < area.right) {
        (cell.ink.zone, cell.paper.zone) = (:outside_crop, :outside_crop)
      } else if column == area.left or column == area.right - 1 {
        cell.paper.zone = :crop_edge
      }
    }
  }
}

// Turns what has been painted so far into a photograph.
pub fn Picture.develop(edit self) {
  for edit line in @lines {
    for edit cell in line {
      (cell.ink.is_developed, cell.paper.is_developed) = (true, true)
    }
  }
}

pub fn Picture.put_on(self, edit frame: Frame, left: Int, top: Int, palette: ColorSupport) {
  for row, line in @lines {
    for column, cell in line {
      style = Style {
        color: cell.ink.on_terminal(palette),
        background: cell.paper.on_terminal(palette),
      }

      frame.put(left + column, top + row, "{cell.glyph}", style)
    }
  }
}
