// A grid of colored cells that can be painted in layers.
import colors { ColorSupport }
import extra/tui { Frame, Style }

// A terminal's 16 colors, in the order of their numbers.
pub type Ansi =
  | black
  | red
  | green
  | yellow
  | blue
  | magenta
  | cyan
  | white
  | gray
  | bright_red
  | bright_green
  | bright_yellow
  | bright_blue
  | bright_magenta
  | bright_cyan
  | bright_white

// `ansi` is what stands for it on a terminal with 16 colors. It's chosen by hand, since the nearest
// is often the same for colors that have to be told apart.
pub data Color { red: u8, green: u8, blue: u8, ansi: Ansi }

// Takes a color as 0xRRGGBB.
pub fn color(code: u32, ansi: Ansi) -> Color {
  Color { red: u8.wrap(code >> 16), green: u8.wrap(code >> 8), blue: u8.wrap(code), ansi }
}

pub fn Color.on_terminal(self, palette: ColorSupport) -> tui.Color {
  if palette is :ansi16 { return :numbered(u8(Int(@ansi))) }
  :rgb(@red, @green, @blue)
}

data Cell { glyph: Char, ink: Color, paper: Color }

// Row 0 is at the top.
pub type Picture { pub readonly columns: Size, lines: List<List<Cell>> }

pub fn Picture.new(columns: Size, rows: Size, paper: Color) -> Picture {
  blank = Cell { glyph: ' ', ink: paper, paper }
  Picture { columns, lines: List.filled(rows, List.filled(columns, blank)) }
}

pub fn Picture.rows(self) -> Size { @lines.size }

// Paints a shape over whatever is behind it. A space leaves its cell alone.
pub fn Picture.paint(edit self, column: Int, row: Int, shape: Str, ink: Color) {
  for offset, glyph in shape.char_list() {
    if glyph == ' ' { continue }
    edit cell = @lines[row][column + offset]
    cell = Cell { glyph, ink, paper: if glyph == '█' { ink } else { cell.paper } }
  }
}

// Paints a thin mark. In 16 colors it's put on black, or it would be lost among the bright clothes.
pub fn Picture.mark(edit self, column: Int, row: Int, glyph: Char, ink: Color) {
  edit cell = @lines[row][column]
  cell = Cell { glyph, ink, paper: Color { ..cell.paper, ansi: :black } }
}

// Paints cells that nothing shows through.
pub fn Picture.fill(edit self, column: Int, row: Int, pattern: Str, ink: Color, paper: Color) {
  for offset, glyph in pattern.char_list() {
    @lines[row][column + offset] = Cell { glyph, ink, paper }
  }
}

// The columns `left..right` and the rows `top..bottom`.
pub data Area { left: Int, right: Int, top: Int, bottom: Int }

pub fn Picture.cut(self, area: Area) -> Picture {
  Picture {
    columns: Size(area.right - area.left),
    lines: @lines[area.top..area.bottom].map(line => copy line[area.left..area.right]),
  }
}

// Nothing is darkened in 16 colors, where the darker ones are taken by hair and skin.
pub fn Picture.darken_outside(edit self, area: Area) {
  for row, edit line in @lines {
    for column, edit cell in line {
      if area.top <= row < area.bottom and area.left <= column < area.right { continue }
      cell = Cell { ..cell, ink: darker(cell.ink), paper: darker(cell.paper) }
    }
  }
}

fn darker(shade: Color) -> Color {
  Color { ..shade, red: shade.red / 2, green: shade.green / 2, blue: shade.blue / 2 }
}

// Turns it into a black-and-white photograph. 16 colors have too few grays to tell people apart by,
// so there it looks as it did.
pub fn Picture.develop(edit self, palette: ColorSupport) {
  for edit line in @lines {
    for edit cell in line {
      cell = Cell {
        ..cell,
        ink: developed(cell.ink, palette),
        paper: developed(cell.paper, palette),
      }
    }
  }
}

// It's exposed for the faces: red counts most, and the brightest cloth burns out to white.
fn developed(shade: Color, palette: ColorSupport) -> Color {
  light = min((7 * Int(shade.red) + 4 * Int(shade.green) + shade.blue) / 10, 255)

  // It's toned sepia, except where that would be rounded to green or pink.
  (green, blue) = if palette is :ansi256 { (100, 100) } else { (93, 80) }
  Color { ..shade, red: u8(light), green: u8(light * green / 100), blue: u8(light * blue / 100) }
}

pub fn Picture.put_on(self, edit frame: Frame, left: Int, top: Int, palette: ColorSupport) {
  for row, line in @lines {
    for column, cell in line {
      style = Style {
        color: cell.ink.on_terminal(palette),
        background: cell.paper.on_terminal(palette),
      }

      frame.put(left + column, top + row, "{cell.glyph}", style)
    }
  }
}
