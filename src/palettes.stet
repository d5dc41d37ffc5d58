// The colors of a picture, and what each kind of terminal gets for them.
import colors { ColorSupport }
import extra/tui

// A terminal's 16 colors, in the order of their numbers.
pub type Ansi =
  | black
  | red
  | green
  | yellow
  | blue
  | magenta
  | cyan
  | white
  | gray
  | bright_red
  | bright_green
  | bright_yellow
  | bright_blue
  | bright_magenta
  | bright_cyan
  | bright_white

// `ansi` is what stands for it on a terminal with 16 colors. It's chosen by hand, since the nearest
// is often the same for colors that have to be told apart.
pub data Color { red: u8, green: u8, blue: u8, ansi: Ansi }

// Takes a color as 0xRRGGBB.
pub fn color(code: u32, ansi: Ansi) -> Color {
  Color { red: u8.wrap(code >> 16), green: u8.wrap(code >> 8), blue: u8.wrap(code), ansi }
}

// Where it lies while a print's crop is marked. The edge is what's behind the marks.
pub type Zone = unmarked | outside_crop | crop_edge

// A color as it was painted, and what has been done to the picture there since.
pub data Shade { color: Color, is_developed: Bool = false, zone: Zone = :unmarked }

pub fn Shade.on_terminal(self, palette: ColorSupport) -> tui.Color {
  match palette {
    // A terminal without colors is never sent them, so any will do for it.
    :true_color | :no_color | :plain => @in_rgb(sepia)
    // Sepia would be rounded to green or pink.
    :ansi256 => @in_rgb(neutral_gray)
    // Nothing is developed or dimmed: there are too few grays to tell people apart by, and the
    // darker colors are taken by hair and skin. So only its marks show a crop, and they're put on
    // black, or they would be lost among the bright clothes.
    :ansi16 => :numbered(u8(Int(if @zone is :crop_edge { Ansi.black } else { @color.ansi })))
  }
}

// How much green and blue a photograph has, in percent of its red.
data Toning { green: Int, blue: Int }

const sepia = Toning { green: 93, blue: 80 }
const neutral_gray = Toning { green: 100, blue: 100 }

// What's outside a crop has half the light.
fn Shade.in_rgb(self, toning: Toning) -> tui.Color {
  (red, green, blue) = if @is_developed {
    @color.developed(toning)
  } else {
    (@color.red, @color.green, @color.blue)
  }

  if @zone is :outside_crop { :rgb(red / 2, green / 2, blue / 2) } else { :rgb(red, green, blue) }
}

// It's exposed for the faces: red counts most, and the brightest cloth burns out to white.
fn Color.developed(self, toning: Toning) -> (u8, u8, u8) {
  light = min((7 * Int(@red) + 4 * Int(@green) + @blue) / 10, 255)
  (u8(light), u8(light * toning.green / 100), u8(light * toning.blue / 100))
}
