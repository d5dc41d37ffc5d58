// Draws one person. Each shape is written out as wide as a place.
//
// The eyes and mouth are the middle three cells at the level of the chin. Every line of a figure,
// from its lap up to `Sitter.top`, is drawn in those three cells, and nothing is drawn above that.
// So somebody is in the way of a face's eyes exactly when the rules say that it's hidden.
import ./layout { place_width }
import ./palettes { Color, color }
import ./people { Person }
import ./picture { Picture }
import ./studio { Sitter }

data Cloth { ground: Color, print: Color }

// The lists have no common factor in their sizes, so each relative gets a different combination. In
// 16 colors, gray and black are left for the backdrop, and both reds for skin.
const cloths = [
  Cloth { ground: color(0xE8A800, :bright_yellow), print: color(0x8C3A00, :magenta) },
  Cloth { ground: color(0x2F5FC4, :blue), print: color(0xCFE0FF, :bright_white) },
  Cloth { ground: color(0xD2382E, :magenta), print: color(0xFFD970, :bright_yellow) },
  Cloth { ground: color(0xF0EAD8, :bright_white), print: color(0x3C6EB4, :bright_blue) },
  Cloth { ground: color(0x1E9A54, :green), print: color(0xF0F0A0, :bright_yellow) },
  Cloth { ground: color(0xE870A8, :bright_magenta), print: color(0x701848, :blue) },
  Cloth { ground: color(0x70C4E8, :bright_cyan), print: color(0x14487C, :blue) },
  Cloth { ground: color(0x8848B8, :bright_blue), print: color(0xF0C8FF, :bright_cyan) },
  Cloth { ground: color(0xF07820, :bright_yellow), print: color(0x501800, :green) },
  Cloth { ground: color(0xA8CC40, :bright_green), print: color(0x28581C, :blue) },
  Cloth { ground: color(0x18A8A0, :cyan), print: color(0xFFFFFF, :bright_white) },
]

const motifs = ["◆·◆·◆", "▲▼▲▼▲", "○ ○ ○", "│┊│┊│", "≈≈≈≈≈", "+ + +", "░░░░░"]

// These stay brown when they're rounded to 256 colors. Shades between them turn pink.
const skins = [
  color(0xA87648, :red),
  color(0x96602E, :red),
  color(0xB47C50, :red),
  color(0x8A562E, :red),
]

const black_hair = color(0x140E0C, :black)
const gray_hair = color(0xC8C8C4, :white)
const features = color(0x100804, :black)

// `chin_row` is the picture's row for the level of this person's chin.
pub fn draw(
  edit canvas: Picture,
  left: Int,
  chin_row: Int,
  sitter: Sitter,
  is_content: Bool,
  is_hidden: Bool,
) {
  person = sitter.person
  dress = cloths[person.outfit % cloths.size]
  skin = skins[person.complexion % skins.size]
  draw_body(edit canvas, left, chin_row, sitter, dress, skin)

  if is_hidden {
    draw_hidden_head(edit canvas, left, chin_row - 1, person, dress)
  } else {
    draw_face(edit canvas, left, chin_row, person, dress, skin, is_content)
    draw_headwear(edit canvas, left, chin_row - 2, person, dress)
  }
}

fn hair_of(person: Person) -> Color {
  if person.is_gray { gray_hair } else { black_hair }
}

fn draw_face(
  edit canvas: Picture,
  left: Int,
  chin_row: Int,
  person: Person,
  dress: Cloth,
  skin: Color,
  is_content: Bool,
) {
  brow = match person.headwear {
    :bare | :cap => hair_of(person)
    :scarf | :headwrap => dress.print
  }

  // Every face takes up both of its levels, though a baby's head is rounder.
  outline = if person.height is :baby { " ▗███▖ " } else { " ▐███▌ " }
  canvas.paint(left, chin_row - 1, outline, brow)
  canvas.fill(left + 2, chin_row - 1, "▀▀▀", brow, skin)
  canvas.paint(left, chin_row, " ▐   ▌ ", skin)
  canvas.fill(left + 2, chin_row, if is_content { "•‿•" } else { "•-•" }, features, skin)
}

// `row` is the one above the brow.
fn draw_headwear(edit canvas: Picture, left: Int, row: Int, person: Person, dress: Cloth) {
  match person.headwear {
    :bare => {}
    :cap => draw_band(edit canvas, left, row, " ▐   ▌ ", "┄┄┄", dress)
    :scarf => draw_band(edit canvas, left, row, " ▗   ▙▘", "≈≈≈", dress)
    :headwrap => {
      crown = ["▜█████▛", "▝▟███▙▘", " ▟████▀"][person.outfit % 3]
      canvas.paint(left, row - 1, crown, dress.ground)
      draw_band(edit canvas, left, row, " ▜   ▛ ", "▚▚▚", dress)
    }
  }
}

// It stops short of the line above, so that two heads, one behind the other, don't run together.
const dome = " ▗▆▇▆▖ "

// A hidden head may still rise above the one in front. Only hair or headwear shows there, since a
// forehead would be a stranger's in a print that counts. The face isn't drawn at all, or its skin
// would show around the dome of another hidden head.
fn draw_hidden_head(edit canvas: Picture, left: Int, brow_row: Int, person: Person, dress: Cloth) {
  match person.headwear {
    :bare => canvas.paint(left, brow_row, dome, hair_of(person))
    :cap => {
      canvas.paint(left, brow_row - 1, dome, dress.ground)
      draw_band(edit canvas, left, brow_row, " ▐   ▌ ", "┄┄┄", dress)
    }
    :scarf | :headwrap => {
      draw_headwear(edit canvas, left, brow_row - 1, person, dress)
      pattern = if person.headwear is :scarf { "≈≈≈" } else { "▚▚▚" }
      draw_band(edit canvas, left, brow_row, " ▐   ▌ ", pattern, dress)
    }
  }
}

// Draws a line of cloth: an outline, and a pattern that's centered in it.
fn draw_band(edit canvas: Picture, left: Int, row: Int, outline: Str, pattern: Str, dress: Cloth) {
  canvas.paint(left, row, outline, dress.ground)
  canvas.fill(
    left + (place_width - pattern.char_count()) / 2,
    row,
    pattern,
    dress.print,
    dress.ground,
  )
}

fn draw_body(
  edit canvas: Picture,
  left: Int,
  chin_row: Int,
  sitter: Sitter,
  dress: Cloth,
  skin: Color,
) {
  is_small = sitter.person.height is :baby | :child
  whole_motif = motifs[sitter.person.outfit % motifs.size].char_list()
  var motif = ""
  for glyph in if is_small { whole_motif[1..4] } else { whole_motif[..] } { motif.push_char(glyph) }

  // The rows down to the seat or the ground, and on to the feet of someone on the bench.
  base_row = chin_row + sitter.chin() - sitter.place.row.lift
  last_row = if sitter.place.row is :bench {
    base_row + if is_small { 2 } else { 3 }
  } else {
    base_row
  }

  lap_row = if sitter.place.row is :bench { base_row + 1 } else { base_row }

  for row in chin_row + 1..=last_row {
    if row == chin_row + 1 {
      canvas.paint(left, row, if is_small { " ▟███▙ " } else { "▗█████▖" }, dress.ground)
      canvas.fill(left + 3, row, "▀", skin, dress.ground)
    } else if row == last_row and sitter.place.row is not :mat {
      canvas.paint(left, row, if is_small { "  █ █  " } else { " ▗█ █▖ " }, skin)
    } else {
      draw_band(edit canvas, left, row, if is_small { " ▐   ▌ " } else { "▐     ▌" }, motif, dress)
      if row == lap_row and not is_small {
        for hand in [1, 5] { canvas.fill(left + hand, row, "▀", skin, dress.ground) }
      }
    }
  }
}
