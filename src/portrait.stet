// Draws the studio as the camera sees it, from the backdrop forward.
import ./crop { Crop }
import ./figure
import ./layout { place_width }
import ./palettes { color }
import ./picture { Area, Picture }
import ./studio { Arrangement, Row, Sitter, Width }
import ./wishes { Wish }

// The backdrop shows for this many cells on each side of the family.
pub const margin = 1

// There's room for the tallest headwrap on the step, and one more row for the edge of the mat.
const levels = 16
pub const rows = levels + 1

const stripes = [color(0x2C3E48, :gray), color(0x344852, :gray)]
const tiles = [color(0x585450, :gray), color(0x383634, :black)]
const step_top = color(0x70747C, :white)
const step_face = color(0x484C54, :gray)
const wood = color(0x6C4020, :yellow)
const straw = color(0xB89858, :yellow)
const weave = color(0x884828, :black)
const grease_pencil = color(0xFFFFFF, :bright_white)

fn row_of(level: Int) -> Int { levels - 1 - level }

fn left_of(column: Int) -> Int { margin + column * place_width }

// People smile once all of the wishes that name them are granted.
pub fn draw(group: Arrangement, width: Width, wanted: [Wish]) -> Picture {
  let_down = wanted.filter(wish => not wish.is_granted(group)).flat_map(wish => wish.people())
  var canvas = backdrop(width)
  for _, row in reverse Row.all {
    draw_furniture(edit canvas, row, width)
    for who, sitter in group.sitters {
      if sitter.place.row != row { continue }
      left = left_of(sitter.place.column)
      figure.draw(
        edit canvas,
        left,
        row_of(sitter.chin()),
        sitter,
        is_content: not let_down.has(who),
        is_hidden: not group.shows(who),
      )
    }
  }

  canvas
}

pub fn area_of(cut: Crop) -> Area {
  Area {
    left: left_of(cut.left),
    right: left_of(cut.right),
    top: row_of(cut.top - 1),
    bottom: row_of(cut.bottom - 1),
  }
}

// Marks are made only in the outer cells of a place, where they can't cover a face.
pub fn mark_crop(edit canvas: Picture, cut: Crop) {
  area = area_of(cut)
  canvas.set_off(area)
  for row in area.top..area.bottom {
    (left, right) = if row == area.top {
      ('┏', '┓')
    } else if row == area.bottom - 1 {
      ('┗', '┛')
    } else {
      ('┃', '┃')
    }

    canvas.mark(area.left, row, left, grease_pencil)
    canvas.mark(area.right - 1, row, right, grease_pencil)
  }
}

// Points at where this person's face is, even if it's hidden.
pub fn mark_face(edit canvas: Picture, sitter: Sitter) {
  (left, row) = (left_of(sitter.place.column), row_of(sitter.chin()))
  canvas.mark(left, row, '►', grease_pencil)
  canvas.mark(left + place_width - 1, row, '◄', grease_pencil)
}

// A striped cloth over a checkered floor. Both are blank where the terminal has no colors.
fn backdrop(width: Width) -> Picture {
  var canvas = Picture.new(width * place_width + 2 * margin, rows, stripes[0])
  for row in 0..rows {
    for column in 0..canvas.columns {
      shade = if row < row_of(1) { stripes[column / 2 % 2] } else { tiles[(column / 2 + row) % 2] }
      canvas.fill(column, row, " ", shade, shade)
    }
  }

  canvas
}

fn draw_furniture(edit canvas: Picture, row: Row, width: Width) {
  span = width * place_width
  below = row_of(Int(row.lift) - 1)
  match row {
    :step => {
      canvas.fill(0, below, "▀".repeat(canvas.columns), step_top, step_face)
      canvas.fill(0, below + 1, " ".repeat(canvas.columns), step_top, step_face)
    }
    :floor => {}
    :bench => {
      canvas.paint(margin, below, "█".repeat(span), wood)
      for leg in 1..=2 {
        canvas.paint(margin, below + leg, "▐▌{" ".repeat(span - 4)}▐▌", wood)
      }
    }
    :mat => canvas.fill(0, below, "┼".repeat(canvas.columns), weave, straw)
  }
}
