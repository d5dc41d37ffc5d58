// Finds what can be seen of each face by looking at drawings, without asking the rules.
import extra/tui { Frame }
import ./fixtures { Entry, arrange }
import ./people { Person }
import ./picture { Area, Picture }
import ./portrait
import ./studio { Arrangement, Column, Sitter, Width }

pub fn text_of(canvas: Picture) -> Text {
  var frame = Frame.new((canvas.columns, canvas.rows()))
  canvas.put_on(edit frame, 0, 0, :true_color)
  frame.text()
}

pub fn group_of(sitters: [Sitter]) -> Arrangement {
  var group = Arrangement.new()
  for sitter in sitters { group.add(sitter.person, sitter.place) }

  group
}

// Folds the entries into this many columns, and gives each person the outfit after the last one's.
pub fn crowd(entries: [Entry], width: Width, first_outfit: u8) -> Arrangement {
  folded = entries.map(
    ((row, column, height, headwear)) => (row, Column(column % width), height, headwear)
  )
  var sitters = copy arrange(folded).sitters
  for who, edit sitter in sitters { sitter.person.outfit = Size(first_outfit + who) }

  group_of(sitters)
}

pub fn alone(sitter: Sitter) -> Arrangement { group_of([sitter]) }

// Where this person's face is if nobody else is there: from cheek to cheek, in the line of the
// mouth and the one above it.
pub fn face_area(sitter: Sitter, width: Width) -> Area {
  for row, line in text_of(portrait.draw(alone(sitter), width, [])).lines() {
    mouth = line.char_list().find('‿') else continue
    return Area { left: mouth - 2, right: mouth + 3, top: row - 1, bottom: row + 1 }
  }

  panic("somebody who is alone has no face")
}

// Returns the column and row of each cell in this area that shows some of this person's skin. Those
// are the cells that change with their complexion.
pub fn skin_seen(group: Arrangement, width: Width, who: Size, area: Area) -> List<(Int, Int)> {
  var sitters = copy group.sitters
  sitters[who].person = Person {
    ..sitters[who].person,
    complexion: sitters[who].person.complexion + 1,
  }

  (before, after) = (portrait.draw(group, width, []), portrait.draw(group_of(sitters), width, []))

  var cells = List<(Int, Int)>()
  for row in area.top..area.bottom {
    for column in area.left..area.right {
      cell = Area { left: column, right: column + 1, top: row, bottom: row + 1 }
      if before.cut(cell) != after.cut(cell) { cells.push((column, row)) }
    }
  }

  cells
}
