// The seating plan below the portrait, where the player's cursor is.
import extra/tui { Frame, Style }
import ./app { App }
import ./layout { left_margin, place_width }
import ./studio { Arrangement, Place, Row }

// `left` is where the first column of places begins. The back row is at the top.
pub fn draw(edit frame: Frame, left: Int, top: Int, game: App, group: Arrangement) {
  for row in Row.all {
    line = top + Row.all.size - 1 - Int(row)
    frame.put(left - left_margin, line, row.name.pad_start(left_margin - 1), Style { dim: true })
    for column in 0..game.sitting.puzzle.width {
      place = Place { row, column }
      who = group.who_is_at(place)
      name = if who is some(index) { group.sitters[index].person.name } else { "·" }
      at = left + column * place_width + (place_width - name.char_count()) / 2
      if game.showing is :advice {
        // A long name has room for a star or for the cursor's brackets, but not for both.
        star = if who is not none and who != game.sitting.group.who_is_at(place) { "*" } else { "" }
        style = Style { ..name_style(game, group, who), reverse: place == game.cursor }
        frame.put(at, line, name + star, style)
      } else if place != game.cursor {
        frame.put(at, line, name, name_style(game, group, who))
      } else if game.leading_from is none {
        frame.put(at - 1, line, "[{name}]", Style { ..name_style(game, group, who), reverse: true })
      } else {
        frame.put(at - 1, line, "«{name}»", Style { color: :yellow, bold: true, reverse: true })
      }
    }
  }
}

// Hidden people are red, and those whom the selected wish names are underlined.
fn name_style(game: App, group: Arrangement, occupant: Size?) -> Style {
  who = occupant else return Style { dim: true }
  is_named = game.selected_wish() is some(wish) and wish.people().has(who)
  is_hidden = not group.shows(who)
  Style {
    color: if is_hidden { :red } else if is_named { :cyan } else { :usual },
    italic: is_hidden,
    bold: is_named,
    underline: is_named,
  }
}
