// The panel beside the portrait, which ticks off the family's wishes.
import extra/tui { Frame, Style }
import ./app { App }
import ./layout
import ./studio { Arrangement }
import ./styles
import ./wishes
import ./words

pub const columns = 29
const rows = layout.status_top

pub fn draw(game: App, group: Arrangement) -> Frame {
  var frame = Frame.new((columns, rows))
  wanted = game.sitting.puzzle.wishes
  frame.put(0, 0, "The {game.sitting.puzzle.surname} family", Style { bold: true })
  frame.put(0, 1, "{wishes.count_granted(wanted, group)} of {wanted.size} wishes granted", Style {})

  if game.hints_given() > 0 {
    // It's on the right, since a long seed puts the family's number on this line too.
    hints = game.hints_given().with_noun("hint", "hints")
    frame.put(columns - hints.size, 2, hints, Style { color: :cyan })
  }

  // The wishes of the person at the cursor stand out.
  at_cursor = group.who_is_at(game.cursor)
  var line = 3
  for index, wish in wanted {
    is_granted = wish.is_granted(group)
    frame.put(
      0,
      line,
      if is_granted { "✓" } else { "✗" },
      if is_granted { styles.granted } else { styles.refused },
    )

    is_theirs = at_cursor is some(who) and wish.people().has(who)
    style = Style {
      color: if is_theirs { :yellow } else { :usual },
      bold: is_theirs,
      reverse: game.selected == index,
    }

    frame.put(2, line, words.summary(wish, group), style)
    line += 1
    if wish is :print(order) {
      frame.put(2, line, words.names(group, order.faces, " "), Style { dim: true })
      line += 1
    }
  }

  draw_seed(edit frame, game)
  frame
}

// What it takes to meet this family again. A long seed has the last line to itself, and the only
// other one that's always free is above the wishes.
fn draw_seed(edit frame: Frame, game: App) {
  (family, seed) = ("Family {game.number}", "seed {game.seed}")
  both = "{family}, {seed}"
  if both.size <= columns { return frame.put(0, rows - 1, both, Style { dim: true }) }
  frame.put(0, 2, family, Style { dim: true })
  frame.put(0, rows - 1, seed, Style { dim: true })
}
