// Tells the player how to play, and which keys work now.
import extra/tui { Frame, Style }
import ./app { App }
import ./layout { body_top, columns, keys_line, rows }
import ./questions

const how_to_play = """
  You run Studio Soleil, in Bamako. Each family comes in its best clothes, and
  there is film for one shot. Grant every wish on the list before you take it.

  Faces   Anyone in front, in the same column, hides a face if their head or
          headwear passes its chin. Look out for tall headwraps. Hidden people
          are red on the seating plan.
  Rows    People sit on the mat and the bench, and stand on the floor and the
          step. Height matters less sitting down.
  Prints  A small print counts if one rectangle holds all of its faces and no
          part of another that shows. They needn't be neighbors: a cut can pass
          over a child's head. A hidden face never counts.

  Arrows or h j k l   move over the seating plan
  Space or Enter      pick someone, then place them or swap them with another
  Esc, u, r           call off a move, undo one, start the family over
  i                   ask the assistant for a hint, or later how near you came
  Tab, Shift-Tab      look at each wish, and at where a print would be cut
  p                   see the prints cut out
  s                   shoot; then a shows an answer, and n calls the next family

  Every family can be given all that it wishes for.
  """

pub fn draw() -> Frame {
  var frame = Frame.new((columns, rows))
  frame.put(0, 0, "Everyone in the Picture", Style { bold: true })
  for index, line in how_to_play.lines() { frame.put(0, body_top + index, line, Style {}) }

  frame.put(0, keys_line, "? or Esc back", Style { dim: true })
  frame
}

pub fn studio_keys(game: App) -> Str {
  if game.question is not none { return questions.answers }
  if game.leading_from is not none {
    return "Arrows try a place  Space place or swap  Esc go back  i hint"
  }

  if game.sitting.is_shot {
    return match game.showing {
      :own => "n next family  p prints  a answer  i assistant  Tab wishes  q quit"
      :answer => "n next family  p prints  a your photograph  i assistant  Tab wishes  q quit"
      :advice => "n next family  p prints  a answer  i your photograph  Tab wishes  q quit"
    }
  }

  "←↑↓→  Space pick  Tab wishes  p prints  u undo  i hint  s shoot  ? help  q quit"
}
