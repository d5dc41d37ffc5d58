// The colors of the page, as terminals with fewer of them show it.
import ./puzzle { Number }

data Cell { glyph: Char, ink: tui.Color, paper: tui.Color }

// Sends the frame to an emulator, and returns each row of what that then shows.
fn cells_of(frame: Frame, palette: ColorSupport) -> List<List<Cell>> {
  var pane = tui.Pane.new(columns, rows, 0)
  _ = pane.push(frame.runs().map(line => tui.format_runs(line, palette)).join("\r\n"))
  pane.frame(0).runs().map(line => line.flat_map(run => {
    run.text.char_list()
      .map(glyph => Cell { glyph, ink: run.style.color, paper: run.style.background })
  }))
}

fn screen_of(game: App, palette: ColorSupport) -> List<List<Cell>> {
  cells_of(draw(game, palette), palette)
}

// The family has had its picture taken just as it arrived.
fn after_shot(seed: Int, number: Number) -> App {
  var game = App.new(seed, number)
  game.shoot()
  game
}

test "in 16 colors, Modibo's cap, the mat and the clothes don't have skin's color in the photograph" {
  screen = screen_of(after_shot(21, 1), :ansi16)
  (face, cap, mat) = (screen[4][26], screen[6][26], screen[16][26])
  expect face.glyph == '-' and cap.glyph == '▇' and mat.glyph == '┼'
  expect cap.ink != face.paper and mat.paper != face.paper
  for (column, row) in [(24, 5), (31, 6), (17, 11), (24, 11), (31, 11), (18, 15)] {
    expect screen[row][column].glyph == '█' and screen[row][column].ink != face.paper
  }
}

test "nor on the sheet of prints" {
  var game = after_shot(21, 1)
  game.screen = :prints(0)
  screen = screen_of(game, :ansi16)
  (face, cap) = (screen[6][11], screen[8][11])
  expect face.glyph == '-' and cap.glyph == '▇' and cap.ink != face.paper
  for (column, row) in [(9, 7), (16, 8), (2, 13), (9, 13), (16, 13)] {
    expect screen[row][column].glyph == '█' and screen[row][column].ink != face.paper
  }
}

test "in 16 colors, the photograph has Sekou's hair apart from Lassi's robe, and Safi from the backdrop" {
  screen = screen_of(after_shot(13, 1), :ansi16)
  (hair, robe) = (screen[9][19], screen[8][19])
  expect hair.glyph == '▇' and hair.ink != robe.paper

  (scarf, dress) = (screen[11][33], screen[15][33])
  for backdrop in screen[0][16..37] {
    expect scarf.paper != backdrop.paper and dress.paper != backdrop.paper
  }
}
