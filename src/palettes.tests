// The colors of the page, as each kind of terminal shows it.
import extra/tui { Frame }
import ./app { App }
import ./faces { alone, group_of }
import ./fixtures { EarlyNumber }
import ./page
import ./people { Headwear, Person }
import ./player { Player }
import ./portrait
import ./prints
import ./puzzle { Number }
import ./screens { Cells, cells_of }
import ./studio { Arrangement, Place, Sitter }

fn screen_of(game: App, palette: ColorSupport) -> Cells {
  cells_of(page.draw(game, palette), palette)
}

// The family has had its picture taken just as it arrived.
fn after_shot(seed: Int, number: Number) -> App {
  var game = App.new(seed, number)
  game.shoot()
  game
}

test "in 16 colors, Modibo's cap, the mat and the clothes don't have skin's color in the photograph" {
  screen = screen_of(after_shot(21, 1), :ansi16)
  (face, cap, mat) = (screen[4][26], screen[6][26], screen[16][26])
  expect face.glyph == '-' and cap.glyph == '▇' and mat.glyph == '┼'
  expect cap.ink != face.paper and mat.paper != face.paper
  for (column, row) in [(24, 5), (31, 6), (17, 11), (24, 11), (31, 11), (18, 15)] {
    expect screen[row][column].glyph == '█' and screen[row][column].ink != face.paper
  }
}

test "in 16 colors, Modibo's cap and the clothes don't have skin's color on the sheet of prints" {
  var game = after_shot(21, 1)
  game.screen = :prints(0)
  screen = screen_of(game, :ansi16)
  (face, cap) = (screen[6][11], screen[8][11])
  expect face.glyph == '-' and cap.glyph == '▇' and cap.ink != face.paper
  for (column, row) in [(9, 7), (16, 8), (2, 13), (9, 13), (16, 13)] {
    expect screen[row][column].glyph == '█' and screen[row][column].ink != face.paper
  }
}

test "in 16 colors, the photograph has Sekou's hair apart from Lassi's robe, and Safi from the backdrop" {
  screen = screen_of(after_shot(13, 1), :ansi16)
  (hair, robe) = (screen[9][19], screen[8][19])
  expect hair.glyph == '▇' and hair.ink != robe.paper

  (scarf, dress) = (screen[11][33], screen[15][33])
  for backdrop in screen[0][16..37] {
    expect scarf.paper != backdrop.paper and dress.paper != backdrop.paper
  }
}

type FewPlaces = List<Place> where it.size <= 20

// Presses Space at each of these places.
fn played(seed: Int, number: Number, places: [Place]) -> App {
  var game = App.new(seed, number)
  for place in places {
    right = place.column % game.sitting.puzzle.width - game.cursor.column
    game.move_cursor(i8(right), i8(Int(place.row) - Int(game.cursor.row)))
    game.pick_or_place()
  }

  game
}

// The studio, the photograph, the family's answer and the assistant's portrait.
fn stages_of(take game: App) -> List<App> {
  var stages: List<App> = [game]
  game.shoot()
  stages.push(game)
  game.toggle_answer()
  stages.push(game)
  game.toggle_advice()
  stages + [game]
}

// The game as it is, with each print selected, and at each sheet of its prints.
fn views_of(game: App) -> List<App> {
  var views: List<App> = [game], looking = copy game
  for _ in game.sitting.puzzle.wishes {
    looking.select_next(1)
    if looking.selected_wish() is some(:print(_)) { views.push(looking) }
  }

  for sheet in 0..page.print_sheets(game, :true_color).size {
    var leafing = copy game
    leafing.screen = :prints(sheet)
    views.push(leafing)
  }

  views
}

// Draws these people where the screen has the family, in 24-bit color, undeveloped and unmarked.
// The cells that aren't part of a picture have no such color.
fn plain_drawing(game: App, group: Arrangement) -> Cells {
  var frame = Frame.new((80, 24))
  (width, wanted) = (game.sitting.puzzle.width, game.sitting.puzzle.wishes)
  whole = portrait.draw(group, width, wanted)
  if game.screen is :prints(sheet) {
    frame.put_frame(0, 2, prints.sheets(whole, group, wanted, :true_color)[sheet])
  } else {
    whole.put_on(edit frame, 5 + (6 - width) * 7 / 2, 0, :true_color)
  }

  cells_of(frame, :true_color)
}

fn cells_of_portrait(group: Arrangement, palette: ColorSupport) -> Cells {
  canvas = portrait.draw(group, 1, [])
  var frame = Frame.new((canvas.columns, canvas.rows()))
  canvas.put_on(edit frame, 0, 0, palette)
  cells_of(frame, palette)
}

fn changed(group: Arrangement, change: fn(Person) -> Person) -> Arrangement {
  group_of(group.sitters.map(sitter => Sitter { ..sitter, person: change(sitter.person) }))
}

type Material = skin | hair | cloth | backdrop | floor | other

// What the ink and the paper depict, at each column and row that's part of a picture.
type Materials = Map<(Int, Int), (Material, Material)>

// Skin is whatever changes with people's complexions, hair with their age and cloth with their
// outfits. `drawing` has to put them where the screen has them, in 24-bit color.
fn materials_of(screen: Cells, group: Arrangement, drawing: fn(Arrangement) -> Cells) -> Materials {
  variants = [
    (Material.skin, drawing(changed(group, it => Person { ..it, complexion: it.complexion + 1 }))),
    (Material.hair, drawing(changed(group, it => Person { ..it, is_gray: not it.is_gray }))),
    // Every third outfit has a headwrap of the same shape.
    (Material.cloth, drawing(changed(group, it => Person { ..it, outfit: it.outfit + 3 }))),
  ]

  empty = cells_of_portrait(group_of([]), :true_color)
  (stripes, tiles) = (empty[0][..9].map(cell => cell.paper), empty[15][..9].map(cell => cell.paper))

  var found = Materials()
  for row, line in drawing(group) {
    for column, cell in line {
      if cell.ink is not :rgb(_, _, _) { continue }
      var ink = Material.other, paper = Material.other
      if stripes.has(cell.paper) { paper = :backdrop }
      if tiles.has(cell.paper) { paper = :floor }
      for (material, variant) in variants {
        if variant[row][column].ink != cell.ink { ink = material }
        if variant[row][column].paper != cell.paper { paper = material }
      }

      // A mark or a pointer takes the place of whatever was in its cell.
      if screen[row][column].glyph != cell.glyph { (ink, paper) = (:other, :other) }
      found[(column, row)] = (ink, paper)
    }
  }

  found
}

fn materials_in_view(screen: Cells, game: App) -> Materials {
  materials_of(screen, game.preview(), group => plain_drawing(game, group))
}

// What each of a terminal's colors is used to depict.
type ColorUses { by_color: Map<Text, Set<Material>> = Map() }

fn ColorUses.add(edit self, screen: Cells, materials: Materials) {
  for (column, row), (ink, paper) in materials {
    @by_color.get_or_insert("{screen[row][column].ink}", Set()).add(ink)
    @by_color.get_or_insert("{screen[row][column].paper}", Set()).add(paper)
  }
}

fn ColorUses.has(self, material: Material) -> Bool {
  @by_color.any((_, materials) => materials.has(material))
}

fn ColorUses.expect_told_apart(self) {
  for _, materials in @by_color {
    if materials.has(:skin) { expect materials.keys() == [:skin] }

    // Anyone may be put in front of anyone, so no two of these can share a color.
    expect [Material.hair, :cloth, :backdrop].count(it => materials.has(it)) <= 1
    expect not (materials.has(:cloth) and materials.has(:floor))
  }
}

fn expect_readable_in_16_colors(game: App) {
  screen = screen_of(game, :ansi16)
  materials = materials_in_view(screen, game)
  for (column, row), (ink, paper) in materials {
    cell = screen[row][column]

    // Hair stands out from the furniture too, and so do eyes and pointers from what they're on.
    if ink is :hair and paper is not :hair or cell.glyph is '•' | '►' | '◄' {
      expect cell.ink != cell.paper
    }

    // With nothing dimmed, the marks are all there is to show the crop.
    if cell.glyph is '┏' | '┓' | '┃' | '┗' | '┛' {
      expect cell.ink == :numbered(15) and cell.paper == :black
    }
  }

  var colors_used = ColorUses {}
  colors_used.add(screen, materials)
  expect colors_used.has(:skin) or game.screen is :prints(_)
  colors_used.expect_told_apart()
}

test "in 16 colors, skin, hair, cloth and the backdrop can be told apart in every view" (
  seed: Int,
  number: EarlyNumber,
  places: FewPlaces,
) {
  set_time_limit(120s)
  for stage in stages_of(played(seed, number, places)) {
    for view in views_of(stage) { expect_readable_in_16_colors(view) }
  }
}

test "in 16 colors, every view of a family of 18, which wears every cloth, can be read" {
  set_time_limit(120s)
  for stage in stages_of(App.new(each(3, 1960), 6)) {
    for view in views_of(stage) { expect_readable_in_16_colors(view) }
  }
}

test "in 16 colors, skin, hair, cloth and the backdrop can be told apart in every outfit" {
  set_time_limit(120s)
  var colors_used = ColorUses {}

  // That's more outfits and complexions than there are.
  for look in 0..24 {
    for headwear in Headwear.all {
      person = Person { name: "A", height: :tall, headwear, outfit: look, complexion: look }
      group = alone(Sitter { person, place: Place { row: :bench, column: 0 } })
      screen = cells_of_portrait(group, :ansi16)
      materials = materials_of(screen, group, it => cells_of_portrait(it, :true_color))
      expect [Material.skin, :cloth, :backdrop, :floor].all(material => {
        materials.any((_, depicted) => depicted.1 == material)
      })

      colors_used.add(screen, materials)
    }
  }

  colors_used.expect_told_apart()
}

test "in 16 colors, Sekou's hair stays while The in-laws is selected, and the crop is marked" {
  var game = if each(false, true) { after_shot(3, 6) } else { App.new(3, 6) }
  game.select_next(2)
  expect game.selected_wish() is some(:print(order)) and order.title == "The in-laws"

  screen = screen_of(game, :ansi16)
  dome = screen[9][23]
  expect dome.glyph == '▇' and dome.ink != dome.paper and dome.ink != screen[8][23].paper
  for (column, row, glyph) in [(34, 4, '┏'), (47, 4, '┓'), (34, 13, '┗'), (47, 13, '┛')] {
    corner = screen[row][column]
    expect corner.glyph == glyph and corner.ink != corner.paper
  }
}

test "in 16 colors, nothing is dimmed outside a crop" {
  var game = if each(false, true) { after_shot(1960, 6) } else { App.new(1960, 6) }
  before = screen_of(game, :ansi16)
  game.select_next(2)
  expect game.selected_wish() is some(:print(_))
  for row, line in screen_of(game, :ansi16)[..17] {
    for column in 5..49 {
      if line[column].glyph is '┏' | '┓' | '┃' | '┗' | '┛' | '►' | '◄' { continue }
      expect line[column] == before[row][column]
    }
  }
}

test "in 16 colors, a pointer is on black where it covers a crop's mark, and not elsewhere" {
  // The cursor is on Oumou, who is at the right edge of the only print.
  var game = App.new(9, 1)
  game.move_cursor(1, 0)
  game.select_next(2)
  cells = screen_of(game, :ansi16).flat_map(line => line)
  expect cells.filter(cell => cell.glyph is '►' | '◄').map(cell => cell.paper == :black)
    == [false, true]
}

// Returns how light one of the 256 colors is, from 0 to 255, or none if it isn't a gray.
fn gray_level(shade: tui.Color) -> Int? {
  :numbered(number) = shade else return none
  if number >= 232 { return 8 + 10 * (Int(number) - 232) }
  [(16, 0), (59, 95), (102, 135), (145, 175), (188, 215), (231, 255)].first_where(
    gray => gray.0 == number
  )?.1
}

test "in 256 colors, the Keïta family's photograph is gray, with 11 clear faces" {
  picture = screen_of(after_shot(1960, 6), :ansi256)[..17].flat_map(line => copy line[5..49])
  for cell in picture {
    expect gray_level(cell.ink) is not none and gray_level(cell.paper) is not none
  }

  features = picture.filter(cell => cell.glyph is '•' | '-' | '‿')
  expect features.size == 3 * 11
  for cell in features {
    expect gray_level(cell.ink) is some(ink)
      and gray_level(cell.paper) is some(skin)
      and skin - ink > 100
  }
}

fn expect_black_and_white_in_256_colors(game: App) {
  screen = screen_of(game, :ansi256)
  for (column, row), (_, paper) in materials_in_view(screen, game) {
    cell = screen[row][column]
    ink = gray_level(cell.ink) else panic("{cell.ink} isn't gray")

    // A print's border has the terminal's own background.
    if cell.paper is :usual { continue }
    behind = gray_level(cell.paper) else panic("{cell.paper} isn't gray")

    // Outside a crop, a face has half the light.
    if paper is :skin and cell.glyph is '•' | '-' | '‿' {
      expect behind - ink > if game.selected is none { 100 } else { 50 }
    }
  }
}

test "in 256 colors, every view of a photograph is gray, with clear eyes and mouths" (
  seed: Int,
  number: EarlyNumber,
  places: FewPlaces,
) {
  set_time_limit(120s)
  var game = played(seed, number, places)
  game.shoot()
  for view in views_of(game) { expect_black_and_white_in_256_colors(view) }
}

test "in 256 colors, every view of the Keïta family's photograph is gray" {
  for view in views_of(after_shot(1960, 6)) { expect_black_and_white_in_256_colors(view) }
}

test "the studio and the perfect portraits are given the same colors at 256 as in 24-bit" {
  for stage in stages_of(App.new(1960, 3)) {
    if stage.sitting.is_shot and stage.showing is :own { continue }
    for view in views_of(stage) {
      expect page.draw(view, :ansi256).runs() == page.draw(view, :true_color).runs()
    }
  }
}

fn is_in_color(frame: Frame) -> Bool {
  cells_of(frame, :true_color)
    .any(line => line.any(cell => cell.paper is :rgb(red, _, blue) and blue > red))
}

test "the photograph is developed, but the studio and the perfect portraits are in color" {
  var player = Player.new(3, 1)
  expect is_in_color(player.frame_after(""))
  expect not is_in_color(player.frame_after("sy"))
  expect is_in_color(player.frame_after("a"))
  expect is_in_color(player.frame_after("i"))
  expect not is_in_color(player.frame_after("i"))
}
