// Plays the same keys on the game and on the plain model, and compares the screen with the model
// after each. The figures for the layout are written out here, so that they check the game's own.
import extra/term_ui as ui
import extra/tui { Frame }
import ./crop
import ./faces { face_area, text_of }
import ./model { Model }
import ./player { Player, Stroke }
import ./portrait
import ./prints
import ./puzzle { Number }
import ./screens { asks_to_start_over, has_whole, has_whole_quit_question, hints_shown, text_at }
import ./studio { Place }
import ./words

// A window that's too small for the game, though not for a question.
pub data SmallWindow { columns: Columns, rows: Rows } where columns < 80 or rows < 24
pub type Columns = Int where 20 <= it <= 100
pub type Rows = Int where 6 <= it <= 30
pub type FewStrokes = List<Stroke> where it.size <= 4

// Single keys would seldom finish a move, and never a puzzle, so some steps take several.
pub type Step =
  | press(Stroke)
  | lead(who: u8, to: Place)
  | move(who: u8, to: Place)
  | take_hint
  | solve
  | see_prints
  | shrink_and_press(SmallWindow, FewStrokes)

pub fn expect_model_agrees(seed: Int, number: Number, steps: [Step]) {
  var duet = Duet { player: Player.new(seed, number), model: Model.new(seed, number) }
  for step in steps {
    match step {
      :press(stroke) => duet.press(stroke.keys)
      :lead(who, to) => duet.press(duet.keys_to_lead(who, to))
      :move(who, to) => duet.press(duet.keys_to_lead(who, to) + " ")
      :take_hint => for key in ["i", " "] { duet.press(key) }
      :solve => for who, sitter in copy duet.model.family.answer().sitters {
        duet.press(duet.keys_to_lead(who, sitter.place) + " ")
      }
      :see_prints => duet.see_prints()
      :shrink_and_press(window, strokes) => duet.shrink_and_press(window, strokes)
    }
  }
}

type Duet { player: Player, model: Model }

fn Duet.press(edit self, keys: Str) {
  for key in keys.chars { @model.press(key) }

  frame = @player.frame_after(keys)
  game = @player.game
  expect @player.session.has_quit() == @model.has_quit
  if @model.has_quit {
    // The game is still there, so the test can go on with it.
    (@player.session, @model.has_quit) = (ui.Session.new((80, 24)), false)
    return
  }

  expect game.sitting.group.sitters.map(sitter => sitter.place) == @model.places
  expect game.cursor == @model.cursor and game.leading_from == @model.picked
  expect_screen_of(@model, frame.text())
  expect_status_of(@model, frame.text())
  expect_pointers_of(@model, frame.text())
  expect_hidden_in_red(@model, frame)
}

fn Duet.keys_to_lead(self, who: Int, to: Place) -> Text {
  from = @model.places[who % @model.places.size]
  "{keys_between(@model.cursor, from)} {keys_between(from, to)}"
}

// The shortest way, since the screen is drawn again for every key.
fn keys_between(from: Place, to: Place) -> Text {
  (right, back) = (to.column - from.column, Int(to.row) - Int(from.row))
  across = if right < 0 { "h" } else { "l" }
  along = if back < 0 { "j" } else { "k" }
  across.repeat(right.abs()) + along.repeat(back.abs())
}

fn Duet.see_prints(edit self) {
  if @model.asking is not none { return }
  (group, wanted) = (@model.shown(), @model.family.wishes)
  whole = portrait.draw(group, @model.family.width, wanted)
  var sheets = ""
  for sheet in prints.sheets(whole, group, wanted, :true_color) {
    screen = @player.press("p")
    expect screen.contains(sheet.text())
    sheets.add(screen)
  }

  _ = @player.press("p")
  @model.press('p')
  orders = wanted.filter(wish => wish is :print(_))
  expect sheets.count("✓") == orders.count(wish => wish.is_granted(group))
  expect sheets.count("✓") + sheets.count("✗") == orders.size
  expect sheets.contains("they had pictured") == @model.shows_answer
  expect sheets.contains("The assistant's") == (@model.led_to is not none)
  @press("")
}

// The window grows again afterward.
fn Duet.shrink_and_press(edit self, window: SmallWindow, strokes: [Stroke]) {
  var screen = @player.resize(window.columns, window.rows)
  for stroke in strokes {
    expect_small_screen_of(@model, screen)
    for key in stroke.keys.chars { @model.press_in_small_window(key) }

    screen = @player.press(stroke.keys)
    if @model.has_quit { return @press("") }
    expect not @player.session.has_quit()
  }

  expect_small_screen_of(@model, screen)
  @player.session.resize((80, 24))
  @press("")
}

fn expect_small_screen_of(model: Model, screen: Str) {
  is_asking = model.quit_warning() is some(warning) and has_whole_quit_question(screen, warning)
  expect is_asking == (model.asking == :to_quit)
  expect screen.contains("Make the window") == (model.asking != :to_quit)
  expect not screen.contains("picture?") and not screen.contains("over?")
}

fn studio_left(model: Model) -> Int { 6 + (6 - model.family.width) * 7 / 2 }

// The plan, the portrait and the ticks all have to tell of the model's arrangement.
fn expect_screen_of(model: Model, screen: Str) {
  (group, width, wanted) = (model.shown(), model.family.width, model.family.wishes)
  left = studio_left(model)
  for place in studio.all_places(width) {
    name = if group.who_is_at(place) is some(who) { words.name(group, who) } else { "·" }
    written = text_at(screen, 20 - Int(place.row), left + 7 * place.column, 7)
    is_moved = model.led_to is not none
      and group.who_is_at(place) is some(who)
      and model.places[who] != place
    expect written.replace("«", "").replace("»", "").trim_chars(ascii_set(" []"))
      == if is_moved { "{name}*" } else { name }
  }

  // Marks go in the outer cells of a column, so those are left out.
  drawn = text_of(portrait.draw(group, width, wanted))
  for line in 0..portrait.rows {
    for column in 0..width {
      expect text_at(screen, line, left + 7 * column + 1, 5)
        == text_at(drawn, line, 7 * column + 2, 5)
    }
  }

  granted = wanted.map(wish => wish.is_granted(group))
  ticks = List.filled_by(17, line => text_at(screen, 3 + line, 51, 1)).filter(tick => tick != " ")
  expect ticks.map(tick => tick == "✓") == granted
  expect text_at(screen, 1, 51, 29).trim()
    == "{granted.count(it => it)} of {wanted.size} wishes granted"
  expect hints_shown(screen) == match model.hints {
    0 => ""
    1 => "1 hint"
    else => "{model.hints} hints"
  }

  expect text_at(screen, 20, 51, 29).trim() == "Family {model.number}, seed {model.seed}"
}

// The two lines under the plan, and the mark around a selected print.
fn expect_status_of(model: Model, screen: Str) {
  (group, wanted) = (model.shown(), model.family.wishes)
  missing = wanted.count(wish => not wish.is_granted(group))
  (about, verdict) = (text_at(screen, 21, 0, 80), text_at(screen, 22, 0, 80))
  if model.asking is some(:to_shoot) {
    expect about.contains("leave {missing.with_noun("wish", "wishes")} ungranted")
  } else if model.asking is some(:to_start_over) {
    expect asks_to_start_over(screen)
  } else if model.asking is some(:to_quit) {
    expect model.quit_warning() == "{about.trim()}" and verdict.trim() == "Close the studio?"
  } else if model.has_hint
      and model.advice?.hint() is some(hint)
      and model.picked == hint.move.from
      and model.cursor == hint.move.to {
    expect_hint_of(model, about)
    expect verdict.starts_with("{hint.moves_left} move")
  } else if model.led_to is some((_, moves)) and (model.last_key == 'i' or model.selected < 0) {
    expect missing == 0 and about.starts_with("You were {moves} move")
  } else if model.last_key == 'i' {
    expect missing == 0
    expect about.contains(if model.is_shot { "nobody needed to" } else { "nobody needs to" })
  } else if wanted.get(model.selected) is some(wish) {
    expect about.trim() == words.meaning(wish, group)
    expect verdict.trim() == words.verdict(wish, group)
  } else if model.shows_answer {
    expect about.contains("how the family had pictured it")
  } else if model.is_shot {
    expect about.contains("thanks you") == (missing == 0)
    expect verdict.trim() == tally_of(model)
  } else if missing == 0 and model.picked is none {
    expect verdict.contains("Press s")
  } else if group.who_is_at(model.cursor) is some(who) {
    expect about.trim() == words.introduction(group, who)
    expect verdict.trim() == words.whether_seen(group, who)
  } else {
    expect about.contains("An empty place")
  }

  if wanted.get(model.selected) is some(:print(order)) {
    // The pointers at the cursor's face are drawn over the corners.
    area = portrait.area_of(crop.framed(group, order.faces))
    left = studio_left(model) - portrait.margin
    expect text_at(screen, area.top, left + area.left, 1) is "┏" | "►"
    expect text_at(screen, area.bottom - 1, left + area.right - 1, 1) is "┛" | "◄"
  }
}

fn tally_of(model: Model) -> Text {
  perfect = model.album.filter(it => it.is_perfect)
  so_far = "Perfect portraits so far: {perfect.size} of {model.album.size}"
  helped = perfect.count(it => it.hints > 0)
  if helped == 0 { "{so_far}." } else { "{so_far}, {helped} with help." }
}

// It names just those who would move, and owns up to any wish that would be lost.
fn expect_hint_of(model: Model, about: Str) {
  (before, after) = (Model { ..model, picked: none }.shown(), model.shown())
  var movers = 0
  for who, sitter in after.sitters {
    expect has_whole(about, sitter.person.name) == (sitter.place != model.places[who])
    if sitter.place != model.places[who] { movers += 1 }
  }

  nth = ["first", "second", "third", "fourth", "fifth", "sixth"][model.cursor.column]
  expect about.contains(
    if movers == 2 { " swap." } else { "{model.cursor.row.name}'s {nth} place." }
  )
  expect about.contains("only for now.")
    == model.family.wishes.any(wish => wish.is_granted(before) and not wish.is_granted(after))
}

// Until the shot, the pointers are on each side of the face of whoever is at the cursor.
fn expect_pointers_of(model: Model, screen: Str) {
  group = model.shown()
  if not model.is_shot and group.who_is_at(model.cursor) is some(who) {
    face = face_area(group.sitters[who], model.family.width)
    left = studio_left(model) - portrait.margin
    expect text_at(screen, face.bottom - 1, left + face.left - 1, 1) == "►"
    expect text_at(screen, face.bottom - 1, left + face.right, 1) == "◄"
  } else {
    expect not screen.contains("►")
  }
}

// The names in red are those of the hidden people. Whoever is being led is in yellow instead.
fn expect_hidden_in_red(model: Model, frame: Frame) {
  group = model.shown()
  red = frame.runs()[17..21].flat_map(line => line.filter(run => run.style.color is :red))
  for who, sitter in group.sitters {
    is_led = model.picked is not none and sitter.place == model.cursor
    is_red = red.any(run => run.text.trim_chars(ascii_set(" []")) == sitter.person.name)
    expect is_red == (not group.shows(who) and not is_led)
  }
}
