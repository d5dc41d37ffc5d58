// A plain model of the game, written from README.md's keys and NOTES.md. It shares the making of
// puzzles and the judging of wishes with the real one, and the choice of hints, but nothing about
// moves, undo or the score.
import ./assistant { Advice }
import ./puzzle { Number, Puzzle }
import ./studio { Arrangement, Column, Place, Row }

pub type Asking = to_shoot | to_start_over | to_quit

// Undo goes back to one of these.
pub data Snapshot { places: List<Place>, cursor: Place }

pub data Photograph { is_perfect: Bool, hints: Int }

pub data Model {
  seed: Int,
  number: Number,
  family: Puzzle,
  // Where each person is.
  places: List<Place>,
  cursor: Place,
  history: List<Snapshot> = [],
  picked: Place? = none,
  // The position of the wish that's being looked at, or -1.
  selected: Int = -1,
  asking: Asking? = none,
  advice: Advice? = none,
  // Whether there has been a hint since the last move or undo.
  has_hint: Bool = false,
  hints: Int = 0,
  last_key: Char = ' ',
  is_shot: Bool = false,
  shows_answer: Bool = false,
  // After the shot, the portrait that following the hints came to, and how many there were.
  led_to: (Arrangement, Int)? = none,
  album: List<Photograph> = [],
  has_quit: Bool = false,
}

pub fn Model.new(seed: Int, number: Number) -> Model {
  family = puzzle.generate(seed, number)
  places = family.arrival.sitters.map(sitter => sitter.place)
  Model { seed, number, cursor: places[0], places, family }
}

fn Model.places_if_placed(self) -> List<Place> {
  from = @picked else return @places
  @places.map(place => if place == from {
    @cursor
  } else if place == @cursor {
    from
  } else {
    place
  })
}

// What the player should see.
pub fn Model.shown(self) -> Arrangement {
  if @shows_answer { return @family.answer() }
  if @led_to is some((portrait, _)) { return portrait }
  var group = Arrangement.new()
  for who, place in @places_if_placed() { group.add(@family.arrival.sitters[who].person, place) }

  group
}

fn Model.is_perfect(self) -> Bool {
  group = @shown()
  @family.wishes.all(wish => wish.is_granted(group))
}

fn Model.place(edit self) {
  from = @picked else return
  if from != @cursor {
    @history.push(Snapshot { places: @places, cursor: from })
    @has_hint = false
  }

  @places = @places_if_placed()
  @picked = none
}

fn Model.shoot(edit self) {
  @album.push(Photograph { is_perfect: @is_perfect(), hints: @hints })
  (@is_shot, @selected) = (true, -1)
}

fn Model.ask(edit self) {
  if @picked is some(from) { (@cursor, @picked) = (from, none) }
  if @is_perfect() { return }
  @advice = assistant.advise(@family, @shown(), @advice)
  hint = @advice?.hint() else panic("there's no hint")
  if not @has_hint { @hints += 1 }
  (@picked, @cursor, @has_hint) = (hint.move.from, hint.move.to, true)
}

// Plays on as if the shot hadn't been taken, and takes every hint.
fn Model.ask_after_shot(edit self) {
  var player = Model { ..self, is_shot: false, shows_answer: false, led_to: none }, moves = 0
  while not player.is_perfect() {
    player.ask()
    player.place()
    moves += 1
  }

  if moves > 0 { (@led_to, @shows_answer) = ((player.shown(), moves), false) }
}

fn Model.step(edit self, right: Int, back: Int) {
  @cursor = Place {
    row: Row.all[(Int(@cursor.row) + back).clamp(0, 3)],
    column: Column((@cursor.column + right).clamp(0, @family.width - 1)),
  }
}

// The family walks in again. The assistant takes that as the undoing of each move.
fn Model.start_over(edit self) {
  self = Model {
    ..Model.new(@seed, @number),
    album: @album,
    hints: @hints,
    advice: @advice,
    has_hint: @has_hint and @history.is_empty(),
  }
}

// What q warns of, or none if it quits at once.
pub fn Model.quit_warning(self) -> Text? {
  if not @is_shot and not @history.is_empty() {
    return "This portrait hasn't been taken, and your moves won't be kept."
  }

  if @album.is_empty() { none } else { "Today's portraits won't be kept." }
}

fn Model.press_q(edit self) {
  if @quit_warning() is none { @has_quit = true } else { @asking = :to_quit }
}

// Only q works there, and the answers to its question.
pub fn Model.press_in_small_window(edit self, key: Char) {
  if @asking == :to_quit { @press(key) } else if key == 'q' { @press_q() }
}

pub fn Model.press(edit self, key: Char) {
  if @asking is some(question) {
    if key is 'y' | 'n' | '\x1b' { @asking = none }
    if key == 'y' {
      match question {
        :to_shoot => @shoot()
        :to_start_over => @start_over()
        :to_quit => @has_quit = true
      }
    }

    return
  }

  @last_key = key
  match key {
    'h' => @step(-1, 0)
    'l' => @step(1, 0)
    'j' => @step(0, -1)
    'k' => @step(0, 1)
    ' ' | '\r' if @picked is not none => @place()
    ' ' | '\r' if not @is_shot and @places.has(@cursor) => @picked = @cursor
    'u' | '\x1b' if @picked is some(from) => (@cursor, @picked) = (from, none)
    '\x1b' => @selected = -1
    '\t' => @selected = if @selected + 1 < @family.wishes.size { @selected + 1 } else { -1 }
    'u' if not @is_shot => if @history.pop() is some(before) {
      (@places, @cursor, @has_hint) = (before.places, before.cursor, false)
    }
    'r' if not @is_shot => if @history.is_empty() {
      @start_over()
    } else {
      @asking = :to_start_over
    }
    's' if not @is_shot => {
      @place()
      if @is_perfect() { @shoot() } else { @asking = :to_shoot }
    }
    'i' if not @is_shot => @ask()
    'i' if @led_to is not none => (@led_to, @last_key) = (none, ' ')
    'i' => @ask_after_shot()
    'a' if @is_shot => (@shows_answer, @led_to) = (not @shows_answer, none)
    'n' if @is_shot => self = Model { ..Model.new(@seed, @number + 1), album: @album }
    'q' => @press_q()
    else => {}
  }
}
