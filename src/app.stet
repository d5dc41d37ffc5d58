// The state of the game, and what the player can do to it. This module knows nothing about the
// screen.
import ./family
import ./puzzle { Number }
import ./sitting { Sitting }
import ./studio { Arrangement, Column, Place, Row }
import ./wishes { Wish }

// `prints` holds which sheet of them is showing.
pub type Screen = studio | prints(Size)

pub type App {
  pub readonly seed: Int,
  pub readonly number: Number,
  pub readonly sitting: Sitting,
  pub readonly cursor: Place,
  // Where the person who is being led around came from. They haven't moved until they're placed.
  pub readonly leading_from: Place? = none,
  // The position of the wish that's being looked at.
  pub readonly selected: Size? = none,
  pub screen: Screen = :studio,
}

pub fn App.new(seed: Int, number: Number) -> App {
  visit = Sitting.new(puzzle.generate(seed, number))
  App { seed, number, cursor: visit.group.sitters[family.grandmother].place, sitting: visit }
}

// Returns what to show, which includes the move that the player is trying out.
pub fn App.preview(self) -> Arrangement {
  var group = copy @sitting.group
  if @leading_from is some(from) { group.swap(from, @cursor) }
  group
}

// The cursor stops at the edges of the studio.
pub fn App.move_cursor(edit self, right: i8, back: i8) {
  column = @cursor.column + right
  row = Row.all.get(Int(@cursor.row) + back) else return
  if 0 <= column < @sitting.puzzle.width { @cursor = Place { row, column: Column(column) } }
}

// Picks the person at the cursor, or places the one who was picked.
pub fn App.pick_or_place(edit self) {
  if @leading_from.take() is some(from) {
    @sitting.swap(from, @cursor)
  } else if @sitting.group.who_is_at(@cursor) is not none {
    @leading_from = @cursor
  }
}

// Calls off the move that's being tried, or else stops looking at a wish.
pub fn App.cancel(edit self) {
  if @leading_from.take() is some(from) { @cursor = from } else { @selected = none }
}

// A move that's only being tried out counts as the last one.
pub fn App.undo(edit self) {
  if @leading_from is not none { return @cancel() }
  if @sitting.undo() is some(from) { @cursor = from }
}

// Steps through the wishes, with a stop at none of them between the last and the first.
pub fn App.select_next(edit self, step: i8) {
  count = @sitting.puzzle.wishes.size
  next = ((@selected else count) + step).floor_mod(count + 1)
  @selected = if next < count { next } else { none }
}

pub fn App.selected_wish(self) -> Wish? { @sitting.puzzle.wishes[try @selected] }
