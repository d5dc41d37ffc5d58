// The state of the game, and what the player can do to it. This module knows nothing about the
// screen.
import ./assistant { Hint }
import ./consultation { Consultation }
import ./family
import ./puzzle { Number }
import ./sitting { Sitting }
import ./studio { Arrangement, Column, Move, Place, Row }
import ./wishes { Wish, depth }

// `prints` holds which sheet of them is showing.
pub type Screen = studio | prints(Size) | help

// Something that can't be taken back, which the player is being asked about.
pub type Question = shoot | start_over | quit

// The player's own arrangement, the family's, or the one that the assistant would have led to.
pub type Showing = own | answer | advice

pub type App {
  pub readonly seed: Int,
  pub readonly number: Number,
  pub readonly sitting: Sitting,
  pub readonly cursor: Place,
  // Where the person who is being led around came from. They haven't moved until they're placed.
  pub readonly leading_from: Place? = none,
  // The position of the wish that's being looked at.
  pub readonly selected: Size? = none,
  pub screen: Screen = :studio,
  pub question: Question? = none,
  pub readonly showing: Showing = :own,
  consultation: Consultation = Consultation.new(),
  // Whether the assistant has replied, and the player hasn't gone on to anything else.
  pub readonly is_reply_fresh: Bool = false,
  // How many portraits have been taken, how many of them granted every wish, and how many of those
  // had a hint.
  pub readonly shots: Int = 0,
  pub readonly perfect_shots: Int = 0,
  pub readonly helped_shots: Int = 0,
}
  // No move is tried out on a photograph, and perfect portraits are a secret until there is one.
  claim if @sitting.is_shot { @leading_from is none } else { @showing is :own }

  // The cursor stays in the family's columns, so nobody can be led out of them.
  claim @cursor.column < @sitting.puzzle.width
  claim if @leading_from is some(from) {
    from.column < @sitting.puzzle.width and @sitting.group.who_is_at(from) is not none
  }

  // Only placing someone, undoing, starting over and calling the next family move anybody. The
  // shutter places whoever is being led.
  claim every method except [
    pick_or_place,
    undo,
    start_over,
    reach_for_shutter,
    shoot,
    call_next_family,
  ] {
    @sitting.group == old @sitting.group and @sitting.moves == old @sitting.moves
  }

  // A shot counts once, when it's taken, and as perfect exactly when it grants every wish.
  claim 0 <= @perfect_shots <= @shots and if @sitting.is_shot { @shots > 0 }
  claim every method {
    if @sitting.is_shot and not old @sitting.is_shot {
      @shots == old @shots + 1
        and @perfect_shots == old @perfect_shots + if @sitting.grants_every_wish() { 1 } else { 0 }
    } else {
      @shots == old @shots and @perfect_shots == old @perfect_shots
    }
  }

  // A perfect portrait counts as helped exactly when its family had a hint.
  claim 0 <= @helped_shots <= @perfect_shots
  claim every method {
    @helped_shots
      == old @helped_shots
        + if @perfect_shots > old @perfect_shots and @consultation.hints_given > 0 { 1 } else { 0 }
  }

  // Only asking the assistant changes what it has worked out, or told.
  claim every method except [ask_for_hint, toggle_advice, call_next_family] {
    identical(@consultation, old @consultation)
  }

  // The count of hints stays until the family leaves. A hint stands exactly until a move is made or
  // undone, or the shot is taken.
  claim every method except [ask_for_hint, call_next_family] {
    @consultation.hints_given == old @consultation.hints_given
      and @consultation.standing_hint(@sitting)
        == if @sitting.moves.size == old @sitting.moves.size and not @sitting.is_shot {
          (old @consultation).standing_hint(old @sitting)
        } else {
          none
        }
  }

  // What the assistant tells or shows is for this family, from where everyone is now.
  claim @consultation.is_about(@sitting)
  claim if @showing is :advice { @consultation.is_up_to_date(@sitting) }

  // Nothing else uses up the film.
  claim every method except [reach_for_shutter, shoot, call_next_family] {
    @sitting.is_shot == old @sitting.is_shot
  }

  // The family stays until the next one is called, and its photograph stays as it was taken.
  claim every method except [call_next_family] {
    @seed == old @seed
      and @number == old @number
      and identical(@sitting.puzzle, old @sitting.puzzle)
      and if old @sitting.is_shot { identical(@sitting, old @sitting) }
  }

  // The answer is shown only to a player who asks for it.
  claim every method except [toggle_answer] {
    if @showing is :answer { old @showing is :answer }
  }

  // So is the assistant's portrait.
  claim every method except [toggle_advice] {
    if @showing is :advice { old @showing is :advice }
  }

pub fn App.new(seed: Int, number: Number) -> App {
  claim result.seed == seed and result.number == number and result.sitting.is_fresh()
  claim result.shots == 0 and result.perfect_shots == 0 and result.helped_shots == 0
  claim result.hints_given() == 0

  visit = Sitting.new(puzzle.generate(seed, number))
  App { seed, number, cursor: visit.group.sitters[family.grandmother].place, sitting: visit }
}

// Returns what to show, which includes the move that the player is trying out.
pub fn App.preview(self) -> Arrangement {
  // Until the shot, this is one move at most from the player's own, so it keeps the answer secret.
  claim if not @sitting.is_shot {
    result.is_swap_of(@sitting.group, @leading_from else @cursor, @cursor)
  }

  claim if @sitting.is_shot and @showing is :own { result == @sitting.group }
  claim if @showing is :answer { result == @sitting.puzzle.answer() }
  claim if @showing is :advice {
    every wish in @sitting.puzzle.wishes { wish.is_granted(result) }
  }

  claim result.has_same_people(@sitting.puzzle.arrival) and result.fits(@sitting.puzzle.width)

  if @showing is :answer { return @sitting.puzzle.answer() }
  if @showing is :advice { return @consultation.portrait() }
  var group = copy @sitting.group
  if @leading_from is some(from) { group.swap(from, @cursor) }
  group
}

// The cursor stops at the edges of the studio.
pub fn App.move_cursor(edit self, right: i8, back: i8) {
  claim identical(self, App { ..old self, cursor: @cursor })
  claim if 0 <= old @cursor.column + right < @sitting.puzzle.width
      and 0 <= depth(old @cursor.row) + back <= depth(:step) {
    @cursor.column == old @cursor.column + right
      and depth(@cursor.row) == depth(old @cursor.row) + back
  } else {
    @cursor == old @cursor
  }

  column = @cursor.column + right
  row = Row.all.get(Int(@cursor.row) + back) else return
  if 0 <= column < @sitting.puzzle.width { @cursor = Place { row, column: Column(column) } }
}

// The person who was led from there has changed places with whoever was at the cursor, and that's
// the next move that undo would take back.
pub spec fn App.has_placed(self, before: App, from: Place) -> Bool {
  @leading_from is none
    and @sitting.group.is_swap_of(before.sitting.group, from, before.cursor)
    and @sitting.moves
      == before.sitting.moves
        + if from == before.cursor { [] } else { [Move { from, to: before.cursor }] }
}

// Picks the person at the cursor, or places the one who was picked.
pub fn App.pick_or_place(edit self) {
  claim @cursor == old @cursor
  claim if old @leading_from is some(from) {
    @has_placed(old self, from)
  } else {
    identical(@sitting, old @sitting)
      and @leading_from
        == if @sitting.is_shot or @sitting.group.who_is_at(@cursor) is none {
          none
        } else {
          @cursor
        }
  }

  if @leading_from.take() is some(from) {
    @sitting.swap(from, @cursor)
  } else if not @sitting.is_shot and @sitting.group.who_is_at(@cursor) is not none {
    @leading_from = @cursor
  }
}

// Calls off the move that's being tried, or else stops looking at a wish.
pub fn App.cancel(edit self) {
  claim @leading_from is none and @cursor == (old @leading_from else old @cursor)

  if @leading_from.take() is some(from) { @cursor = from } else { @selected = none }
}

// A move that's only being tried out counts as the last one.
pub fn App.undo(edit self) {
  claim @leading_from is none
  claim if old @leading_from is none
      and not old @sitting.is_shot
      and (old @sitting.moves).last() is some(move) {
    @sitting.group.is_swap_of(old @sitting.group, move.from, move.to)
      and @sitting.moves + [move] == old @sitting.moves
      and @cursor == move.from
  } else {
    identical(@sitting, old @sitting)
  }

  if @leading_from is not none { return @cancel() }
  if @sitting.undo() is some(from) { @cursor = from }
}

// Everyone is where they arrived, and the cursor is on the grandmother. No move is being tried, no
// wish is selected, and there's nothing to undo.
pub spec fn App.is_as_they_walked_in(self) -> Bool {
  @sitting.is_fresh()
    and @leading_from is none
    and @selected is none
    and @sitting.group.who_is_at(@cursor) == family.grandmother
}

// Moves that would be thrown away are asked about first.
pub fn App.start_over_or_ask(edit self) {
  claim if old @sitting.is_shot {
    identical(self, old self)
  } else if (old @sitting.moves).is_empty() {
    @is_as_they_walked_in() and @question == old @question
  } else {
    identical(self, App { ..old self, question: :start_over })
  }

  if @has_moves_to_lose() { @question = :start_over } else { @start_over() }
}

// Puts the studio back as it was when the family walked in. That can't bring back the film, and
// the player still knows what the assistant said, so the hints stay counted.
pub fn App.start_over(edit self) {
  claim if old @sitting.is_shot { identical(self, old self) } else { @is_as_they_walked_in() }
  claim @question == old @question

  if @sitting.is_shot { return }
  @sitting.start_over()
  (@leading_from, @selected) = (none, none)
  @cursor = @sitting.group.sitters[family.grandmother].place
}

// Calls off the move that's being tried, and tries the one that the assistant suggests, if any.
pub fn App.ask_for_hint(edit self) {
  claim identical(@sitting, old @sitting) and @showing == old @showing
  claim if @sitting.is_shot or @sitting.grants_every_wish() {
    @leading_from is none and identical(@consultation, old @consultation)
  } else {
    @previewed_hint() is not none
      and @hints_given()
        == (old self).hints_given() + if (old self).standing_hint() is none { 1 } else { 0 }
  }

  if @sitting.is_shot { return }
  if @leading_from is not none { @cancel() }
  @is_reply_fresh = true
  if @sitting.is_perfect() { return }

  move = @consultation.give_hint(@sitting).move
  if @sitting.group.who_is_at(move.from) is none { panic("a hint leads someone") }
  (@leading_from, @cursor) = (move.from, move.to)
}

// After the shot, turns to the portrait that the hints would have led to, or back to the
// photograph. If that was perfect, the assistant only says so.
pub fn App.toggle_advice(edit self) {
  claim identical(@sitting, old @sitting)
  claim if not @sitting.is_shot { identical(self, old self) }
  claim (@showing is :advice)
    == (@sitting.is_shot and not @sitting.grants_every_wish() and old @showing != :advice)

  if not @sitting.is_shot { return }
  if @showing is :advice {
    @showing = :own
    return
  }

  @is_reply_fresh = true
  if @sitting.is_perfect() { return }
  @consultation.update_advice(@sitting)
  @showing = :advice
}

pub fn App.dismiss_reply(edit self) { @is_reply_fresh = false }

pub fn App.hints_given(self) -> Int { @consultation.hints_given }

pub fn App.standing_hint(self) -> Hint? { @consultation.standing_hint(@sitting) }

// Returns the standing hint if it's the move that's being tried.
pub fn App.previewed_hint(self) -> Hint? {
  hint = try @standing_hint()
  if @leading_from == hint.move.from and @cursor == hint.move.to { hint } else { none }
}

// Returns how far the photograph is from the assistant's portrait, while that's showing.
pub fn App.moves_away(self) -> Size? {
  if @showing is :advice { @consultation.moves_left() } else { none }
}

// Steps through the wishes, with a stop at none of them between the last and the first.
pub fn App.select_next(edit self, step: i8) {
  count = @sitting.puzzle.wishes.size
  next = ((@selected else count) + step).floor_mod(count + 1)
  @selected = if next < count { next } else { none }
}

pub fn App.selected_wish(self) -> Wish? { @sitting.puzzle.wishes[try @selected] }

// The camera takes what's on the screen, so whoever is being led stays where they are. A portrait
// that would disappoint the family is asked about first.
pub fn App.reach_for_shutter(edit self) {
  claim if old @leading_from is some(from) {
    @has_placed(old self, from)
  } else {
    @sitting.group == old @sitting.group and @sitting.moves == old @sitting.moves
  }

  claim if not old @sitting.is_shot { @sitting.group == (old self).preview() }
  claim if old @sitting.is_shot or @sitting.grants_every_wish() {
    @sitting.is_shot and @question == old @question
  } else {
    not @sitting.is_shot and @question == :shoot
  }

  if @sitting.is_shot { return }
  if @leading_from is not none { @pick_or_place() }
  if @sitting.is_perfect() { @shoot() } else { @question = :shoot }
}

pub fn App.shoot(edit self) {
  claim @sitting.is_shot and @question == old @question
  claim if not old @sitting.is_shot { @sitting.group == (old self).preview() }

  if @sitting.is_shot { return }
  if @leading_from is not none { @pick_or_place() }
  @selected = none
  @sitting.shoot()
  @shots += 1
  if @sitting.is_perfect() {
    @perfect_shots += 1
    if @hints_given() > 0 { @helped_shots += 1 }
  }
}

pub fn App.toggle_answer(edit self) {
  claim @showing == if @sitting.is_shot and old @showing != :answer { :answer } else { :own }

  if @sitting.is_shot {
    @showing = if @showing is :answer { :own } else { :answer }
  }
}

pub fn App.call_next_family(edit self) {
  // A family is never sent away before its shot.
  claim if old @sitting.is_shot {
    @seed == old @seed
      and @number == old @number + 1
      and @sitting.is_fresh()
      and @hints_given() == 0
  } else {
    identical(self, old self)
  }

  if not @sitting.is_shot { return }
  self = App {
    ..App.new(@seed, @number + 1),
    shots: @shots,
    perfect_shots: @perfect_shots,
    helped_shots: @helped_shots,
  }
}

// Once the shot is taken, the moves that led to it no longer matter.
pub fn App.has_moves_to_lose(self) -> Bool {
  not @sitting.is_shot and not @sitting.moves.is_empty()
}

// Nothing is saved, so quitting loses the tally as well as any moves.
pub fn App.has_moves_or_tally_to_lose(self) -> Bool { @has_moves_to_lose() or @shots > 0 }

// Nothing calls this. It proves that from any arrangement, following the hints reaches a perfect
// portrait in no more moves than the assistant said, and that the number falls with each one.
pub fn following_hints_ends_perfect(take game: App) -> Bool {
  claim result

  if game.sitting.is_shot { return true }
  game.ask_for_hint()
  said = game.previewed_hint()?.moves_left else 0
  for made in 0..said {
    invariant game.sitting.grants_every_wish()
      or game.previewed_hint() is some(hint) and hint.moves_left == said - made

    if game.sitting.is_perfect() { return true }
    if game.previewed_hint()?.moves_left != said - made { return false }
    game.pick_or_place()
    game.ask_for_hint()
  }

  game.sitting.is_perfect()
}
