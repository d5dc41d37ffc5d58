// One family's visit: any number of moves, and then one shot.
import ./puzzle { Puzzle }
import ./studio { Arrangement, Move, Place, place_after }
import ./wishes

pub type Sitting {
  pub readonly puzzle: Puzzle,
  pub readonly group: Arrangement,
  // The moves that can be undone, oldest first.
  pub readonly moves: List<Move> = [],
  // How many moves have been made or taken back. It only rises, so it tells whether anyone has
  // moved since some earlier time, even if they're back where they were.
  pub readonly changes: Int = 0,
  pub readonly is_shot: Bool = false,
}
  // The people in the studio are always the ones who arrived.
  claim @group.has_same_people(@puzzle.arrival)

  // Nobody is outside the family's columns, and no undo would take them there.
  claim @group.fits(@puzzle.width)
  claim every move in @moves { move.fits(@puzzle.width) }

  // The moves are the whole story of how everyone got from where they arrived to where they are.
  claim every who, sitter in @group.sitters {
    sitter.place == place_after(@puzzle.arrival.sitters[who].place, @moves)
  }

  // Each move counts as a change when it's made, and again if it's taken back.
  claim every method {
    @changes == old @changes + (@moves.size - old @moves.size).abs()
  }

  // The family and its wishes never change.
  claim every method { identical(@puzzle, old @puzzle) }

  // There's film for only one shot.
  claim every method {
    if old @is_shot { identical(self, old self) }
  }

pub fn Sitting.new(take puzzle: Puzzle) -> Sitting {
  claim identical(result.puzzle, puzzle) and result.is_fresh()

  Sitting { group: puzzle.arrival, puzzle }
}

// The family is as it arrived, and the film hasn't been used.
pub spec fn Sitting.is_fresh(self) -> Bool {
  @group == @puzzle.arrival and @moves.is_empty() and not @is_shot
}

pub fn Sitting.swap(edit self, a: Place, b: Place) {
  require a.column < @puzzle.width and b.column < @puzzle.width
  proved require a.column < @puzzle.width and b.column < @puzzle.width
  claim @is_shot == old @is_shot
  claim if not @is_shot {
    @group.is_swap_of(old @group, a, b)
      and @moves == if a == b { old @moves } else { old @moves + [Move { from: a, to: b }] }
  }

  if @is_shot or a == b { return }
  @group.swap(a, b)
  @moves.push(Move { from: a, to: b })
  @changes += 1
}

// Takes back the last move, and returns the place that it began from.
pub fn Sitting.undo(edit self) -> Place? {
  claim @is_shot == old @is_shot
  claim if not @is_shot and (old @moves).last() is some(move) {
    result == move.from
      and @group.is_swap_of(old @group, move.from, move.to)
      and old @moves == @moves + [move]
  } else {
    result is none and identical(self, old self)
  }

  if @is_shot { return none }
  move = try @moves.pop()
  @group.swap(move.from, move.to)
  @changes += 1
  move.from
}

// Takes back every move at once.
pub fn Sitting.start_over(edit self) {
  claim if not old @is_shot { @is_fresh() }

  if @is_shot { return }
  @changes += @moves.size
  (@group, @moves) = (@puzzle.arrival, [])
}

pub fn Sitting.shoot(edit self) {
  claim @is_shot and @group == old @group and @moves == old @moves

  @is_shot = true
}

pub fn Sitting.granted(self) -> Size { wishes.count_granted(@puzzle.wishes, @group) }

pub fn Sitting.ungranted(self) -> Int { @puzzle.wishes.size - @granted() }

pub spec fn Sitting.grants_every_wish(self) -> Bool {
  every wish in @puzzle.wishes { wish.is_granted(@group) }
}

pub fn Sitting.is_perfect(self) -> Bool {
  claim result == @grants_every_wish()

  // No family is sent home happy with somebody's face missing.
  claim if result {
    every who in 0..@group.sitters.size { @group.shows(who) }
  }

  @ungranted() == 0
}

// Nothing calls this. It proves that undo puts back exactly what a move changed.
pub fn undo_reverses_a_move(take visit: Sitting, a: Place, b: Place) -> Bool {
  claim result

  if a == b or a.column >= visit.puzzle.width or b.column >= visit.puzzle.width { return true }
  var after = copy visit
  after.swap(a, b)
  _ = after.undo()
  after == Sitting { ..visit, changes: after.changes }
}

// Nothing calls this either. It proves that no sitting is ever lost before its shot: from wherever
// the family is, one move for each person makes the portrait perfect.
pub fn can_be_made_perfect(take visit: Sitting) -> Bool {
  claim result

  if visit.is_shot { return true }
  answer = copy visit.puzzle.answer()
  for who, sitter in answer.sitters {
    invariant every done in 0..who {
      visit.group.sitters[done].place == answer.sitters[done].place
    }

    visit.swap(visit.group.sitters[who].place, sitter.place)
  }

  visit.is_perfect()
}
