// One family's visit: any number of moves, and then one shot.
import ./puzzle { Puzzle }
import ./studio { Arrangement, Place }
import ./wishes

pub type Sitting {
  pub readonly puzzle: Puzzle,
  pub readonly group: Arrangement,
  // The swaps that can be undone, oldest first.
  pub readonly moves: List<(Place, Place)> = [],
  pub readonly is_shot: Bool = false,
}
  // The people in the studio are always the ones who arrived.
  claim @group.sitters.size == @puzzle.arrival.sitters.size
  claim every who, sitter in @group.sitters { sitter.person == @puzzle.arrival.sitters[who].person }

  // There's film for only one shot.
  claim every method {
    if old @is_shot { identical(self, old self) }
  }

pub fn Sitting.new(take puzzle: Puzzle) -> Sitting { Sitting { group: puzzle.arrival, puzzle } }

pub fn Sitting.swap(edit self, a: Place, b: Place) {
  require a.column < @puzzle.width and b.column < @puzzle.width

  if @is_shot or a == b { return }
  @group.swap(a, b)
  @moves.push((a, b))
}

// Takes back the last move, and returns the place that it began from.
pub fn Sitting.undo(edit self) -> Place? {
  if @is_shot { return none }
  (from, to) = try @moves.pop()
  @group.swap(from, to)
  from
}

pub fn Sitting.shoot(edit self) {
  claim @is_shot and @group == old @group

  @is_shot = true
}

pub fn Sitting.granted(self) -> Size { wishes.count_granted(@puzzle.wishes, @group) }

pub fn Sitting.ungranted(self) -> Int { @puzzle.wishes.size - @granted() }

pub fn Sitting.is_perfect(self) -> Bool { @ungranted() == 0 }
