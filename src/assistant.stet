// The studio's assistant, who works out a whole way to a perfect portrait, and tells a move of it
// at a time.
import ./nearby
import ./puzzle { Puzzle }
import ./route { leads }
import ./studio { Arrangement, Move, Place, exchanged, place_after }

// No portrait that's this few moves away is ever missed.
const sure_moves = 2

// All that the player is told. `moves_left` includes this one.
pub data Hint { move: Move, moves_left: Size }

pub type Advice { pub readonly start: Arrangement, moves: List<Move>, end: Arrangement }
  claim leads(@start, @moves, @end)

// The moves stay in this family's columns, and end in a portrait that grants it every wish.
pub spec fn Advice.is_for(self, family: Puzzle) -> Bool {
  @end.has_same_people(family.arrival)
    and @end.fits(family.width)
    and (every move in @moves { move.fits(family.width) })
    and every wish in family.wishes { wish.is_granted(@end) }
}

pub fn Advice.moves_left(self) -> Size { @moves.size }

// Returns none if nobody needs to move.
pub fn Advice.hint(self) -> Hint? { Hint { move: try @moves.first(), moves_left: @moves.size } }

// Returns the portrait that the hints lead to.
pub fn Advice.portrait(self) -> read Arrangement { @end }

// Earlier advice stands for as long as it's followed. So its number falls by one with each move,
// and it leads where it first meant to.
pub fn advise(family: Puzzle, group: Arrangement, earlier: Advice?) -> Advice {
  proved require group.has_same_people(family.arrival) and group.fits(family.width)
  proved require if earlier is some(advice) { advice.is_for(family) }
  claim result.start == group and result.is_for(family)

  // The hints never run out before the portrait is perfect.
  claim if result.moves_left() == 0 {
    every wish in family.wishes { wish.is_granted(group) }
  }

  claim if earlier is some(advice)
      and advice.hint() is some(hint)
      and group.is_swap_of(advice.start, hint.move.from, hint.move.to) {
    result.moves_left() == hint.moves_left - 1 and result.portrait() == advice.portrait()
  }

  var known = copy family.answer()
  if earlier is some(advice) {
    if advice.after_first_move() is some(rest) and rest.start == group { return rest }
    if advice.start == group { return advice }

    // A move of the player's own then sets them back by one at most.
    if route.distance(group, advice.end) < route.distance(group, known) { known = copy advice.end }
  }

  var end = nearby.within(family, group, sure_moves) else nearby.nearest(family, group, known)
  loop {
    advice = approve(family, group, end) else panic("the search finds only perfect portraits")
    end = advice.shortcut(family) else return advice
  }
}

fn Advice.after_first_move(self) -> Advice? {
  Move { from, to } = try @moves.first()
  var start = copy @start
  start.swap(from, to)
  prove every sitter in @start.sitters {
    place_after(sitter.place, @moves) == place_after(exchanged(sitter.place, from, to), @moves[1..])
  } by {
    first_move_comes_first(sitter.place, @moves)
  }

  Advice { start, moves: copy @moves[1..], end: copy @end }
}

proof fn first_move_comes_first(place: Place, moves: [Move]) {
  require moves.size > 0
  claim place_after(place, moves)
    == place_after(exchanged(place, moves[0].from, moves[0].to), moves[1..])

  if moves.size > 1 { first_move_comes_first(place, moves[..moves.size - 1]) }
}

// Returns none unless the end is a perfect portrait of these people, in places that they can reach.
fn approve(family: Puzzle, start: Arrangement, end: Arrangement) -> Advice? {
  proved require start.has_same_people(family.arrival) and start.fits(family.width)
  claim if result is some(advice) { advice.start == start and advice.is_for(family) }

  is_sound = end.sitters.map(it => it.person) == start.sitters.map(it => it.person)
    and end.sitters.all(sitter => sitter.place.column < family.width)
    and family.wishes.all(wish => wish.is_granted(end))

  if not is_sound { return none }
  Advice { start, moves: route.between(start, end, family.wishes), end }
}

// Returns a nearer portrait, if the way passes within a move or two of one. The hint at that point
// would have to go there, so the advice may as well from the beginning.
fn Advice.shortcut(self, family: Puzzle) -> Arrangement? {
  var rest = copy self
  loop {
    rest = try rest.after_first_move()
    limit = min(sure_moves, rest.moves.size - 1)
    if nearby.within(family, rest.start, limit) is some(end) { return end }
  }
}
