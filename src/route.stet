// The shortest way from one arrangement of a family to another.
import ./studio { Arrangement, Move, Place, max_width, place_after }
import ./wishes { Wish }

pub spec fn leads(start: Arrangement, moves: [Move], end: Arrangement) -> Bool {
  end.has_same_people(start) and every who, sitter in end.sitters {
    sitter.place == place_after(start.sitters[who].place, moves)
  }
}

// Returns the fewest moves between the two. That's one for each person who is out of place, less
// one for each ring of people who want each other's places, since its last swap settles two.
pub fn distance(start: Arrangement, end: Arrangement) -> Int {
  var occupants = [-1; 4 * max_width], count = 0
  for who, sitter in start.sitters { occupants[index_of(sitter.place)] = who }

  for who, sitter in end.sitters {
    // A ring comes back only to its first person. Someone who is in place is a ring of one.
    var next = occupants[index_of(sitter.place)]
    while next > who { next = occupants[index_of(end.sitters[next].place)] }
    if next != who { count += 1 }
  }

  count
}

fn index_of(place: Place) -> Size { Int(place.row) * max_width + place.column }

// Returns as few moves as will do it. Each takes someone to where they end up, and that's as short
// in any order, so the moves that lose wishes are put off.
pub fn between(start: Arrangement, end: Arrangement, wanted: [Wish]) -> List<Move> {
  proved require end.has_same_people(start)
  claim leads(start, result, end)
  claim every width: Int {
    if start.fits(width) and end.fits(width) {
      every move in result { move.fits(width) }
    }
  }

  var group = copy start, moves = List<Move>()
  while group != end {
    invariant leads(start, moves, group)
    invariant every width: Int {
      if start.fits(width) and end.fits(width) {
        group.fits(width) and every move in moves { move.fits(width) }
      }
    }

    move = gentlest_move(group, end, wanted)
    group.swap(move.from, move.to)
    moves.push(move)
  }

  moves
}

// It loses the fewest wishes, and then grants the most.
fn gentlest_move(group: Arrangement, end: Arrangement, wanted: [Wish]) -> Move {
  claim any who, sitter in end.sitters {
    result == Move { from: group.sitters[who].place, to: sitter.place }
  }

  choices = List.filled_by(end.sitters.size, who => {
    Move { from: group.sitters[who].place, to: end.sitters[who].place }
  })

  choices.filter(move => move.from != move.to).min_by(move => {
    var after = copy group
    after.swap(move.from, move.to)
    (wishes.count_lost(wanted, group, after), -wishes.count_granted(wanted, after))
  }) else panic("someone is out of place")
}
