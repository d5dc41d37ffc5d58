// Looks for a perfect portrait near an arrangement. Nothing here is trusted: the caller checks what
// it gets.
import random { Rng }
import ./crop
import ./puzzle { Puzzle }
import ./route
import ./search
import ./studio { Arrangement }
import ./wishes { Wish }

// Returns a perfect portrait that's as few moves away as any, or none if that's over the limit.
// Each further move takes some fifty times as long.
pub fn within(family: Puzzle, start: Arrangement, limit: Int) -> Arrangement? {
  var group = copy start
  for moves in 0..=limit {
    if mend(family, edit group, moves) { return group }
  }

  none
}

// Makes the portrait perfect if this many moves can, and otherwise leaves it as it was. A shortest
// way can begin with anyone who has to move, so it's enough to try those at fault for one wish.
fn mend(family: Puzzle, edit group: Arrangement, moves: Int) -> Bool {
  suspects = at_fault(family, group) else return true
  if moves == 0 { return false }
  for to in studio.all_places(family.width) {
    for who in suspects {
      from = group.sitters[who].place
      group.swap(from, to)
      if mend(family, edit group, moves - 1) { return true }
      group.swap(from, to)
    }
  }

  false
}

// Returns some people who can't all stay where they are, or none if the portrait is perfect.
fn at_fault(family: Puzzle, group: Arrangement) -> List<Size>? {
  // The last wishes are the quickest to judge, and name the fewest people.
  wish = try family.wishes.last_where(wish => not wish.is_granted(group))
  match wish {
    :every_face => with_hider(group, wishes.hidden_faces(group)[0])
    :print(order) => match crop.flaw(group, order.faces) else panic("the print was refused") {
      :hidden(who) => with_hider(group, who)
      // Hiding the stranger would mend the print, but every face has to show.
      :stranger(who) => order.faces + [who]
    }
    :in_row(_, _) | :beside(_, _) | :behind(_, _) | :apart(_, _) => wish.people()
  }
}

fn with_hider(group: Arrangement, who: Size) -> List<Size> {
  [who, group.hider_of(who) else panic("someone hides them")]
}

// The search is measured in swaps, and not in time, so that it always finds the same portrait.
// These take a fifth of a second for 18 people. Five times as many save about half a move more.
const rounds = 20
const swaps_per_round = 3_000

// What each move away from the start costs, beside the flaws in `cost_of`.
const cost_of_move = 4

// How much worse a swap may typically make things and be kept, as a round begins and as it ends.
const first_slack = 4.0
const last_slack = 1.5

// How often the swap that's tried is to put someone back where they started.
const chance_of_return = 0.1

// Returns the nearest perfect portrait that it can find by simulated annealing, or else the known
// one. The rounds set out in turn from the start and from the nearest so far.
pub fn nearest(family: Puzzle, start: Arrangement, known: Arrangement) -> Arrangement {
  var rng = random.new(0), best = copy known
  for round in 0..rounds {
    anneal(edit rng, family, start, if round % 2 == 0 { start } else { best }, edit best)
  }

  best
}

// Moves the group about, and replaces `best` with each perfect portrait that's nearer the start.
fn anneal(
  edit rng: Rng,
  family: Puzzle,
  start: Arrangement,
  take group: Arrangement,
  edit best: Arrangement,
) {
  places = studio.all_places(family.width)
  var cost =
    family.wishes.sum(wish => cost_of(group, wish)) + cost_of_move * route.distance(start, group)
  for swap in 0..swaps_per_round {
    who = rng.below(group.sitters.size)
    from = group.sitters[who].place
    to = if rng.chance(chance_of_return) {
      start.sitters[who].place
    } else {
      places[rng.below(places.size)]
    }

    if from == to { continue }
    slack = first_slack + (last_slack - first_slack) * F64(swap) / F64(swaps_per_round)
    allowance = (-slack * (1.0 - rng.float()).ln()).to_int() else panic("the logarithm is finite")
    group.swap(from, to)
    moves = route.distance(start, group)
    if cost_up_to(group, family.wishes, cost + allowance - cost_of_move * moves) is some(flaws) {
      cost = flaws + cost_of_move * moves
      if flaws == 0 and moves < route.distance(start, best) { best = copy group }
    } else {
      group.swap(from, to)
    }
  }
}

// Returns none as soon as the cost is over the limit, which most swaps' is.
fn cost_up_to(group: Arrangement, wanted: [Wish], limit: Int) -> Int? {
  var total = 0
  for _, wish in reverse wanted {
    total += cost_of(group, wish)
    if total > limit { return none }
  }

  total
}

// These add up to 0 only for a perfect portrait. They're apart from search.stet's costs, which
// can't be tuned without changing the family that each seed brings.
fn cost_of(group: Arrangement, wish: Wish) -> Int {
  match wish {
    :every_face => 10 * wishes.hidden_faces(group).size
    :print(order) => {
      cut = crop.around(group, order.faces)
      6 * (group.sitters.count(sitter => cut.touches(sitter)) - order.faces.size)
    }
    :in_row(faces, row) => 16 * faces.count(who => group.sitters[who].place.row != row)
    :beside(_, _) | :behind(_, _) | :apart(_, _) => if wish.is_granted(group) { 0 } else { 12 }
  }
}
