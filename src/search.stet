// Finds arrangements by trial and error. Nothing here is trusted: the caller checks what it gets.
import random { Rng }
import ./crop
import ./people { Person }
import ./studio { Arrangement, Column, Place, Row, Width }
import ./wishes { Wish }

// Some sets of wishes can't be granted together, so it's quicker to give up and try another.
const max_swaps = 2_000

// How often a swap is kept though it makes things worse, to get out of a dead end.
const chance_of_detour = 0.01

// Puts each person in a random place.
pub fn scatter(edit rng: Rng, people: [Person], width: Width) -> Arrangement {
  var places = studio.all_places(width), group = Arrangement.new()
  rng.shuffle(edit places)

  // allow(slow-guard): checking that the place is free looks at 17 people at most.
  for who, person in people { group.add(person, places[who]) }

  group
}

// Moves people until the wishes are all granted, or until it gives up.
pub fn improve(edit rng: Rng, edit group: Arrangement, width: Width, goals: [Wish]) {
  places = studio.all_places(width)
  var cost = total_cost(group, goals)
  for _ in 0..max_swaps {
    if cost == 0 { return }
    from = group.sitters[rng.below(group.sitters.size)].place
    to = places[rng.below(places.size)]
    group.swap(from, to)
    new_cost = total_cost(group, goals)
    if new_cost <= cost or rng.chance(chance_of_detour) {
      cost = new_cost
    } else {
      group.swap(from, to)
    }
  }
}

fn total_cost(group: Arrangement, goals: [Wish]) -> Int { goals.sum(wish => cost_of(group, wish)) }

// Returns 0 for a wish that's granted, and otherwise more the further it is from that.
fn cost_of(group: Arrangement, wish: Wish) -> Int {
  match wish {
    :every_face => 4 * wishes.hidden_faces(group).size
    :in_row(faces, row) => 6 * faces.count(who => group.sitters[who].place.row != row)
    _ if wish.is_granted(group) => 0
    :print(order) => {
      cut = crop.around(group, order.faces)
      2 * (cut.right - cut.left) + cut.top - cut.bottom
    }
    :beside(_, _) | :behind(_, _) | :apart(_, _) => 4
  }
}
