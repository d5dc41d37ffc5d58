// Makes a puzzle backward: first a good portrait, then wishes that it grants, then a muddle.
import random { Rng }
import ./family { Family, FamilySize }
import ./search
import ./studio { Arrangement, Row, Width }
import ./wishes { Order, Wish }

// `requests` counts the wishes about who is next to whom.
data Difficulty { size: FamilySize, width: Width, prints: Size, requests: Size }

table difficulty(number: Int) -> Difficulty {
  1    => Difficulty { size: 7, width: 3, prints: 1, requests: 1 }
  2    => Difficulty { size: 10, width: 4, prints: 2, requests: 2 }
  3    => Difficulty { size: 12, width: 5, prints: 2, requests: 3 }
  4    => Difficulty { size: 14, width: 5, prints: 3, requests: 4 }
  5    => Difficulty { size: 16, width: 6, prints: 3, requests: 5 }
  else => Difficulty { size: 18, width: 6, prints: 4, requests: 6 }
}

// A family's place in the day's line.
pub type Number = Int where it >= 1

pub type Puzzle {
  pub readonly surname: Text,
  // How many columns of the studio are in use.
  pub readonly width: Width,
  pub readonly wishes: List<Wish>,
  solution: Arrangement,
  // Where everyone is when the player starts.
  pub readonly arrival: Arrangement,
}
  // The solution is for the people who arrive, in places that the player can move them to.
  claim @solution.has_same_people(@arrival)
  claim @solution.fits(@width) and @arrival.fits(@width)

  // It shows every face and grants every wish. The way that they arrive grants a third at most.
  claim @wishes.has(:every_face)
  claim @wishes.all(wish => wish.is_granted(@solution))
  claim 3 * @wishes.count(wish => wish.is_granted(@arrival)) <= @wishes.size

  // So there's always something for the player to do.
  claim not @wishes.all(wish => wish.is_granted(@arrival))

  // No two prints have the same title.
  claim every a in 0..@wishes.size {
    every b in 0..@wishes.size {
      if a != b and @wishes[a] is :print(one) and @wishes[b] is :print(other) {
        one.title != other.title
      }
    }
  }

// This is the only way for another module to read the solution. main.stet says which may call it.
pub fn Puzzle.answer(self) -> read Arrangement { @solution }

// The same seed and number always give the same puzzle.
pub fn generate(seed: Int, number: Number) -> Puzzle {
  var rng = random.stream(seed, number)
  loop {
    draft = propose(edit rng, difficulty(number)) else continue
    if approve(draft) is some(puzzle) { return puzzle }
  }
}

// What the search came up with, before it's checked.
data Draft {
  surname: Text,
  width: Width,
  wanted: List<Wish>,
  solution: Arrangement,
  arrival: Arrangement,
}

// Returns none unless the solution works, the family arrives far from one, and its prints can be
// told apart.
fn approve(take draft: Draft) -> Puzzle? {
  Draft { surname, width, wanted, solution, arrival } = take draft
  is_fair = solution.sitters.map(it => it.person) == arrival.sitters.map(it => it.person)
    and solution.sitters.all(sitter => sitter.place.column < width)
    and arrival.sitters.all(sitter => sitter.place.column < width)
    and wanted.has(:every_face)
    and wanted.all(wish => wish.is_granted(solution))
    and 3 * wishes.count_granted(wanted, arrival) <= wanted.size

  if not is_fair or repeats_a_title(wanted) { return none }
  Puzzle { surname, width, wishes: wanted, solution, arrival }
}

fn repeats_a_title(wanted: [Wish]) -> Bool {
  for at, wish in wanted {
    :print(order) = wish else continue
    if wanted[..at].any(earlier => earlier is :print(other) and other.title == order.title) {
      return true
    }
  }

  false
}

// Returns none if this family and its orders couldn't be arranged.
fn propose(edit rng: Rng, level: Difficulty) -> Draft? {
  clients = family.invent(edit rng, level.size)
  customs: List<Wish> = [
    :in_row([family.grandmother, family.grandfather], :bench),
    :in_row([family.baby], :mat),
  ]
  var wanted: List<Wish> = [:every_face]
  for order in pick_orders(edit rng, clients, level.prints) { wanted.push(:print(order)) }

  wanted.extend(customs)

  var solution = search.scatter(edit rng, clients.people, level.width)
  search.improve(edit rng, edit solution, level.width, wanted)
  if wishes.count_granted(wanted, solution) < wanted.size { return none }
  wanted.append(try pick_requests(edit rng, solution, level.requests))

  // The baby is set down safely, but the others stop wherever they like.
  var arrival = search.scatter(edit rng, clients.people, level.width)
  search.improve(edit rng, edit arrival, level.width, customs[1..])

  Draft { surname: clients.surname, width: level.width, wanted, solution, arrival }
}

// The first order is for three faces or more, since a pair is easy to cut out.
fn pick_orders(edit rng: Rng, clients: Family, count: Size) -> List<Order> {
  var orders = copy clients.possible_orders
  rng.shuffle(edit orders)
  large = orders.find_where(order => order.faces.size >= 3) else panic("every family has a baby")
  orders.swap(0, large)
  orders.truncate(count)
  clients.tell_newlyweds_apart(edit orders)
  orders
}

type RequestKind = beside | behind | apart

// Most requests are to be beside someone.
const request_kinds: [RequestKind; 6] = [:beside, :beside, :apart, :behind, :beside, :beside]

// Returns wishes that this arrangement grants, with nobody named in more than two of them.
fn pick_requests(edit rng: Rng, solution: Arrangement, count: Size) -> List<Wish>? {
  var picked = List<Wish>()
  for kind in request_kinds[..count] {
    candidates = possible_requests(solution, kind).filter(wish => {
      people = wish.people()
      people.all(who => picked.count(other => other.people().has(who)) < 2)
        and not picked.any(other => people.all(who => other.people().has(who)))
    })

    picked.push(try rng.choice(candidates))
  }

  picked
}

// The baby has no opinions, and nobody wants to be kept away from it.
fn possible_requests(solution: Arrangement, kind: RequestKind) -> List<Wish> {
  var found = List<Wish>()
  for a in 0..solution.sitters.size {
    for b in 0..solution.sitters.size {
      if a == b or a == family.baby or (b == family.baby and kind is :apart) { continue }
      wish: Wish = match kind {
        :beside => :beside(a, b)
        :behind => :behind(a, b)
        :apart => :apart(a, b)
      }

      if wish.is_granted(solution) { found.push(wish) }
    }
  }

  found
}
