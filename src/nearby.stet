// Looks for a perfect portrait near an arrangement. Nothing here is trusted: the caller checks what
// it gets.
import ./crop
import ./puzzle { Puzzle }
import ./search
import ./studio { Arrangement }
import ./wishes

// Returns a perfect portrait that's as few moves away as any, or none if that's over the limit.
// Each further move takes some fifty times as long.
pub fn within(family: Puzzle, start: Arrangement, limit: Int) -> Arrangement? {
  var group = copy start
  for moves in 0..=limit {
    if mend(family, edit group, moves) { return group }
  }

  none
}

// Makes the portrait perfect if this many moves can, and otherwise leaves it as it was. A shortest
// way can begin with anyone who has to move, so it's enough to try those at fault for one wish.
fn mend(family: Puzzle, edit group: Arrangement, moves: Int) -> Bool {
  suspects = at_fault(family, group) else return true
  if moves == 0 { return false }
  for to in search.all_places(family.width) {
    for who in suspects {
      from = group.sitters[who].place
      group.swap(from, to)
      if mend(family, edit group, moves - 1) { return true }
      group.swap(from, to)
    }
  }

  false
}

// Returns some people who can't all stay where they are, or none if the portrait is perfect.
fn at_fault(family: Puzzle, group: Arrangement) -> List<Size>? {
  // The last wishes are the quickest to judge, and name the fewest people.
  wish = try family.wishes.last_where(wish => not wish.is_granted(group))
  match wish {
    :every_face => with_hider(group, wishes.hidden_faces(group)[0])
    :print(order) => match crop.flaw(group, order.faces) else panic("the print was refused") {
      :hidden(who) => with_hider(group, who)
      // Hiding the stranger would mend the print, but every face has to show.
      :stranger(who) => order.faces + [who]
    }
    :in_row(_, _) | :beside(_, _) | :behind(_, _) | :apart(_, _) => wish.people()
  }
}

fn with_hider(group: Arrangement, who: Size) -> List<Size> {
  [who, group.hider_of(who) else panic("someone hides them")]
}
