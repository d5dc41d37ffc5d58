// Puts people and wishes into words.
import ./crop
import ./people { Height }
import ./studio { Arrangement, Move, max_width }
import ./wishes { Wish }

pub fn name(group: Arrangement, who: Size) -> Text { group.sitters[who].person.name }

pub fn names(group: Arrangement, people: [Size], separator: Str) -> Text {
  people.map(who => name(group, who)).join(separator)
}

// A few words, for the list of wishes.
pub fn summary(wish: Wish, group: Arrangement) -> Text {
  match wish {
    :every_face => "Every face shows"
    :print(order) => "Print: {order.title}"
    :in_row(faces, row) => "{names(group, faces, ", ")} on the {row.name}"
    :beside(a, b) => "{name(group, a)} beside {name(group, b)}"
    :behind(a, b) => "{name(group, a)} right behind {name(group, b)}"
    :apart(a, b) => "{name(group, a)} away from {name(group, b)}"
  }
}

// What the wish asks for, in full.
pub fn meaning(wish: Wish, group: Arrangement) -> Text {
  match wish {
    :every_face => "Nobody's head or headwear may reach past the chin of someone behind them."
    :print(order) =>
      "One rectangle has to hold {names(group, order.faces, ", ")} and no other face."
    :in_row(faces, row) => "{names(group, faces, " and ")} can sit anywhere on the {row.name}."
    :beside(a, b) => "{name(group, a)} wants the place to the left or right of {name(group, b)}."
    :behind(a, b) => "{name(group, a)} wants the same column as {name(group, b)}, one row back."
    :apart(a, b) =>
      "{name(group, a)} won't be next to {name(group, b)} on any side, or at a corner."
  }
}

// Whether the wish is granted, and if a face is to blame, whose.
pub fn verdict(wish: Wish, group: Arrangement) -> Text {
  match wish {
    :every_face if wishes.hidden_faces(group) is [first, ..] => whether_seen(group, first)
    :print(order) => match crop.flaw(group, order.faces) {
      none => "This print counts."
      some(:hidden(who)) => whether_seen(group, who)
      some(:stranger(who)) => "{name(group, who)}'s face gets into it."
    }
    else => if wish.is_granted(group) { "Granted." } else { "Not granted." }
  }
}

pub fn whether_seen(group: Arrangement, who: Size) -> Text {
  hider = group.hider_of(who) else return "{name(group, who)}'s face shows."
  "{name(group, who)} is hidden by {name(group, hider)}."
}

const ordinals: [Str; max_width] = ["first", "second", "third", "fourth", "fifth", "sixth"]

// Who goes where, or which two swap.
pub fn instruction(group: Arrangement, move: Move) -> Text {
  Move { from, to } = move
  mover = name(group, group.who_is_at(from) else panic("a move leads someone"))
  if group.who_is_at(to) is some(other) { return "{mover} and {name(group, other)} swap." }
  "{mover} goes to the {to.row.name}'s {ordinals[to.column]} place."
}

table stature(height: Height) -> Str {
  :baby     => "tiny"
  :child    => "a small child"
  :short    => "short"
  :middling => "of middling height"
  :tall     => "tall"
}

pub fn introduction(group: Arrangement, who: Size) -> Text {
  person = group.sitters[who].person
  "{person.name}, {person.role}: {stature(person.height)}, {person.headwear.description}."
}
