// The two lines under the plan, which say the one thing that matters most just now.
import extra/tui { Frame, Style }
import ./app { App }
import ./assistant { Hint }
import ./layout { status_top }
import ./studio { Arrangement, Place }
import ./styles
import ./wishes { Wish }
import ./words

pub fn draw(edit frame: Frame, game: App, group: Arrangement) {
  status = put_in_words(topic(game, group), game, group)
  frame.put(0, status_top, status.about, Style {})
  style = if status.is_bad_news { styles.refused } else { styles.granted }
  frame.put(0, status_top + 1, status.verdict, style)
}

type Topic =
  | hint(Hint)
  | nobody_needs_to_move
  | nobody_needed_to_move
  | moves_away(Size)
  | wish(Wish)
  | family_answer
  | reaction
  | ready_to_shoot
  | person(Size)
  | empty_place

// Several topics often apply at once, and this order says which is told.
fn topic(game: App, group: Arrangement) -> Topic {
  assistants_reply(game)
    else game.selected_wish().map(wish => Topic.wish(wish))
    else news_of_portrait(game)
    else whoever_is_at(game.cursor, group)
}

// A hint lasts while its move is being tried, and any other reply until the next key.
fn assistants_reply(game: App) -> Topic? {
  if game.previewed_hint() is some(hint) { return :hint(hint) }
  if not game.is_reply_fresh { return none }
  if game.moves_away() is some(moves) { return :moves_away(moves) }
  if not game.sitting.is_perfect() { return none }
  if game.sitting.is_shot { :nobody_needed_to_move } else { :nobody_needs_to_move }
}

// Returns none while the player is still arranging the family.
fn news_of_portrait(game: App) -> Topic? {
  match game.showing {
    :advice => :moves_away(try game.moves_away())
    :answer => :family_answer
    :own if game.sitting.is_shot => :reaction
    :own if game.sitting.is_perfect() and game.leading_from is none => :ready_to_shoot
    :own => none
  }
}

fn whoever_is_at(place: Place, group: Arrangement) -> Topic {
  if group.who_is_at(place) is some(who) { :person(who) } else { :empty_place }
}

// The first line, and the second, which is green unless it's bad news.
data Status { about: Text, verdict: Text = "", is_bad_news: Bool = false }

const press_s = "Press s to take the picture."

fn put_in_words(subject: Topic, game: App, group: Arrangement) -> Status {
  match subject {
    :hint(hint) => Status { about: suggestion(game, hint, group), verdict: moves_remaining(hint) }
    :nobody_needs_to_move => Status {
      about: "The assistant says that nobody needs to move.",
      verdict: press_s,
    }
    :nobody_needed_to_move => Status {
      about: "The assistant says that nobody needed to move.",
      verdict: tally(game),
    }
    :moves_away(moves) => Status {
      about: "You were {moves.with_noun("move", "moves")} away from this perfect portrait.",
      verdict: "A * follows everyone whose place differs from your photograph.",
    }
    :wish(wish) => Status {
      about: words.meaning(wish, group),
      verdict: words.verdict(wish, group),
      is_bad_news: not wish.is_granted(group),
    }
    :family_answer => Status {
      about: "This is how the family had pictured it.",
      verdict: "Other arrangements may work too.",
    }
    :reaction => Status {
      about: reaction(game),
      verdict: tally(game),
      is_bad_news: not game.sitting.is_perfect(),
    }
    :ready_to_shoot => Status { about: "Every wish is granted. Nobody move!", verdict: press_s }
    :person(who) => Status {
      about: words.introduction(group, who),
      verdict: words.whether_seen(group, who),
      is_bad_news: not group.shows(who),
    }
    :empty_place => Status { about: "An empty place on the {game.cursor.row.name}." }
  }
}

fn suggestion(game: App, hint: Hint, after: Arrangement) -> Text {
  before = game.sitting.group
  caveat = match wishes.count_lost(game.sitting.puzzle.wishes, before, after) {
    0 => ""
    1 => " It loses a wish, only for now."
    else => " It loses wishes, only for now."
  }

  "Hint: {words.instruction(before, hint.move)}{caveat}"
}

fn moves_remaining(hint: Hint) -> Text {
  count = hint.moves_left.with_noun("move remains", "moves remain")
  "{count} to a perfect portrait, this one included."
}

fn tally(game: App) -> Text {
  helped = if game.helped_shots > 0 { ", {game.helped_shots} with help" } else { "" }
  "Perfect portraits so far: {game.perfect_shots} of {game.shots}{helped}."
}

fn reaction(game: App) -> Text {
  family = "The {game.sitting.puzzle.surname} family"
  match game.sitting.ungranted() {
    0 => "Click! \"I ni ce!\" {family} thanks you, and will hang it by the door."
    1 | 2 => "Click! {family} is polite about it, but they had hoped for more."
    else => "Click! {family} will try the studio across the river next year."
  }
}
