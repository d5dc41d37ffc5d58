// Invents a family of three generations, and lists the small prints that it might order.
import random { Rng }
import ./people { Headwear, Height, Person }
import ./wishes { Order }

// The smallest family is the grandparents, two daughters, and the first one's husband and baby.
pub type FamilySize = Int where 6 <= it <= 18

// Every family starts with the same six people, so these are their positions in `people`.
pub const grandmother = 0
pub const grandfather = 1
const young_mother = 2
const young_father = 3
pub const baby = 4

// The list of wishes has room for this many names under an order.
const max_faces_in_order = 4

// A name has six letters at most, to fit under its place. Either list is enough for a whole family.
const womens_names = "Awa Fanta Oumou Kadia Assa Nana Sira Rokia Sali Bintou Coura Tenin Adja Sitan Inna Safi Mariam Diaba"
const mens_names = "Adama Issa Sekou Modibo Ali Madou Salif Boua Sidi Yaya Bakary Moussa Seydou Drissa Demba Karim Siaka Lassi"

const surnames =
  "Traoré Keïta Coulibaly Diarra Touré Sidibé Konaté Diallo Cissé Sangaré Dembélé Kanté"

const newlyweds = "The newlyweds"

pub data Family { surname: Text, people: List<Person>, possible_orders: List<Order> }

// A spouse and a grandchild are each tied to one of the grandparents' children.
type Kin = elder | child | spouse_of(Size) | child_of(Size)

data Relative { kin: Kin, is_female: Bool }

pub fn invent(edit rng: Rng, size: FamilySize) -> Family {
  tree = grow_tree(edit rng, size)
  women = shuffled_words(edit rng, womens_names)
  men = shuffled_words(edit rng, mens_names)
  names =
    List.filled_by(tree.size, who => copy if tree[who].is_female { women[who] } else { men[who] })

  first_outfit = rng.below(1000)

  var members = List<Person>()
  for who, relative in tree {
    height = if who == baby { Height.baby } else { pick_height(edit rng, relative) }
    members.push(Person {
      name: names[who],
      height,
      headwear: pick_headwear(edit rng, height, relative),
      role: role(relative, height, names),
      outfit: first_outfit + who,
      complexion: rng.below(1000),
      is_gray: relative.kin is :elder,
    })
  }

  Family {
    surname: shuffled_words(edit rng, surnames)[0],
    people: members,
    possible_orders: possible_orders(tree, names),
  }
}

fn shuffled_words(edit rng: Rng, text: Str) -> List<Text> {
  var words = List<Text>()
  for word in text.words() { words.push(word) }

  rng.shuffle(edit words)
  words
}

fn grow_tree(edit rng: Rng, size: FamilySize) -> List<Relative> {
  var tree: List<Relative> = [
    Relative { kin: :elder, is_female: true },
    Relative { kin: :elder, is_female: false },
    Relative { kin: :child, is_female: true },
    Relative { kin: :spouse_of(young_mother), is_female: false },
    Relative { kin: :child_of(young_mother), is_female: rng.chance(0.5) },
    Relative { kin: :child, is_female: true },
  ]

  while tree.size < size {
    children = find_all(tree, relative => relative.kin is :child)
    who = children[rng.below(children.size)]
    is_female = rng.chance(0.5)
    newcomer = if children.size < 5 and rng.chance(0.3) {
      Relative { kin: :child, is_female }
    } else if tree.any(relative => relative.kin == :spouse_of(who)) {
      Relative { kin: :child_of(who), is_female }
    } else {
      Relative { kin: :spouse_of(who), is_female: not tree[who].is_female }
    }

    tree.push(newcomer)
  }

  tree
}

fn find_all(tree: [Relative], is_wanted: fn(Relative) -> Bool) -> List<Size> {
  var found = List<Size>()
  for who, relative in tree {
    if is_wanted(relative) { found.push(who) }
  }

  found
}

fn pick_height(edit rng: Rng, relative: Relative) -> Height {
  heights: [Height; 4] = match relative.kin {
    :child_of(_) => [:child, :child, :child, :short]
    _ if relative.is_female => [:short, :middling, :middling, :tall]
    else => [:short, :middling, :tall, :tall]
  }

  heights[rng.below(4)]
}

// The grandmother always has a tall headwrap, so that no family is without one.
fn pick_headwear(edit rng: Rng, height: Height, relative: Relative) -> Headwear {
  match height {
    :baby => :bare
    :child => if relative.is_female and rng.chance(0.5) { :scarf } else { :bare }
    _ if relative.is_female => if relative.kin is :elder or rng.chance(0.7) {
      :headwrap
    } else {
      :scarf
    }
    else => if rng.chance(0.5) { :cap } else { :bare }
  }
}

fn role(relative: Relative, height: Height, names: [Text]) -> Text {
  match (relative.kin, relative.is_female) {
    (:elder, true) => "the grandmother"
    (:elder, false) => "the grandfather"
    (:child, true) => "{names[grandmother]}'s daughter"
    (:child, false) => "{names[grandmother]}'s son"
    (:spouse_of(who), true) => "{names[who]}'s wife"
    (:spouse_of(who), false) => "{names[who]}'s husband"
    (:child_of(who), _) if height is :baby => "{names[who]}'s baby"
    (:child_of(who), true) => "{names[who]}'s girl"
    (:child_of(who), false) => "{names[who]}'s boy"
  }
}

// No two of the orders are for the same faces. In a couple's, the grandparents' child is first.
fn possible_orders(tree: [Relative], names: [Text]) -> List<Order> {
  var orders = List<Order>()
  offer(edit orders, "The couple and baby", [young_mother, young_father, baby])
  offer(edit orders, "The sisters", find_all(tree, it => it.kin is :child and it.is_female))
  offer(edit orders, "The brothers", find_all(tree, it => it.kin is :child and not it.is_female))
  offer(edit orders, "The grandparents", [grandmother, grandfather])
  offer(edit orders, "Three generations", [grandmother, young_mother, baby])
  offer(edit orders, "The in-laws", find_all(tree, it => it.kin is :spouse_of(_)))

  sons = find_all(tree, it => it.kin is :child and not it.is_female)
  offer(
    edit orders,
    if sons.size == 1 { "Father and son" } else { "Father and sons" },
    [Size(grandfather)] + sons,
  )

  for parent in find_all(tree, it => it.kin is :child) {
    spouse = find_all(tree, it => it.kin == :spouse_of(parent))
    children = find_all(tree, it => it.kin == :child_of(parent))
    title = if children.is_empty() { newlyweds } else { "{names[parent]}'s household" }
    offer(edit orders, title, [parent] + spouse + children)
    offer(edit orders, "{names[parent]}'s children", children)
  }

  offer(
    edit orders,
    "The granddaughters",
    find_all(tree, it => it.kin is :child_of(_) and it.is_female),
  )
  offer(
    edit orders,
    "The grandsons",
    find_all(tree, it => it.kin is :child_of(_) and not it.is_female),
  )
  orders
}

fn offer(edit orders: List<Order>, title: Str, faces: [Size]) {
  if faces.size < 2 or faces.size > max_faces_in_order { return }
  if orders.any(order => order.faces.sorted() == faces.sorted()) { return }
  orders.push(Order { title, faces: copy faces })
}

// If these orders have more than one pair of newlyweds, titles each pair by its names.
pub fn Family.tell_newlyweds_apart(self, edit orders: List<Order>) {
  if orders.count(order => order.title == newlyweds) < 2 { return }
  for edit order in orders {
    if order.title == newlyweds {
      order.title = order.faces.map(who => @people[who].name).join(" and ")
    }
  }
}
