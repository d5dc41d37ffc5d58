fn family_of(seed: Int, size: FamilySize) -> Family {
  var rng = random.new(seed)
  invent(edit rng, size)
}

test "everyone has a short name of their own" (seed: Int, size: FamilySize) {
  names = family_of(seed, size).people.map(person => person.name)
  expect names.size == size and Set.of(names).size == size
  expect names.all(name => name.size <= 6)
}

test "a couple is ordered with their own baby" (seed: Int, size: FamilySize) {
  family = family_of(seed, size)
  order = family.possible_orders[0]
  [mother, father, child] = order.faces.map(who => family.people[who]) else panic("not three")
  expect order.title == "The couple and baby"
  expect father.role == "{mother.name}'s husband" and child.role == "{mother.name}'s baby"
}

test "the sisters are all of the daughters, and nobody else" (seed: Int, size: FamilySize) {
  family = family_of(seed, size)
  sisters = family.possible_orders.first_where(order => order.title == "The sisters") else return
  for who, person in family.people {
    expect sisters.faces.has(who) == person.role.ends_with("'s daughter")
  }
}

test "an order names two to four different people" (seed: Int, size: FamilySize) {
  for order in family_of(seed, size).possible_orders {
    expect 2 <= order.faces.size <= 4 and Set.of(order.faces).size == order.faces.size
    expect order.faces.all(who => who < size)
  }
}

test "every family has a tall headwrap" (seed: Int, size: FamilySize) {
  expect family_of(seed, size).people.any(person => person.headwear is :headwrap)
}
