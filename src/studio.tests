import ./fixtures { Entry, arrange }
import ./people { Height }

test "a tall headwrap hides a face that a bare head doesn't" {
  expect arrange([(:bench, 0, :middling, :bare), (:floor, 0, :middling, :bare)]).shows(1)
  wrapped = arrange([(:bench, 0, :middling, :headwrap), (:floor, 0, :middling, :bare)])
  expect wrapped.shows(0) and wrapped.hider_of(1) == 0
}

test "a headwrap that stops just at the chin hides nothing" {
  expect arrange([(:bench, 0, :middling, :headwrap), (:floor, 0, :tall, :bare)]).shows(1)
}

test "a face can be hidden from two rows away, but not from the next column" {
  expect not arrange([(:mat, 2, :tall, :headwrap), (:floor, 2, :child, :bare)]).shows(1)
  expect arrange([(:mat, 1, :tall, :headwrap), (:floor, 2, :child, :bare)]).shows(1)
}

test "a child needs the step to be seen behind the bench" {
  expect not arrange([(:bench, 0, :middling, :bare), (:floor, 0, :child, :bare)]).shows(1)
  expect arrange([(:bench, 0, :middling, :bare), (:step, 0, :child, :bare)]).shows(1)
}

test "a swap moves one person to an empty place, or exchanges two" {
  var group = arrange([(:mat, 0, :child, :bare), (:bench, 1, :tall, :cap)])
  group.swap(Place { row: :mat, column: 0 }, Place { row: :step, column: 5 })
  expect group == arrange([(:step, 5, :child, :bare), (:bench, 1, :tall, :cap)])
  group.swap(Place { row: :bench, column: 1 }, Place { row: :step, column: 5 })
  expect group == arrange([(:bench, 1, :child, :bare), (:step, 5, :tall, :cap)])
}

test "a second swap undoes the first" (entries: List<Entry>, a: Place, b: Place) {
  var group = arrange(entries)
  group.swap(a, b)
  group.swap(a, b)
  expect group == arrange(entries)
}

// The proofs and the drawing both take these as given. A change to one also changes which family a
// seed gives.
test "how high each chin is, from the baby to the tallest" {
  expect Row.all.map(
    row => Height.all.map(height => arrange([(row, 0, height, :bare)]).sitters[0].chin())
  ) == [[1, 1, 2, 2, 3], [4, 4, 5, 5, 6], [3, 5, 7, 8, 9], [6, 8, 10, 11, 12]]
}
