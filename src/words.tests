import ./fixtures { arrange }
import ./wishes { Order }

test "a verdict names the face that's to blame" {
  group = arrange([
    (:bench, 0, :tall, :headwrap),
    (:bench, 1, :tall, :bare),
    (:bench, 2, :tall, :bare),
    (:floor, 0, :tall, :bare),
  ])
  expect verdict(:every_face, group) == "D is hidden by A."
  expect verdict(:print(Order { title: "", faces: [0, 3] }), group) == "D is hidden by A."
  expect verdict(:print(Order { title: "", faces: [0, 2] }), group) == "B's face gets into it."
  expect verdict(:print(Order { title: "", faces: [0, 1] }), group) == "This print counts."
  expect verdict(:beside(0, 1), group) == "Granted."
  expect verdict(:apart(0, 1), group) == "Not granted."
}

// A player who did just what a wrongly worded wish said would never be granted it.
test "the words of a wish ask for what grants it" {
  group = arrange([
    (:floor, 0, :tall, :bare),
    (:bench, 0, :tall, :bare),
    (:bench, 1, :tall, :bare),
    (:mat, 3, :baby, :bare),
  ])
  wanted: List<Wish> = [:behind(0, 1), :beside(1, 2), :apart(0, 3), :in_row([1, 2], :bench)]
  expect wanted.all(wish => wish.is_granted(group))
  expect wanted.map(wish => summary(wish, group))
    == ["A right behind B", "B beside C", "A away from D", "B, C on the bench"]
  expect wanted.map(wish => meaning(wish, group)) == [
    "A wants the same column as B, one row back.",
    "B wants the place to the left or right of C.",
    "A won't be next to D on any side, or at a corner.",
    "B and C can sit anywhere on the bench.",
  ]
}

test "a face is said to show, or else who hides it" {
  group = arrange([(:floor, 0, :child, :bare), (:bench, 0, :tall, :bare), (:mat, 0, :baby, :bare)])
  expect whether_seen(group, 0) == "A is hidden by B."
  expect whether_seen(group, 1) == "B's face shows."
}
