import ./fixtures { arrange }
import ./wishes { Order }

test "a verdict names the face that's to blame" {
  group = arrange([
    (:bench, 0, :tall, :headwrap),
    (:bench, 1, :tall, :bare),
    (:bench, 2, :tall, :bare),
    (:floor, 0, :tall, :bare),
  ])
  expect verdict(:every_face, group) == "D is hidden by A."
  expect verdict(:print(Order { title: "", faces: [0, 3] }), group) == "D is hidden by A."
  expect verdict(:print(Order { title: "", faces: [0, 2] }), group) == "B's face gets into it."
  expect verdict(:print(Order { title: "", faces: [0, 1] }), group) == "This print counts."
  expect verdict(:beside(0, 1), group) == "Granted."
  expect verdict(:apart(0, 1), group) == "Not granted."
}
