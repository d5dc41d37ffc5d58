import ./fixtures { arrange }
import ./studio { Column }

fn pair(first: (Row, Column), second: (Row, Column)) -> Arrangement {
  arrange([(first.0, first.1, :tall, :bare), (second.0, second.1, :tall, :bare)])
}

test "beside means the next place in the same row, on either side" {
  wish = Wish.beside(0, 1)
  expect wish.is_granted(pair((:bench, 2), (:bench, each(1, 3))))
  expect not wish.is_granted(pair((:bench, 2), (:bench, 4)))
  expect not wish.is_granted(pair((:bench, 2), (:floor, each(2, 3))))
}

test "behind means the same column, one row back" {
  wish = Wish.behind(0, 1)
  expect wish.is_granted(pair((:floor, 2), (:bench, 2)))
  expect not wish.is_granted(pair((:bench, 2), (:floor, 2)))
  expect not wish.is_granted(pair((:step, 2), (:bench, 2)))
  expect not wish.is_granted(pair((:floor, 3), (:bench, 2)))
}

test "apart rules out the eight places around someone, and no others" {
  row = each(Row.all)
  column: Column = each(0, 1, 2, 3, 4, 5)
  if row == :bench and column == 2 { return }
  touches = row != :step and column is 1..=3
  expect Wish.apart(0, 1).is_granted(pair((:bench, 2), (row, column))) == not touches
}

test "everyone who asks for a row has to be in it" {
  wish = Wish.in_row([0, 1], :bench)
  expect wish.is_granted(pair((:bench, 0), (:bench, 5)))
  expect not wish.is_granted(pair((:bench, 0), (:mat, 5)))
}

test "a hidden face fails both the portrait and its own print" {
  group = arrange([(:floor, 0, :tall, :bare), (:step, 0, :child, :bare)])
  wishes: List<Wish> = [
    :every_face,
    :print(Order { title: "A", faces: [0] }),
    :print(Order { title: "B", faces: [1] }),
  ]
  expect hidden_faces(group) == [1]
  expect wishes.map(wish => wish.is_granted(group)) == [false, true, false]
  expect count_granted(wishes, group) == 1
}

// Each map is seen from above, with the step at the top. It marks the places from which the first
// person's wish about the second, who is at the O, is granted.
fn map_of(wish: Wish, other: (Row, Column)) -> List<Text> {
  var lines = List<Text>()
  for row in [Row.step, :floor, :bench, :mat] {
    var line = ""
    for column in 0..studio.max_width {
      place = (row, Column(column))
      line.add(
        if place == other { "O" } else if wish.is_granted(pair(place, other)) { "x" } else { "." }
      )
    }

    lines.push(line)
  }

  lines
}

test "the rows and columns don't wrap around at the corners of the studio" {
  expect map_of(:beside(0, 1), (:mat, 0)) == ["......", "......", "......", "Ox...."]
  expect map_of(:behind(0, 1), (:mat, 0)) == ["......", "......", "x.....", "O....."]
  expect map_of(:apart(0, 1), (:mat, 0)) == ["xxxxxx", "xxxxxx", "..xxxx", "O.xxxx"]
  expect map_of(:beside(0, 1), (:step, 5)) == ["....xO", "......", "......", "......"]
  expect map_of(:behind(0, 1), (:step, 5)) == [".....O", "......", "......", "......"]
  expect map_of(:apart(0, 1), (:step, 5)) == ["xxxx.O", "xxxx..", "xxxxxx", "xxxxxx"]
}

test "a wish names everyone whom it's about" {
  expect Wish.every_face.people().is_empty()
  expect Wish.print(Order { title: "", faces: [3, 1, 2] }).people() == [3, 1, 2]
  expect Wish.in_row([0, 1], :bench).people() == [0, 1]
  expect each(Wish.beside(2, 5), :behind(2, 5), :apart(2, 5)).people() == [2, 5]
}
