// 0 1 2
// 3 4 5, with 50 between each piece and the next, on a table of 750 by 600.
fn spread_out() -> Board {
  centers = List.filled_by(6, i => Point { x: 200 + i % 3 * 150, y: 200 + i / 3 * 150 })
  Board(Cut { columns: 3, rows: 2 }, centers)
}

test "neighbors join within the tolerance, and not beyond it" {
  var board = spread_out()
  expect not board.join(0, 1, 49)
  expect board.join(0, 1, 50)
  expect board.center(0) == Point { x: 250, y: 200 } and board.center(1) == Point { x: 350, y: 200 }
  expect board.cluster_count() == 5
}

test "a piece doesn't join a stranger, or the wrong side of its neighbor" {
  var board = spread_out()
  board.move(3, Point { x: 600, y: 200 })
  expect not board.join(3, 2, 10_000)
  board.move(1, Point { x: 100, y: 200 })
  expect not board.join(1, 0, 100)
}

test "the smaller cluster moves to the larger" {
  var board = spread_out()
  expect board.join(0, 1, 50) and board.join(1, 2, 50)
  expect board.center(1).x == 350 and board.center(2).x == 450
}

test "a cluster moves as one, and stops at the table's edge" {
  var board = spread_out()
  expect board.join(0, 1, 50)
  board.move(0, Point { x: 10_000, y: 0 })
  expect board.center(0) == Point { x: 600, y: 50 } and board.center(1) == Point { x: 700, y: 50 }
}

test "a join at the edge doesn't push a piece off the table" {
  var board = spread_out()
  board.move(0, Point { x: 50, y: 50 })
  board.move(1, Point { x: 120, y: 50 })
  expect board.join(0, 1, 30)
  expect board.center(0).x == 50 and board.center(1).x == 150
}
