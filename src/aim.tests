fn at(x: geometry.Coordinate) -> Point { Point { x, y: 200 } }

fn in_a_row() -> Board {
  Board(cutting.Cut { columns: 3, rows: 1 }, [at(200), at(350), at(500)])
}

test "a near miss finds the nearest piece, if it's within reach" {
  board = in_a_row()
  expect intended_piece(board, "gran", at(270), 40) == 0
  expect intended_piece(board, "gran", at(280), 40) == 1
  expect intended_piece(board, "kid", at(270), 10) is none
}

test "the piece that I dropped beats a nearer one, while it's still mine" {
  var board = in_a_row()
  expect board.pick_up("gran", 1)
  board.let_go("gran", 1, 1s)
  expect intended_piece(board, "gran", at(265), 40, dropped: 1) == 1
  expect intended_piece(board, "kid", at(350), 10) is none
  board.pass_time(2s)
  expect intended_piece(board, "gran", at(265), 40, dropped: 1) == 0
}

test "a loose piece is on top of a cluster" {
  var board = Board(cutting.Cut { columns: 3, rows: 1 }, [at(200), at(300), at(200)])
  expect board.join("kid", 0, 1, 0)
  expect intended_piece(board, "kid", at(200), 10) == 2
}

test "a grab at Gran's piece doesn't go through to the one beneath it" {
  var board = in_a_row()
  expect board.pick_up("gran", 1)
  board.move("gran", 1, at(230))
  if each(false, true) { board.let_go("gran", 1, 1s) }
  expect intended_piece(board, "kid", at(200), 10) is none
  expect intended_piece(board, "kid", at(175), 10) == 0
}
