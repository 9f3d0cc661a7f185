test "neighbors share an edge, and rows don't wrap around" {
  cut = Cut { columns: 3, rows: 2 }
  expect cut.are_neighbors(0, 1) and cut.are_neighbors(4, 1)
  expect not cut.are_neighbors(2, 3)
  expect not cut.are_neighbors(0, 4)
  expect not cut.are_neighbors(1, 1)
}

test "every piece starts in a place of its own on the table" (cut: Cut, seed: Int) {
  centers = cut.scatter(seed)
  expect Set.of(centers).size == cut.piece_count() == centers.size
  expect centers.all(
    center => 50 <= center.x <= cut.table_width() - 50 and 50 <= center.y <= cut.table_height() - 50
  )
}

test "the middle has room for the picture" {
  cut = each(Cut { columns: 8, rows: 6 }, Cut { columns: 40, rows: 25 })
  for center in cut.scatter(1) {
    expect (center.x - cut.table_width() / 2).abs() >= cut.columns * 50 + 50
      or (center.y - cut.table_height() / 2).abs() >= cut.rows * 50 + 50
  }
}

test "a piece's neighbors are all listed, once each" {
  cut = Cut { columns: each(1, 2, 5), rows: each(1, 2, 4) }
  pieces = List.filled_by(cut.piece_count(), i => Piece(i))
  for piece in pieces {
    expect cut.neighbors(piece) == pieces.filter(other => cut.are_neighbors(piece, other))
  }
}
