import random
import ./cutting { Cut }
import ./viewer { Viewer }

// Returns the piece's leader, and its x and y.
fn Viewer.locate(self, piece: Piece) -> (Int, Int, Int) {
  match @rows[piece] {
    :at(center) => (piece, center.x, center.y)
    :joined(other) => {
      (leader, x, y) = @locate(other)
      across = piece % @cut.columns - other % @cut.columns
      down = piece / @cut.columns - other / @cut.columns
      (leader, x + 100 * across, y + 100 * down)
    }
  }
}

test "a client ends up with the same table, whatever is lost, repeated or reordered" (seed: u32) {
  cut = Cut { columns: 16, rows: 14 }
  var rng = random.new(seed), board = Board(cut, cut.scatter(seed))
  var feed = Feed(board), viewer = Viewer { round: 1, cut }, sent = List<Page>()
  for _ in 0..40 {
    piece = rng.below(30)
    expect board.pick_up("kid", piece)
    board.move("kid", piece, Point { x: rng.below(3000), y: rng.below(3000) })
    board.let_go("kid", piece, 0s)
    if rng.chance(0.5) { _ = board.join("kid", piece, piece + 1, 10_000) }

    feed.update(board)
    sent.append(feed.pages_after(viewer.seen))
    for page in rng.sample(sent.last_items(12), 2) { viewer.receive(page) }
  }

  for _ in 0..2 {
    for page in feed.pages_after(viewer.seen) { viewer.receive(page) }
  }

  expect viewer.seen == feed.revision
  for piece, leader in board.leaders {
    expect viewer.locate(piece) == (leader, board.center(piece).x, board.center(piece).y)
  }
}

test "a client that's up to date is sent nothing" {
  cut = Cut { columns: 3, rows: 2 }
  board = Board(cut, cut.scatter(1))
  var feed = Feed(board)
  feed.update(board)
  expect feed.pages_after(6).is_empty()
}

test "a client's rows are all of one jigsaw, whichever frames and pages arrive" (seed: u32) {
  var rng = random.new(seed)
  boards = List.filled_by(5, i => {
    cut = Cut { columns: 1 + rng.below(12), rows: 1 + rng.below(12) }
    Board(cut, cut.scatter(i))
  })

  var feed = Feed(boards[0]), viewer = Viewer { round: 1, cut: boards[0].cut }, sent = List<Page>()
  for board in boards[1..] {
    feed.start_round(board)
    for _ in 0..10 {
      sent.append(feed.pages_after(if rng.chance(0.3) { 0 } else { viewer.seen }))
      if rng.chance(0.2) { viewer.receive_frame(feed.round, board.cut) }
      viewer.receive(sent[rng.below(sent.size)])
      expect viewer.rows.all((piece, row) => row == :at(boards[viewer.round - 1].center(piece)))
    }
  }

  viewer.receive_frame(feed.round, boards[4].cut)
  for page in feed.pages_after(viewer.seen) { viewer.receive(page) }
  expect viewer.seen == feed.revision and viewer.rows.size == boards[4].piece_count()
}
