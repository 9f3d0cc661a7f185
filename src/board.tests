// 0 1 2
// 3 4 5, with 50 between each piece and the next, on a table of 750 by 600.
fn spread_out() -> Board {
  centers = List.filled_by(6, i => Point { x: 200 + i % 3 * 150, y: 200 + i / 3 * 150 })
  Board(Cut { columns: 3, rows: 2 }, centers)
}

fn Board.put(edit self, player: Name, piece: Piece, center: Point, grace: Duration = 2s) {
  expect @pick_up(player, piece)
  @move(player, piece, center)
  @let_go(player, piece, grace)
}

test "neighbors join within the tolerance, and not beyond it" {
  var board = spread_out()
  expect not board.join("gran", 0, 1, 49)
  expect board.join("gran", 0, 1, 50)
  expect board.center(0) == Point { x: 250, y: 200 } and board.center(1) == Point { x: 350, y: 200 }
  expect board.cluster_count() == 5
}

test "a piece doesn't join a stranger, or the wrong side of its neighbor" {
  var board = spread_out()
  board.put("gran", 3, Point { x: 600, y: 200 })
  expect not board.join("gran", 3, 2, 10_000)
  board.put("gran", 1, Point { x: 100, y: 200 })
  expect not board.join("gran", 1, 0, 100)
}

test "the smaller cluster moves to the larger" {
  var board = spread_out()
  expect board.join("gran", 0, 1, 50) and board.join("gran", 1, 2, 50)
  expect board.center(1).x == 350 and board.center(2).x == 450
}

test "a cluster moves as one, and stops at the table's edge" {
  var board = spread_out()
  expect board.join("gran", 0, 1, 50)
  board.put("gran", 0, Point { x: 10_000, y: 0 })
  expect board.center(0) == Point { x: 600, y: 50 } and board.center(1) == Point { x: 700, y: 50 }
}

test "a join at the edge doesn't push a piece off the table" {
  var board = spread_out()
  board.put("gran", 0, Point { x: 50, y: 50 })
  board.put("gran", 1, Point { x: 120, y: 50 })
  expect board.join("gran", 0, 1, 30)
  expect board.center(0).x == 50 and board.center(1).x == 150
}

test "a carried piece can't be taken, however long it's carried" {
  var board = spread_out()
  expect board.pick_up("gran", 0)
  board.pass_time(24h)
  expect not board.pick_up("kid", 0)
}

test "a whole cluster is safe until the last moment of its grace period" {
  var board = spread_out()
  expect board.join("gran", 0, 1, 50)
  board.put("gran", 0, Point { x: 300, y: 200 })
  board.pass_time(2s)

  before = copy board
  expect not board.pick_up("kid", 1)
  expect not board.join("kid", 2, 1, 50) and not board.join("kid", 1, 2, 50)
  board.move("kid", 0, Point { x: 0, y: 0 })
  board.let_go("kid", 0, 0s)
  expect board == before

  board.pass_time(1us)
  expect board.pick_up("kid", 1)
}

test "letting go again can lengthen a grace period, and can't shorten it" {
  var board = spread_out()
  (first, second) = each((1s, 3s), (3s, 1s))
  board.put("gran", 0, board.center(0), first)
  board.let_go("gran", 0, second)
  board.pass_time(3s)
  expect not board.pick_up("kid", 0)
  board.pass_time(1us)
  expect board.pick_up("kid", 0)
}

test "joining two of my own pieces keeps the longer grace period" {
  var board = spread_out()
  (first, second) = each((1s, 3s), (3s, 1s))
  board.put("gran", 0, board.center(0), first)
  board.put("gran", 1, board.center(1), second)
  expect board.join("gran", 0, 1, 50)
  board.pass_time(3s)
  expect not board.pick_up("kid", 0)
}
