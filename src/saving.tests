import system { FakeDisk }
import ./board { Board }
import ./cutting { Cut }

type SmallPiece = Int where 0 <= it < 12

const cut = Cut { columns: 4, rows: 3 }

test "a saved jigsaw comes back as it was" (seed: u8, joins: List<(SmallPiece, Bool)>) {
  var board = Board(cut, cut.scatter(seed))
  for (piece, is_across) in joins {
    _ = board.join("gran", piece, (piece + if is_across { 1 } else { 4 }) % 12, 10_000)
  }

  saved = Layout(board)
  restored = Layout(saved.to_board())
  expect restored.centers == saved.centers
  expect keeps_joins(saved, restored) and keeps_joins(restored, saved)
}

test "a save may add a join, but not undo one" {
  var board = Board(cut, cut.scatter(1))
  loose = Layout(board)
  expect board.join("gran", 0, 1, 10_000)
  expect keeps_joins(loose, Layout(board)) and not keeps_joins(Layout(board), loose)
}

test "the store refuses a save that would undo a join"
    with Fs, Disk, FileInfo, FileControl = FakeDisk.new() {
  var board = Board(cut, cut.scatter(1))
  loose = Layout(board)
  expect board.join("gran", 0, 1, 10_000)
  with saved_state.Store = database.open_in("data") {
    joined = shelf_of("harbor", Layout(board))
    save(joined)
    expect save(shelf_of("harbor", loose)) fails _
    expect load() == joined and joined.on_table().layout.cluster_count() == 11
  }
}

fn shelf_of(picture: shelf.Picture, layout: Layout) -> Shelf { Shelf([Jigsaw { picture, layout }]) }

test "the store refuses a save that would throw away an unfinished jigsaw"
    with Fs, Disk, FileInfo, FileControl = FakeDisk.new() {
  jigsaws = List.filled_by(21, i => Jigsaw(shelf.JigsawId { picture: "p{i}", cut }, i))
  with saved_state.Store = database.open_in("data") {
    full = Shelf(jigsaws[..20], table_index: 7)
    save(full)
    expect save(Shelf(jigsaws[1..])) fails _
    expect load() == full
  }
}
