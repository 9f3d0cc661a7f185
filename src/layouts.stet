// A board's joins and places, which are all that's kept of it. Who held what is left out.
import ./board { Board }
import ./connected { includes_joins, is_connected, labels_neighbors_alike }
import ./cutting { Cut, Piece }
import ./geometry { Point }
import ./player { Name }

pub data Layout { cut: Cut, centers: List<Point>, leaders: List<Piece> }
  where centers.size == cut.piece_count() and leaders.size == cut.piece_count()

// Whether a board has exactly these joins, and every piece in this place.
pub spec fn Layout.describes(self, board: Board) -> Bool {
  @cut == board.cut
    and includes_joins(@leaders, board.leaders)
    and includes_joins(board.leaders, @leaders)
    and every piece, center in @centers { board.center(piece) == center }
}

pub fn Layout.new(board: Board) -> Layout {
  claim result.describes(board) and result.leaders == board.leaders and result.is_sound()

  centers = List.filled_by(board.piece_count(), piece => board.center(piece))
  Layout { cut: board.cut, centers, leaders: board.leaders }
}

pub fn Layout.cluster_count(self) -> Size { Set.of(@leaders).size }
pub fn Layout.is_finished(self) -> Bool { @leaders.all(leader => leader == @leaders[0]) }

// Whether the pieces are on the table, and each cluster is connected and lined up.
pub spec fn Layout.is_sound(self) -> Bool {
  is_connected(@cut, @leaders)
    and every center in @centers { @cut.is_on_table(center.x, center.y) }
    and every a in 0..@leaders.size {
      every b in 0..@leaders.size {
        if @leaders[a] == @leaders[b] {
          @centers[a].offset_from(@cut.home(a)) == @centers[b].offset_from(@cut.home(b))
        }
      }
    }
}

// A join is made in a player's name, to check who holds the pieces. Nobody holds any on a new
// board, and a join starts no hold, so any name will do, even one that a real player has.
const anyone: Name = "server"

// Makes each join again, so that even a saved jigsaw goes through the board's rules.
pub fn Layout.to_board(self) -> Board {
  claim result.is_unheld() and result.now == 0s
  claim if @is_sound() { @describes(result) }

  var board = Board(@cut, @centers)
  for piece, leader in @leaders {
    invariant @is_rebuilt_up_to(board, piece)

    neighbors = @cut.neighbors(piece)
    for at, neighbor in neighbors {
      invariant @is_rebuilt_up_to(board, piece)
      invariant every i in 0..at {
        if @leaders[neighbors[i]] == leader { board.leaders[neighbors[i]] == board.leaders[piece] }
      }

      if @leaders[neighbor] != leader or board.leaders[neighbor] == board.leaders[piece] {
        continue
      }

      has_joined = board.join(anyone, piece, neighbor, 0)

      // So a layout that this program saved never gets to the panic.
      prove if @is_sound() { has_joined }
      if not has_joined { panic("a saved cluster is lined up") }
    }
  }

  prove labels_neighbors_alike(@cut, @leaders, board.leaders)
  board
}

// Whether a board has only saved joins, and has all of those of the pieces before `end`.
spec fn Layout.is_rebuilt_up_to(self, board: Board, end: Int) -> Bool {
  board.cut == @cut
    and board.is_unheld()
    and board.now == 0s
    and includes_joins(board.leaders, @leaders)
    and (not @is_sound() or every piece, center in @centers { board.center(piece) == center })
    and every a in 0..min(end, @leaders.size) {
      every b in 0..@leaders.size {
        if @cut.are_neighbors(a, b) and @leaders[a] == @leaders[b] {
          board.leaders[a] == board.leaders[b]
        }
      }
    }
}

pub proof fn loading_undoes_saving(board: Board) {
  claim Layout(board).describes(board)
  claim if Layout(board).to_board() returns loaded { Layout(board).describes(loaded) }
}
