// Keeps the jigsaw on disk, so that a restart doesn't take it apart. Who held what isn't kept.
import server/rules
import server/saved_state
import server/store
import ./board { Board }
import ./cutting { Cut, Piece }
import ./geometry { Point }

pub data Layout { cut: Cut, centers: List<Point>, leaders: List<Piece> }
  where centers.size == cut.piece_count() and leaders.size == cut.piece_count()

pub fn Layout.new(board: Board) -> Layout {
  centers = List.filled_by(board.piece_count(), piece => board.center(piece))
  Layout { cut: board.cut, centers, leaders: board.leaders }
}

// Makes each join again, so that even a saved jigsaw goes through the board's rules.
fn Layout.to_board(self) -> Board {
  var board = Board(@cut, @centers)
  for piece, leader in @leaders {
    for neighbor in @cut.neighbors(piece) {
      if @leaders[neighbor] != leader or board.leaders[neighbor] == board.leaders[piece] {
        continue
      }

      if not board.join("server", piece, neighbor, 0) { panic("a saved cluster is lined up") }
    }
  }

  board
}

fn keeps_joins(before: Layout, after: Layout) -> Bool {
  before.cut == after.cut
    and every piece, leader in before.leaders { after.leaders.get(leader) == after.leaders[piece] }
}

pub type State { layout: Layout? = none }

pub State is store.Tables

pub State is saved_state.Stored {
  fn rules(before: State, after: State, edit tx: saved_state.Tx) {
    was = before.layout else return
    tx.guard_rule(
      "joined pieces never come apart",
      after.layout is some(now) and keeps_joins(was, now),
    )
  }
}

pub const database = saved_state.Database<State>.new()

pub fn load() -> Board? { database.state().layout?.to_board() }

// Returns once it's on disk.
pub fn save(layout: Layout) {
  database.change(rules.no_caller(), (state, _) => state.layout = layout)
}
