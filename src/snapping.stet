// Snaps the clusters that players set down to their neighbors.
//
// A neighbor may be in someone else's hand or grace period, as when two players bring their
// clusters together at once. Then the placement waits, so that nobody has to make it twice.
import ./board { Board, keeps_holds, spares_others, spares_what_is_carried }
import ./cutting { Piece }
import ./geometry { Distance }
import ./player { Name }

pub data Placement { player: Name, piece: Piece, tolerance: Distance }

// The oldest comes first, so that quick hands can't keep a slow one waiting.
pub type Placements { waiting: List<Placement> = [] }

pub fn Placements.new() -> Placements { Placements {} }

pub fn Placements.are_on(self, board: Board) -> Bool {
  @waiting.all(placement => placement.piece < board.piece_count())
}

// This replaces any earlier placement of the same cluster.
pub fn Placements.add(edit self, take placement: Placement, board: Board) {
  require @are_on(board), placement.piece < board.piece_count()

  @waiting.retain(earlier => board.leaders[earlier.piece] != board.leaders[placement.piece])
  @waiting.push(placement)
}

pub fn Placements.snap(edit self, edit board: Board) {
  require @are_on(board)
  claim @are_on(board) and board.cut == old board.cut
  claim keeps_holds(old board, board) and spares_what_is_carried(old board, board)

  for placement in replace(edit @waiting, []) {
    if placement.snap(edit board) is :must_wait { @waiting.push(placement) }
  }
}

type Outcome = done | must_wait

fn Placement.snap(self, edit board: Board) -> Outcome {
  require @piece < board.piece_count()
  claim board.cut == old board.cut
  claim keeps_holds(old board, board) and spares_what_is_carried(old board, board)
  claim spares_others(old board, board, @player)

  if board.is_carried(@piece) { return :done }  // Someone has picked it up again.

  // Each join may bring more neighbors into line, as when a piece bridges a gap.
  loop {
    invariant keeps_holds(old board, board)
    invariant spares_what_is_carried(old board, board)
    invariant spares_others(old board, board, @player)

    pairs = @fitting_pairs(board)
    if pairs.is_empty() { return :done }
    (piece, neighbor) = pairs.first_where(
      ((a, b)) => board.may_join(@player, a) and board.may_join(@player, b)
    ) else return :must_wait
    if not board.join(@player, piece, neighbor, @tolerance) { panic("the pair was just checked") }
  }
}

// Each piece of the placed cluster, paired with each outside piece that it fits.
fn Placement.fitting_pairs(self, board: Board) -> List<(Piece, Piece)> {
  require @piece < board.piece_count()
  claim every pair in result { max(pair.0, pair.1) < board.piece_count() }

  var pairs = List<(Piece, Piece)>()
  for piece, leader in board.leaders {
    if leader != board.leaders[@piece] { continue }
    for neighbor in board.cut.neighbors(piece) {
      if board.fits(piece, neighbor, @tolerance) { pairs.push((piece, neighbor)) }
    }
  }

  pairs
}
