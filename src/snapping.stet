// Snaps the clusters that players set down to their neighbors.
//
// A neighbor may be in someone else's hand or grace period, as when two players bring their
// clusters together at once. Then the placement waits, so that nobody has to make it twice.
import ./board {
  Board, keeps_holds, leaves_alone, only_adds_joins, spares_others, spares_what_is_carried,
}
import ./cutting { Piece }
import ./geometry { Distance }
import ./player { Name }

pub data Placement {
  player: Name,
  piece: Piece,
  tolerance: Distance,

  // The pieces that were spread while this waited. Nobody put them there, so it doesn't join them.
  left_out: Set<Piece> = Set(),
}

// The oldest comes first, so that quick hands can't keep a slow one waiting.
pub type Placements { pub readonly waiting: List<Placement> = [] }

pub fn Placements.new() -> Placements { Placements {} }

pub fn Placements.are_on(self, board: Board) -> Bool {
  @waiting.all(placement => placement.piece < board.piece_count())
}

pub spec fn Placements.has_one_by(self, player: Name) -> Bool {
  any placement in @waiting { placement.player == player }
}

// Whether this piece is waiting in this player's name and with this tolerance. Claims use it to say
// that a placement is still the same one, so it ignores `left_out`, which changes during the wait
// as other pieces are spread or set down.
pub spec fn Placements.include(self, placement: Placement) -> Bool {
  any each in @waiting {
    each.piece == placement.piece
      and each.player == placement.player
      and each.tolerance == placement.tolerance
  }
}

pub spec fn Placements.all_leave_out(self, piece: Piece) -> Bool {
  every placement in @waiting { placement.piece != piece and placement.left_out.has(piece) }
}

// This replaces any earlier placement of the same cluster.
pub fn Placements.add(edit self, take placement: Placement, board: Board) {
  require placement.piece < board.piece_count()
  proved require @are_on(board)
  claim @waiting.has(placement)
  claim every kept in @waiting { kept == placement or (old self).include(kept) }

  @waiting.retain(earlier => board.leaders[earlier.piece] != board.leaders[placement.piece])
  for edit earlier in @waiting {
    earlier.left_out.retain(piece => board.leaders.get(piece) != board.leaders[placement.piece])
  }

  @waiting.push(placement)
}

// Keeps the pieces that have just been spread out of every join that's waiting.
pub fn Placements.leave_out(edit self, moved: Set<Piece>) {
  claim every piece in moved { @all_leave_out(piece) }
  claim every kept in @waiting { (old self).include(kept) }
  claim every was in old @waiting { moved.has(was.piece) or @include(was) }

  @waiting.retain(placement => not moved.has(placement.piece))
  for edit placement in @waiting { placement.left_out.add_all(moved) }
}

// `gripped` has the pieces that are in someone's hand. The board can't tell which of those that
// were let go have only slipped.
pub fn Placements.snap(edit self, edit board: Board, gripped: [Piece]) {
  proved require @are_on(board)
  proved require every piece in gripped { piece < board.piece_count() }
  claim every piece in gripped { leaves_alone(old board, board, piece) }
  claim @are_on(board) and board.cut == old board.cut
  claim only_adds_joins(old board, board)
  claim keeps_holds(old board, board) and spares_what_is_carried(old board, board)
  claim every kept in @waiting { (old @waiting).has(kept) }
  claim every piece in 0..board.piece_count() {
    if (old board).hold(piece) is some(hold) and not (old self).has_one_by(hold.owner) {
      leaves_alone(old board, board, piece)
    }
  }

  // Each join is of a cluster that someone set down, in their name and with their tolerance.
  claim before Board.join(on, player, piece, neighbor, tolerance) {
    any placed in old @waiting {
      placed.player == player
        and placed.tolerance == tolerance
        and on.leaders.get(placed.piece) == on.leaders.get(piece)
        and not placed.left_out.has(neighbor)
    }
  }

  for placement in replace(edit @waiting, []) {
    if placement.snap(edit board, gripped) is :must_wait { @waiting.push(placement) }
  }
}

type Outcome = done | must_wait

fn Placement.snap(self, edit board: Board, gripped: [Piece]) -> Outcome {
  require @piece < board.piece_count()
  proved require every piece in gripped { piece < board.piece_count() }
  claim never panics
  claim every piece in gripped { leaves_alone(old board, board, piece) }
  claim board.cut == old board.cut
  claim only_adds_joins(old board, board)
  claim keeps_holds(old board, board) and spares_what_is_carried(old board, board)
  claim spares_others(old board, board, @player)

  if is_in_hand(board, gripped, @piece) { return :done }  // Someone has picked it up again.

  // Each join may bring more neighbors into line, as when a piece bridges a gap.
  loop {
    invariant board.cut == old board.cut
    invariant every held in gripped { leaves_alone(old board, board, held) }
    invariant keeps_holds(old board, board)
    invariant spares_what_is_carried(old board, board)
    invariant spares_others(old board, board, @player)

    pairs = @fitting_pairs(board)
    if pairs.is_empty() { return :done }
    (piece, neighbor) = pairs.first_where(
      ((a, b)) => @may_join(board, gripped, a) and @may_join(board, gripped, b)
    ) else return :must_wait
    if not board.join(@player, piece, neighbor, @tolerance) { panic("the pair was just checked") }
  }
}

fn Placement.may_join(self, board: Board, gripped: [Piece], piece: Piece) -> Bool {
  require piece < board.piece_count()

  board.may_join(@player, piece) and not is_in_hand(board, gripped, piece)
}

fn is_in_hand(board: Board, gripped: [Piece], piece: Piece) -> Bool {
  require piece < board.piece_count()

  gripped.any(held => board.leaders.get(held) == board.leaders[piece])
}

// Both pieces of each pair that one of these placements would join.
pub fn lined_up_pieces(board: Board, placements: [Placement]) -> Set<Piece> {
  proved require every placement in placements { placement.piece < board.piece_count() }
  claim every placement in placements { placement.only_lines_up(board, result) }

  var pieces = Set<Piece>()
  for at, placement in placements {
    invariant every done in placements[..at] { done.only_lines_up(board, pieces) }

    pairs = placement.fitting_pairs(board)
    pieces.extend(pairs.map(pair => pair.0))
    pieces.extend(pairs.map(pair => pair.1))
  }

  pieces
}

pub spec fn Placement.only_lines_up(self, board: Board, pieces: Set<Piece>) -> Bool {
  every a: Piece, b: Piece {
    if @lines_up(board, a, b) { pieces.has(a) and pieces.has(b) }
  }
}

pub spec fn Placement.lines_up(self, board: Board, piece: Piece, neighbor: Piece) -> Bool {
  max(piece, neighbor) < board.piece_count()
    and board.leaders.get(@piece) == board.leaders[piece]
    and board.fits(piece, neighbor, @tolerance)
    and not @left_out.has(neighbor)
}

// Each piece of the placed cluster, paired with each outside piece that it fits.
fn Placement.fitting_pairs(self, board: Board) -> List<(Piece, Piece)> {
  require @piece < board.piece_count()
  claim every pair in result { max(pair.0, pair.1) < board.piece_count() }
  claim every pair in result { board.fits(pair.0, pair.1, @tolerance) }
  claim every pair in result { board.leaders[pair.0] == board.leaders[@piece] }
  claim every pair in result { not @left_out.has(pair.1) }
  claim every a: Piece, b: Piece {
    if @lines_up(board, a, b) { result.has((a, b)) }
  }

  var pairs = List<(Piece, Piece)>()
  for piece, leader in board.leaders {
    invariant every a: Piece, b: Piece {
      if a < piece and @lines_up(board, a, b) { pairs.has((a, b)) }
    }

    if leader != board.leaders[@piece] { continue }
    neighbors = board.cut.neighbors(piece)
    for at, neighbor in neighbors {
      invariant every a: Piece, b: Piece {
        is_done = a < piece or (a == piece and neighbors[..at].has(b))
        if is_done and @lines_up(board, a, b) { pairs.has((a, b)) }
      }

      if @left_out.has(neighbor) { continue }
      if board.fits(piece, neighbor, @tolerance) { pairs.push((piece, neighbor)) }
    }
  }

  pairs
}
