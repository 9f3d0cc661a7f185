// Infers which piece a player means.
import ./board { Board }
import ./cutting { Piece, half_piece }
import ./geometry { Distance, Point }
import ./player { Name }

// Of the pieces in reach, it's the one that the player just dropped, or else the nearest. Returns
// none if that's someone else's.
pub fn intended_piece(
  board: Board,
  player: Name,
  pointer: Point,
  reach: Distance,
  dropped: Piece? = none,
) -> Piece? {
  claim if result is some(piece) {
    piece < board.piece_count() and board.is_available(player, piece)
  }

  var best: Piece? = none, best_rank: Rank? = none
  for piece in 0..board.piece_count() {
    miss = pointer.offset_from(board.center(piece))
    from_edge = max(max(miss.x.abs(), miss.y.abs()) - half_piece, 0)
    if from_edge > reach { continue }
    if piece == dropped and board.is_owner(player, piece) { return piece }

    rank = Rank {
      from_edge,
      is_lying: not board.is_carried(piece),
      cluster_size: board.cluster_size(piece),
      is_free: board.hold(piece) is none,
      from_center_squared: miss.x * miss.x + miss.y * miss.y,
    }

    if best_rank is some(other) and other <= rank { continue }
    best = piece
    best_rank = rank
  }

  // A grab at someone else's piece mustn't drag away the one that they're bringing it to.
  chosen = try best
  if board.is_available(player, chosen) { chosen } else { none }
}

// The least wins. Where pieces overlap, a carried one is on top, and then the smaller cluster, so a
// loose piece can't be buried.
data Rank is Ordered {
  from_edge: Int,
  is_lying: Bool,
  cluster_size: Size,
  is_free: Bool,
  from_center_squared: Int,
}
