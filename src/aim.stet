// Infers which piece a player means.
import ./board { Board }
import ./cutting { Piece, half_piece }
import ./geometry { Distance, Point }
import ./player { Name }

// Of the pieces in reach that the player may have, it's the one they just dropped, or else the
// nearest. Where pieces overlap, the smaller cluster is on top, so a loose piece can't be buried.
pub fn intended_piece(
  board: Board,
  player: Name,
  pointer: Point,
  reach: Distance,
  dropped: Piece? = none,
) -> Piece? {
  claim if result is some(piece) {
    piece < board.piece_count() and board.is_available(player, piece)
  }

  var best: Piece? = none, best_rank = (0, 0, 0)
  for piece in 0..board.piece_count() {
    miss = pointer.offset_from(board.center(piece))
    from_edge = max(max(miss.x.abs(), miss.y.abs()) - half_piece, 0)
    if from_edge > reach or not board.is_available(player, piece) { continue }
    if piece == dropped and board.is_owner(player, piece) { return piece }

    rank = (from_edge, board.cluster_size(piece), miss.x * miss.x + miss.y * miss.y)
    if best is none or rank < best_rank {
      best = piece
      best_rank = rank
    }
  }

  best
}
