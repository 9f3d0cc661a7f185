// A client's copy of the table, kept as README.md says to keep it, and the proof that it ends up as
// the server's. The server doesn't run any of this.
//
// Every page that's sent stays true of the feed for good, and a true page keeps a viewer in step.
// So it doesn't matter which pages arrive, how often or in what order. And a viewer that's in step
// sees the server's table once it has reached the latest revision.
import ./board { Board }
import ./cutting { Cut, Piece, piece_size }
import ./feed { Feed, Page, Row }

pub data Viewer { round: Int, cut: Cut, seen: Int = 0, rows: Map<Piece, Row> = Map() }

// Whether it has every row that hasn't changed since the revision that it has reached, and none
// for a piece that isn't there. One that's in an earlier round is yet to forget its rows.
pub spec fn Viewer.is_in_step_with(self, feed: Feed) -> Bool {
  if @round != feed.round { return @round < feed.round }
  0 <= @seen <= feed.revision
    and every piece, _ in @rows { feed.entries.has(piece) }
    and every piece, entry in feed.entries {
      if entry.revision <= @seen { @rows.get(piece) == entry.row }
    }
}

// Takes the `jigsaw` line of the latest frame.
pub fn Viewer.receive_frame(edit self, round: Int, cut: Cut) {
  // No row outlasts its round.
  claim @round == round
  claim if round == old @round { identical(self, old self) } else { @rows.is_empty() }
  claim every feed: Feed {
    if (old self).is_in_step_with(feed) and round <= feed.round { @is_in_step_with(feed) }
  }

  if round != @round { self = Viewer { round, cut } }
}

pub fn Viewer.receive(edit self, page: Page) {
  // No row comes from another round.
  claim if page.round == old @round and page.from <= old @seen {
    @round == old @round and @seen == max(page.to, old @seen)
  } else {
    identical(self, old self)
  }

  claim every feed: Feed {
    if (old self).is_in_step_with(feed) and page.is_true_of(feed) { @is_in_step_with(feed) }
  }

  if page.round != @round or not (page.from <= @seen < page.to) { return }
  for at, entry in page.entries {
    invariant @round == old @round and @seen == old @seen
    invariant every piece: Piece {
      (any kept in page.entries[..at] { kept.piece == piece and @rows.get(piece) == kept.row })
        or (@rows.get(piece) == (old @rows).get(piece)
          and every kept in page.entries[..at] { kept.piece != piece })
    }

    @rows[entry.piece] = entry.row
  }

  @seen = page.to
}

pub proof fn a_newcomer_is_in_step(cut: Cut, feed: Feed) {
  claim Viewer { round: feed.round, cut }.is_in_step_with(feed)
}

pub proof fn an_update_spoils_no_viewer_or_page(
  before: Feed,
  after: Feed,
  viewer: Viewer,
  page: Page,
) {
  require after.comes_after(before)
  claim if viewer.is_in_step_with(before) { viewer.is_in_step_with(after) }
  claim if page.is_true_of(before) { page.is_true_of(after) }
}

pub spec data Drawn { leader: Int, x: Int, y: Int }

// Where a piece is drawn, if it takes no more than `steps` of the `joined` rows to find out.
pub spec fn Viewer.draws(self, piece: Piece, steps: Int) -> Drawn? {
  decreases steps

  match try @rows.get(piece) {
    :at(center) => Drawn { leader: piece, x: center.x, y: center.y }
    :joined(other) => {
      if steps <= 0 { return none }
      drawn = try @draws(other, steps - 1)
      Drawn {
        leader: drawn.leader,
        x: drawn.x + piece_size * (piece % @cut.columns - other % @cut.columns),
        y: drawn.y + piece_size * (piece / @cut.columns - other / @cut.columns),
      }
    }
  }
}

pub spec fn as_on_board(board: Board, piece: Piece) -> Drawn {
  require piece < board.piece_count()

  Drawn { leader: board.leaders[piece], x: board.center(piece).x, y: board.center(piece).y }
}

pub proof fn a_viewer_that_has_caught_up_sees_the_board(
  viewer: Viewer,
  feed: Feed,
  board: Board,
  piece: Piece,
) {
  require feed.shows(board), piece < board.piece_count()
  require viewer.round == feed.round, viewer.cut == board.cut
  require viewer.is_in_step_with(feed), viewer.seen == feed.revision
  claim viewer.draws(piece, feed.revision) == as_on_board(board, piece)

  follow_joins(viewer, feed, board, piece, feed.revision)
}

proof fn follow_joins(viewer: Viewer, feed: Feed, board: Board, piece: Piece, steps: Int) {
  require feed.shows(board), piece < board.piece_count()
  require viewer.round == feed.round, viewer.cut == board.cut
  require viewer.is_in_step_with(feed), viewer.seen == feed.revision
  require feed.entries[piece].row is :at(_) or steps > feed.revision - feed.entries[piece].revision
  claim viewer.draws(piece, steps) == as_on_board(board, piece)
  decreases steps

  if feed.entries[piece].row is :joined(other) {
    follow_joins(viewer, feed, board, other, steps - 1)
  }
}
