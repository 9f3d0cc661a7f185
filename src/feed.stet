// Keeps every client's copy of the table the same, over a network that loses datagrams.
//
// The table is one row for each piece, and each change to a row gets the next revision number. A
// client says which revision it has reached, and is sent the rows that have changed since, over and
// over until it reports a later one. So a newcomer catches up just as a loss is repaired.
//
// Each jigsaw that comes to the table has a new round, whose rows replace all of the last one's.
import ./board { Board }
import ./cutting { Piece }
import ./geometry { Point }

pub const rows_per_page = 50  // This many fit in a datagram.
const max_pages = 4           // A client that's far behind gets this many at a time.

// Only a cluster's leader has a position. A `joined` row stays true forever, so it's never
// rewritten, and moving or joining even the largest cluster changes just a row or two.
pub type Row = at(Point) | joined(to: Piece)

pub data Entry { piece: Piece, row: Row, revision: Int }

// Takes a client from any revision in `from..to` up to `to`.
pub data Page { round: Int, from: Int, to: Int, entries: List<Entry> }

pub type Feed {
  pub readonly round: Int = 1,
  pub readonly entries: Map<Piece, Entry> = Map(),
  pub readonly revision: Int = 0,
}
  claim every piece, entry in @entries { entry.piece == piece and 0 < entry.revision <= @revision }
  claim every a, first in @entries {
    every b, second in @entries { a == b or first.revision != second.revision }
  }

  claim @revision == 0 or any _, entry in @entries { entry.revision == @revision }

  // Following `joined` rows never goes in a circle.
  claim every _, entry in @entries {
    if entry.row is :joined(other) and @entries.get(other) is some(next) {
      next.row is :at(_) or next.revision > entry.revision
    }
  }

// Whether every `joined` row is true of this board, as it has to be if it's never rewritten.
pub spec fn Feed.can_follow(self, board: Board) -> Bool {
  every piece, entry in @entries {
    piece < board.piece_count()
      and if entry.row is :joined(other) {
        board.leaders[piece] != piece and board.leaders.get(other) == board.leaders[piece]
      }
  }
}

// Whether every piece has a row, and every row is true.
pub spec fn Feed.shows(self, board: Board) -> Bool {
  @can_follow(board) and every piece in 0..board.piece_count() { @shows_piece(board, piece) }
}

spec fn Feed.shows_piece(self, board: Board, piece: Piece) -> Bool {
  entry = @entries.get(piece) else return false
  :at(center) = entry.row else return true
  board.leaders.get(piece) == piece and center == board.center(piece)
}

// Whether each row that has changed since `earlier` has a revision that `earlier` hadn't reached.
pub spec fn Feed.comes_after(self, earlier: Feed) -> Bool {
  if @round != earlier.round {
    return @round > earlier.round and @revision > earlier.revision
  }

  @revision >= earlier.revision
    and every piece, _ in earlier.entries { @entries.has(piece) }
    and every piece, entry in @entries {
      entry.revision > earlier.revision or earlier.entries.get(piece) == entry
    }
}

// Whether a page has every row in its range, and any other row that it has was replaced after it.
// One from an earlier round says nothing about this one.
pub spec fn Page.is_true_of(self, feed: Feed) -> Bool {
  if @round != feed.round { return @round < feed.round }
  @from < @to <= feed.revision
    and every _, entry in feed.entries {
      if @from < entry.revision <= @to { @entries.has(entry) }
    }
    and every entry in @entries {
      feed.entries.get(entry.piece) is some(latest) and (latest == entry or latest.revision > @to)
    }
}

pub fn Feed.new(board: Board) -> Feed {
  claim result.shows(board)

  var feed = Feed {}
  feed.update(board)
  feed
}

// Revisions carry on, so a SEEN from the last round is behind every row of this one.
pub fn Feed.start_round(edit self, board: Board) {
  claim @round == old @round + 1 and @shows(board) and @comes_after(old self)

  @round += 1
  @revision += 1
  @entries.clear()

  // Feed claims that some row has the latest revision, and that has to hold when `update` is
  // called. Every jigsaw has a piece 0.
  @entries[0] = Entry { piece: 0, row: row_of(board, 0), revision: @revision }
  @update(board)
}

fn row_of(board: Board, piece: Piece) -> Row {
  require piece < board.piece_count()

  leader = board.leaders[piece]
  if leader == piece { :at(board.center(piece)) } else { :joined(leader) }
}

pub fn Feed.update(edit self, board: Board) {
  proved require @can_follow(board)
  claim @round == old @round and @shows(board) and @comes_after(old self)

  // A table that's at rest has no new revisions, so clients can catch up with it.
  claim if (old self).shows(board) { @revision == old @revision }

  for piece in 0..board.piece_count() {
    invariant @round == old @round and @can_follow(board) and @comes_after(old self)
    invariant every done in 0..piece { @shows_piece(board, done) }
    invariant if (old self).shows(board) { identical(self, old self) }

    row = row_of(board, piece)
    if @entries.get(piece) is some(known) and (known.row == row or known.row is :joined(_)) {
      continue
    }

    @write(piece, row)
  }
}

fn Feed.write(edit self, piece: Piece, row: Row) {
  proved require if row is :joined(other) {
    other != piece and @entries.get(other)?.row is not some(:joined(_))
  }

  @revision += 1
  @entries[piece] = Entry { piece, row, revision: @revision }
}

pub fn Feed.pages_after(self, seen: Int) -> List<Page> {
  claim every page in result { page.is_true_of(self) }

  // A client that's behind is always sent a page that takes it further.
  claim if 0 <= seen < @revision { result.first()?.from == seen }

  changes = @changes_after(seen)
  var pages = List<Page>()
  for number in 0..min(changes.size.ceil_div(rows_per_page), max_pages) {
    pages.push(page_at(@round, number * rows_per_page, changes, seen))
  }

  pages
}

// Whether these are all of the rows that have changed since a revision, oldest first.
spec fn Feed.has_changes(self, seen: Int, changes: [Entry]) -> Bool {
  every entry in changes { entry.revision > seen and @entries.get(entry.piece) == entry }
    and every _, entry in @entries { entry.revision <= seen or changes.has(entry) }
    and every later in 0..changes.size {
      every earlier in 0..later { changes[earlier].revision < changes[later].revision }
    }
}

fn Feed.changes_after(self, seen: Int) -> List<Entry> {
  claim @has_changes(seen, result)

  @entries.values().filter(entry => entry.revision > seen).sorted_by(entry => entry.revision)
}

fn page_at(round: Int, start: Size, changes: [Entry], seen: Int) -> Page {
  require start < changes.size
  claim every feed: Feed {
    if feed.round == round and feed.has_changes(seen, changes) { result.is_true_of(feed) }
  }

  end = min(start + rows_per_page, changes.size)
  from = if start == 0 { seen } else { changes[start - 1].revision }
  Page { round, from, to: changes[end - 1].revision, entries: changes[start..end] }
}
