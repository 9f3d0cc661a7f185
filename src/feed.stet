// Keeps every client's copy of the table the same, over a network that loses datagrams.
//
// The table is one row for each piece, and each change to a row gets the next revision number. A
// client says which revision it has reached, and is sent the rows that have changed since, over and
// over until it reports a later one. So a newcomer catches up just as a loss is repaired.
import ./board { Board }
import ./cutting { Piece }
import ./geometry { Point }

pub const rows_per_page = 50  // This many fit in a datagram.
const max_pages = 4           // A client that's far behind gets this many at a time.

// Only a cluster's leader has a position. A `joined` row stays true forever, so it's never
// rewritten, and moving or joining even the largest cluster changes just a row or two.
pub type Row = at(Point) | joined(to: Piece)

pub data Entry { piece: Piece, row: Row, revision: Int }

// Takes a client from any revision in `from..to` up to `to`.
pub data Page { from: Int, to: Int, entries: List<Entry> }

pub type Feed { entries: Map<Piece, Entry> = Map(), pub readonly revision: Int = 0 }

pub fn Feed.new(board: Board) -> Feed {
  var feed = Feed {}
  feed.update(board)
  feed
}

fn row_of(board: Board, piece: Piece) -> Row {
  require piece < board.piece_count()

  leader = board.leaders[piece]
  if leader == piece { :at(board.center(piece)) } else { :joined(leader) }
}

pub fn Feed.update(edit self, board: Board) {
  for piece in 0..board.piece_count() {
    row = row_of(board, piece)
    if @entries.get(piece) is some(known) and (known.row == row or known.row is :joined(_)) {
      continue
    }

    @revision += 1
    @entries[piece] = Entry { piece, row, revision: @revision }
  }
}

pub fn Feed.pages_after(self, seen: Int) -> List<Page> {
  changed =
    @entries.values().filter(entry => entry.revision > seen).sorted_by(entry => entry.revision)
  var pages = List<Page>(), from = seen
  for entries in changed.first_items(max_pages * rows_per_page).chunks(rows_per_page) {
    to = entries[entries.size - 1].revision
    pages.push(Page { from, to, entries })
    from = to
  }

  pages
}
