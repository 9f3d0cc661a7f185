// The pieces on the table: which are joined, and where they lie. Other modules can only change it
// through these methods, so their guesses about a shaky hand can't break its rules.
import ./cutting { Cut, Piece, half_piece }
import ./geometry { Distance, Offset, Point }

// Pieces that are joined, or one loose piece. Each lies at its home in the picture plus `offset`,
// so two clusters line up exactly when their offsets are equal.
data Cluster { offset: Offset }

// A cluster is named after one of its pieces, which is its leader.
pub type Board {
  pub readonly cut: Cut,
  pub readonly leaders: List<Piece>,  // for each piece
  clusters: Map<Piece, Cluster>,      // for each leader
}
  // Every piece is in exactly one cluster, and no cluster is empty.
  claim @leaders.size == @cut.piece_count()
  claim every leader in @leaders { @clusters.has(leader) }
  claim every leader, _ in @clusters { leader < @leaders.size and @leaders[leader] == leader }

  // No piece is off the edge of the table.
  claim every piece, leader in @leaders { stays_on_table(@cut, piece, @clusters[leader].offset) }

  // Joined pieces never come apart.
  claim every pub method {
    @cut == old @cut and every a in 0..@leaders.size {
      every b in 0..@leaders.size {
        if (old @leaders)[a] == (old @leaders)[b] { @leaders[a] == @leaders[b] }
      }
    }
  }

  // Only `join` joins them.
  claim every pub method except [join] { @leaders == old @leaders }

spec fn stays_on_table(cut: Cut, piece: Piece, offset: Offset) -> Bool {
  piece < cut.piece_count()
    and cut.is_on_table(cut.home(piece).x + offset.x, cut.home(piece).y + offset.y)
}

// Returns the nearest offset that keeps a piece on the table. It's never further from zero, where
// every piece is on the table, so it can't push another piece of the cluster off.
fn kept_on_table(cut: Cut, piece: Piece, offset: Offset) -> Offset {
  require piece < cut.piece_count()
  claim stays_on_table(cut, piece, result)
  claim every other: Piece {
    if stays_on_table(cut, other, offset) { stays_on_table(cut, other, result) }
  }

  home = cut.home(piece)
  Offset {
    x: offset.x.clamp(half_piece - home.x, cut.table_width() - half_piece - home.x),
    y: offset.y.clamp(half_piece - home.y, cut.table_height() - half_piece - home.y),
  }
}

// Lays out loose pieces with these centers.
pub fn Board.new(cut: Cut, centers: [Point]) -> Board {
  require centers.size == cut.piece_count()
  claim result.cut == cut and every piece, leader in result.leaders { leader == piece }

  var leaders = List<Piece>(), clusters = Map<Piece, Cluster>()
  for piece, center in centers {
    leaders.push(piece)
    offset = kept_on_table(cut, piece, center.offset_from(cut.home(piece)))
    clusters[piece] = Cluster { offset }
  }

  Board { cut, leaders, clusters }
}

// ## Looking

pub fn Board.piece_count(self) -> Size { @leaders.size }
pub fn Board.cluster_count(self) -> Size { @clusters.size }

fn Board.cluster_of(self, piece: Piece) -> read Cluster {
  require piece < @piece_count()

  @clusters[@leaders[piece]]
}

pub fn Board.cluster_size(self, piece: Piece) -> Size {
  require piece < @piece_count()

  @leaders.count(leader => leader == @leaders[piece])
}

pub fn Board.center(self, piece: Piece) -> Point {
  require piece < @piece_count()

  home = @cut.home(piece)
  offset = @cluster_of(piece).offset
  Point { x: home.x + offset.x, y: home.y + offset.y }
}

// Whether two pieces are true neighbors that aren't joined yet, and are nearly lined up.
pub fn Board.fits(self, a: Piece, b: Piece, tolerance: Distance) -> Bool {
  require a < @piece_count(), b < @piece_count()

  @cut.are_neighbors(a, b)
    and @leaders[a] != @leaders[b]
    and @cluster_of(a).offset.is_near(@cluster_of(b).offset, tolerance)
}

// ## Moving and joining

// Moves a piece's cluster so that the piece is at `center`, or as near as the table's edges allow.
pub fn Board.move(edit self, piece: Piece, center: Point) {
  require piece < @piece_count()

  leader = @leaders[piece]
  wanted = center.offset_from(@cut.home(piece))
  @clusters[leader].offset = @cluster_kept_on_table(leader, wanted)
}

fn Board.cluster_kept_on_table(self, leader: Piece, wanted: Offset) -> Offset {
  claim every piece, its_leader in @leaders {
    if its_leader == leader or stays_on_table(@cut, piece, wanted) {
      stays_on_table(@cut, piece, result)
    }
  }

  var offset = wanted
  for piece, its_leader in @leaders {
    if its_leader == leader { offset = kept_on_table(@cut, piece, offset) }
  }

  offset
}

// Joins the clusters of two pieces if they fit, and returns whether it did. The smaller cluster
// moves to the larger, or on a tie `a` moves to `b`.
pub fn Board.join(edit self, a: Piece, b: Piece, tolerance: Distance) -> Bool {
  require a < @piece_count(), b < @piece_count()
  claim result == (old self).fits(a, b, tolerance)
  claim if result { @leaders[a] == @leaders[b] } else { identical(self, old self) }

  // No third cluster is drawn in.
  claim every piece, leader in old @leaders {
    if leader != (old @leaders)[a] and leader != (old @leaders)[b] {
      @leaders[piece] == leader and leader != @leaders[a]
    }
  }

  if not @fits(a, b, tolerance) { return false }
  (staying, moving) = if @cluster_size(a) > @cluster_size(b) {
    (@leaders[a], @leaders[b])
  } else {
    (@leaders[b], @leaders[a])
  }

  @clusters[staying].offset = @cluster_kept_on_table(moving, @clusters[staying].offset)
  _ = @clusters.swap_remove(moving)
  @leaders = @leaders.map(leader => if leader == moving { staying } else { leader })
  true
}
