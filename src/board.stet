// The pieces on the table: which are joined, where they lie and whose they are. Other modules can
// only change it through these methods, so their guesses about a shaky hand can't break its rules.
import ./connected {
  includes_joins, is_connected, is_one_cluster, joining_neighbors_stays_connected,
}
import ./cutting { Cut, Piece, half_piece }
import ./geometry { Distance, Offset, Point }
import ./player { Name }
import ./spreading

// A cluster belongs to a player while they carry it, and for a grace period after they let go.
pub data Hold { owner: Name, grace_ends: Duration? = none }

// Pieces that are joined, or one loose piece. Each lies at its home in the picture plus `offset`,
// so two clusters line up exactly when their offsets are equal.
data Cluster { offset: Offset, hold: Hold? = none }

// A cluster is named after one of its pieces, which is its leader.
pub type Board {
  pub readonly cut: Cut,
  pub readonly now: Duration = 0s,
  pub readonly leaders: List<Piece>,  // for each piece
  clusters: Map<Piece, Cluster>,      // for each leader
}
  claim @now >= 0s

  // Every piece is in exactly one cluster, and no cluster is empty.
  claim @leaders.size == @cut.piece_count()
  claim every leader in @leaders { @clusters.has(leader) }
  claim every leader, _ in @clusters { leader < @leaders.size and @leaders[leader] == leader }

  // Every cluster hangs together by true neighbors.
  claim is_connected(@cut, @leaders)

  // No piece is off the edge of the table.
  claim every piece, leader in @leaders { stays_on_table(@cut, piece, @clusters[leader].offset) }

  // Joined pieces never come apart.
  claim every pub method { @cut == old @cut and only_adds_joins(old self, self) }

  // Only `join` joins them.
  claim every pub method except [join] { @leaders == old @leaders }

  // A piece stays its owner's until their grace period is over, whatever anyone does.
  claim every pub method {
    every piece in 0..@leaders.size {
      if (old self).hold(piece) is some(was) and (was.grace_ends else @now) >= @now {
        @hold(piece)?.owner == was.owner
      }
    }
  }

  // Nothing cuts a grace period short.
  claim every pub method except [pass_time] { @now == old @now }
  claim every pub method {
    every piece in 0..@leaders.size {
      if (old self).grace_ends(piece) is some(old_end) and @grace_ends(piece) is some(end) {
        old_end <= end
      }
    }
  }

  // Only `pick_up` and `let_go` change what's being carried.
  claim every pub method except [pick_up, let_go] {
    every piece in 0..@leaders.size { @is_carried(piece) == (old self).is_carried(piece) }
  }

// Whether every join is still there, and no piece has become a leader again.
pub spec fn only_adds_joins(before: Board, after: Board) -> Bool {
  includes_joins(before.leaders, after.leaders) and every piece, leader in after.leaders {
    if leader == piece { before.leaders[piece] == piece }
  }
}

pub spec fn joins_nothing(before: Board, after: Board, piece: Piece) -> Bool {
  before.cut == after.cut
    and piece < before.piece_count()
    and after.leaders[piece] == before.leaders[piece]
    and every other, leader in after.leaders {
      if leader == after.leaders[piece] { before.leaders[other] == leader }
    }
}

// Whether a piece is where it was, and is joined to nothing new.
pub spec fn leaves_alone(before: Board, after: Board, piece: Piece) -> Bool {
  joins_nothing(before, after, piece)
    and after.cluster_of(piece).offset == before.cluster_of(piece).offset
}

// Whether the pieces of everyone but `player` are left alone, and held as they were.
pub spec fn spares_others(before: Board, after: Board, player: Name) -> Bool {
  before.leaders.size == after.leaders.size and every piece in 0..before.piece_count() {
    if before.hold(piece) is some(hold) and hold.owner != player {
      leaves_alone(before, after, piece) and after.cluster_of(piece).hold == hold
    }
  }
}

pub spec fn spares_what_is_carried(before: Board, after: Board) -> Bool {
  every piece in 0..before.piece_count() {
    if before.is_carried(piece) { leaves_alone(before, after, piece) }
  }
}

// Whether the same pieces are carried, and every piece that was held is held for at least as long.
pub spec fn keeps_holds(before: Board, after: Board) -> Bool {
  before.cut == after.cut and before.now == after.now and every piece in 0..before.piece_count() {
    after.is_carried(piece) == before.is_carried(piece)
      and if before.hold(piece) is some(was) {
        after.is_kept_until(was.owner, piece, was.grace_ends else before.now)
      }
  }
}

// Whether no join or hold has changed, and any piece that has moved was loose, nobody's and in a
// pile, and is now on a spot that's clear.
pub spec fn only_spreads(before: Board, after: Board) -> Bool {
  before.leaders == after.leaders and every piece in 0..before.piece_count() {
    after.hold(piece) == before.hold(piece)
      and if after.center(piece) != before.center(piece) {
        before.is_loose(piece)
          and before.hold(piece) is none
          and not before.is_clear(piece)
          and after.cut.is_spot(after.center(piece))
          and after.is_clear(piece)
      }
  }
}

spec fn Board.is_loose(self, piece: Piece) -> Bool {
  every other, leader in @leaders { (leader == piece) == (other == piece) }
}

spec fn Board.is_clear(self, piece: Piece) -> Bool {
  piece < @piece_count() and every other in 0..@piece_count() {
    other == piece or not spreading.overlaps(@center(other), @center(piece))
  }
}

spec fn changes_one_cluster(before: Board, after: Board, changed: Piece) -> Bool {
  every leader, cluster in before.clusters {
    leader == changed or after.clusters.get(leader) == cluster
  }
}

spec fn stays_on_table(cut: Cut, piece: Piece, offset: Offset) -> Bool {
  piece < cut.piece_count()
    and cut.is_on_table(cut.home(piece).x + offset.x, cut.home(piece).y + offset.y)
}

// Returns the nearest offset that keeps a piece on the table. It's never further from zero, where
// every piece is on the table, so it can't push another piece of the cluster off.
fn kept_on_table(cut: Cut, piece: Piece, offset: Offset) -> Offset {
  require piece < cut.piece_count()
  claim stays_on_table(cut, piece, result)
  claim every other: Piece {
    if stays_on_table(cut, other, offset) { stays_on_table(cut, other, result) }
  }

  home = cut.home(piece)
  Offset {
    x: offset.x.clamp(half_piece - home.x, cut.table_width() - half_piece - home.x),
    y: offset.y.clamp(half_piece - home.y, cut.table_height() - half_piece - home.y),
  }
}

// Lays out loose pieces with these centers.
pub fn Board.new(cut: Cut, centers: [Point]) -> Board {
  require centers.size == cut.piece_count()
  claim result.cut == cut and every piece, leader in result.leaders { leader == piece }
  claim result.is_unheld() and result.now == 0s
  claim every piece, center in centers {
    if cut.is_on_table(center.x, center.y) { result.center(piece) == center }
  }

  var leaders = List<Piece>(), clusters = Map<Piece, Cluster>()
  for piece, center in centers {
    leaders.push(piece)
    offset = kept_on_table(cut, piece, center.offset_from(cut.home(piece)))
    clusters[piece] = Cluster { offset }
  }

  Board { cut, leaders, clusters }
}

// ## Looking

pub fn Board.piece_count(self) -> Size { @leaders.size }

pub fn Board.cluster_count(self) -> Size {
  claim if result == 1 { is_one_cluster(@leaders) }

  @clusters.size
}

fn Board.cluster_of(self, piece: Piece) -> read Cluster {
  require piece < @piece_count()

  @clusters[@leaders[piece]]
}

pub fn Board.cluster_size(self, piece: Piece) -> Size {
  require piece < @piece_count()

  @leaders.count(leader => leader == @leaders[piece])
}

pub fn Board.center(self, piece: Piece) -> Point {
  require piece < @piece_count()

  home = @cut.home(piece)
  offset = @cluster_of(piece).offset
  Point { x: home.x + offset.x, y: home.y + offset.y }
}

// Whether two pieces are true neighbors that aren't joined yet, and are nearly lined up.
pub fn Board.fits(self, a: Piece, b: Piece, tolerance: Distance) -> Bool {
  require a < @piece_count(), b < @piece_count()

  @cut.are_neighbors(a, b)
    and @leaders[a] != @leaders[b]
    and @cluster_of(a).offset.is_near(@cluster_of(b).offset, tolerance)
}

// ## Holding

pub fn Board.hold(self, piece: Piece) -> read Hold? {
  require piece < @piece_count()

  hold = try @cluster_of(piece).hold
  if hold.grace_ends is some(end) and end < @now { none } else { hold }
}

pub fn Board.is_available(self, player: Name, piece: Piece) -> Bool {
  require piece < @piece_count()

  hold = @hold(piece) else return true
  hold.owner == player
}

pub fn Board.is_owner(self, player: Name, piece: Piece) -> Bool {
  require piece < @piece_count()

  @hold(piece) is some(hold) and hold.owner == player
}

pub fn Board.is_carried(self, piece: Piece) -> Bool {
  require piece < @piece_count()

  @hold(piece) is some(hold) and hold.grace_ends is none
}

pub fn Board.grace_ends(self, piece: Piece) -> Duration? {
  require piece < @piece_count()

  @hold(piece)?.grace_ends
}

// Whether a piece is this player's, and is either carried or has grace until at least `time`.
pub spec fn Board.is_kept_until(self, player: Name, piece: Piece, time: Duration) -> Bool {
  piece < @piece_count() and @is_owner(player, piece) and (@grace_ends(piece) else time) >= time
}

pub fn Board.is_unheld(self) -> Bool {
  every piece in 0..@piece_count() { @hold(piece) is none }
}

pub fn Board.pass_time(edit self, elapsed: Duration) {
  require elapsed >= 0s
  claim @now <= old @now + elapsed and identical(@clusters, old @clusters)

  @now += elapsed
}

// Returns false if the piece is someone else's.
pub fn Board.pick_up(edit self, player: Name, piece: Piece) -> Bool {
  require piece < @piece_count()
  claim spares_others(old self, self, player)
  claim changes_one_cluster(old self, self, @leaders[piece])
  claim result == (old self).is_available(player, piece)
  claim if result { @hold(piece) == Hold { owner: player } }

  if not @is_available(player, piece) { return false }
  @clusters[@leaders[piece]].hold = Hold { owner: player }
  true
}

// Starts the grace period, if the piece is this player's. One that's running can only get longer.
pub fn Board.let_go(edit self, player: Name, piece: Piece, grace: Duration) {
  require piece < @piece_count(), grace >= 0s
  claim spares_others(old self, self, player)
  claim changes_one_cluster(old self, self, @leaders[piece])
  claim if (old self).is_owner(player, piece) {
    end = max(@now + grace, (old self).grace_ends(piece) else @now)
    @hold(piece) == Hold { owner: player, grace_ends: end }
  }

  if not @is_owner(player, piece) { return }
  grace_ends = max(@now + grace, @grace_ends(piece) else @now)
  @clusters[@leaders[piece]].hold = Hold { owner: player, grace_ends }
}

// ## Moving and joining

// Moves a piece's cluster so that the piece is at `center`, or as near as the table's edges allow.
// Only its owner can.
pub fn Board.move(edit self, player: Name, piece: Piece, center: Point) {
  require piece < @piece_count()
  claim spares_others(old self, self, player)
  claim every other, leader in @leaders {
    leader == @leaders[piece] or leaves_alone(old self, self, other)
  }

  claim @center(piece).is_between((old self).center(piece), center)

  if not @is_owner(player, piece) { return }
  leader = @leaders[piece]
  wanted = center.offset_from(@cut.home(piece))
  @clusters[leader].offset = @cluster_kept_on_table(leader, wanted)
}

fn Board.cluster_kept_on_table(self, leader: Piece, wanted: Offset) -> Offset {
  claim every piece, its_leader in @leaders {
    if its_leader == leader or stays_on_table(@cut, piece, wanted) {
      stays_on_table(@cut, piece, result)
    }
  }

  claim if @clusters.get(leader) is some(cluster) { result.is_between(cluster.offset, wanted) }
  claim if @clusters.get(leader)?.offset == wanted { result == wanted }

  var offset = wanted
  for piece, its_leader in @leaders {
    if its_leader == leader { offset = kept_on_table(@cut, piece, offset) }
  }

  offset
}

// Moves loose pieces off any others that they overlap, and returns those that moved. One that's
// carried or in its grace period stays, whoever asks, as do those in `staying`.
pub fn Board.spread(edit self, staying: Set<Piece>) -> Set<Piece> {
  claim only_spreads(old self, self)
  claim every piece in 0..@piece_count() { not (staying.has(piece) and result.has(piece)) }
  claim every piece in 0..@piece_count() {
    result.has(piece) == (@center(piece) != (old self).center(piece))
  }

  centers = List.filled_by(@piece_count(), piece => @center(piece))
  may_move = List.filled_by(@piece_count(), piece => @may_spread(piece) and not staying.has(piece))
  new_centers = spreading.spread(@cut, centers, may_move)

  var moved = Set<Piece>()
  for piece, center in new_centers {
    invariant every other in 0..@piece_count() {
      @cluster_of(other).hold == (old self).cluster_of(other).hold
        and @center(other) == (if other < piece { new_centers[other] } else { centers[other] })
        and moved.has(other) == (other < piece and new_centers[other] != centers[other])
    }

    if center == centers[piece] { continue }
    @clusters[piece].offset = center.offset_from(@cut.home(piece))
    moved.add(piece)
  }

  moved
}

fn Board.may_spread(self, piece: Piece) -> Bool {
  require piece < @piece_count()
  claim result == (@hold(piece) is none and @is_loose(piece))

  @hold(piece) is none and @cluster_size(piece) == 1
}

// A player can't join a piece that's someone else's, or one that's being carried.
pub fn Board.may_join(self, player: Name, piece: Piece) -> Bool {
  require piece < @piece_count()

  @is_available(player, piece) and not @is_carried(piece)
}

// Joins the clusters of two pieces if they fit and the player may, and returns whether it did. The
// smaller cluster moves to the larger, or on a tie `a` moves to `b`.
pub fn Board.join(edit self, player: Name, a: Piece, b: Piece, tolerance: Distance) -> Bool {
  require a < @piece_count(), b < @piece_count()
  claim spares_others(old self, self, player)
  claim keeps_holds(old self, self) and spares_what_is_carried(old self, self)
  claim if (old self).is_unheld() { @is_unheld() }
  claim result == old (@fits(a, b, tolerance) and @may_join(player, a) and @may_join(player, b))
  claim if result { @leaders[a] == @leaders[b] } else { identical(self, old self) }

  // The two share an edge in the finished picture. They were within the tolerance of lying as they
  // do there, and now lie just so.
  claim if result {
    apart = @cut.home(a).offset_from(@cut.home(b))
    was = old @center(a).offset_from(@center(b))
    (across, down) = (was.x - apart.x, was.y - apart.y)
    apart.x.abs() + apart.y.abs() == cutting.piece_size
      and across * across + down * down <= tolerance * tolerance
      and @center(a).offset_from(@center(b)) == apart
  }

  // Clusters that are already in line stay where they are.
  claim if tolerance == 0 {
    every piece in 0..@piece_count() { @center(piece) == (old self).center(piece) }
  }

  // No third cluster is drawn in.
  claim every piece, leader in old @leaders {
    if leader != (old @leaders)[a] and leader != (old @leaders)[b] {
      @leaders[piece] == leader and leader != @leaders[a]
    }
  }

  if not (@fits(a, b, tolerance) and @may_join(player, a) and @may_join(player, b)) { return false }
  prove if tolerance == 0 { @cluster_of(a).offset == @cluster_of(b).offset }
  (staying, moving) = if @cluster_size(a) > @cluster_size(b) {
    (@leaders[a], @leaders[b])
  } else {
    (@leaders[b], @leaders[a])
  }

  @clusters[staying] = Cluster {
    offset: @cluster_kept_on_table(moving, @clusters[staying].offset),
    hold: longer_hold(@hold(a), @hold(b)),
  }

  _ = @clusters.swap_remove(moving)
  @leaders = @leaders.map(leader => if leader == moving { staying } else { leader })
  proof joining_neighbors_stays_connected(@cut, old @leaders, @leaders, a, b)
  true
}

fn longer_hold(a: Hold?, b: Hold?) -> Hold? {
  a_ends = a?.grace_ends else return b
  b_ends = b?.grace_ends else return a
  if a_ends >= b_ends { a } else { b }
}
