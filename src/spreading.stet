// Works out where piled pieces go when they're spread out.
import ./cutting { Cut, piece_size }
import ./geometry { Point }

// Returns each piece's new center. Those that may move take their turns in order of number.
pub fn spread(cut: Cut, centers: [Point], may_move: [Bool]) -> List<Point> {
  require may_move.size == centers.size
  claim only_clears_piles(cut, centers, result, may_move)

  var tabletop = Tabletop(cut, centers)
  for piece in 0..centers.size {
    if may_move[piece] and tabletop.destination(piece) is some(spot) { tabletop.move(piece, spot) }
  }

  tabletop.centers
}

pub fn overlaps(a: Point, b: Point) -> Bool {
  claim result == (-100 < a.x - b.x < 100 and -100 < a.y - b.y < 100)

  (a.x - b.x).abs() < piece_size and (a.y - b.y).abs() < piece_size
}

fn count_overlapping(centers: [Point], place: Point) -> Size {
  centers.count(center => overlaps(center, place))
}

// `cover` counts the pieces that overlap a spot. Trying every piece against every spot at each turn
// would stop the frames for seconds.
data Spot { place: Point, cover: Int }

type Tabletop { cut: Cut, centers: List<Point>, spots: List<Spot> }
  claim every spot in @spots {
    @cut.is_spot(spot.place) and spot.cover == count_overlapping(@centers, spot.place)
  }

  claim every place: Point {
    if @cut.is_spot(place) {
      any spot in @spots { spot.place == place }
    }
  }

fn Tabletop.new(cut: Cut, centers: [Point]) -> Tabletop {
  spots = cut.spots().map(place => Spot { place, cover: count_overlapping(centers, place) })
  Tabletop { cut, centers, spots }
}

// Returns none if the piece overlaps no other, or if no spot is clear.
fn Tabletop.destination(self, piece: Size) -> Point? {
  require piece < @centers.size

  // A piece in a pile goes to the nearest clear spot, whenever there is one.
  spec center = @centers[piece]
  spec is_piled = not is_clear(@centers, piece, center)
  claim if result is some(to) {
    is_piled and @cut.is_spot(to) and is_clear(@centers, piece, to)
  }

  claim every place: Point {
    if is_piled and @cut.is_spot(place) and is_clear(@centers, piece, place) {
      result is some(to) and not is_preferred(center, place, to)
    }
  }

  from = @centers[piece]
  if count_overlapping(@centers, from) == 1 { return none }

  var nearest: Point? = none
  for at, spot in @spots {
    invariant every done in @spots[..at] {
      if is_clear(@centers, piece, done.place) {
        nearest is some(best) and rank(from, best) <= rank(from, done.place)
      }
    }

    own_cover = if overlaps(from, spot.place) { 1 } else { 0 }
    if spot.cover > own_cover { continue }
    if nearest is some(best) and rank(from, best) <= rank(from, spot.place) { continue }
    nearest = spot.place
  }

  nearest
}

// The least wins.
fn rank(from: Point, spot: Point) -> (Int, Int, Int) {
  way = spot.offset_from(from)
  (way.x * way.x + way.y * way.y, spot.y, spot.x)
}

fn Tabletop.move(edit self, piece: Size, to: Point) {
  require piece < @centers.size

  from = replace(edit @centers[piece], to)
  for edit spot in @spots {
    if overlaps(from, spot.place) { spot.cover -= 1 }
    if overlaps(to, spot.place) { spot.cover += 1 }
  }
}

// ## Terms for the claims

spec fn only_clears_piles(cut: Cut, before: [Point], after: [Point], may_move: [Bool]) -> Bool {
  before.size == after.size == may_move.size and every piece, center in after {
    if center != before[piece] {
      may_move[piece]
        and not is_clear(before, piece, before[piece])
        and cut.is_spot(center)
        and is_clear(after, piece, center)
    }
  }
}

// Whether a piece would overlap no other, if it were at this place.
spec fn is_clear(centers: [Point], piece: Int, place: Point) -> Bool {
  every other, center in centers { other == piece or not overlaps(center, place) }
}

// Whether `a` is nearer than `b`, or wins a tie with it.
spec fn is_preferred(from: Point, a: Point, b: Point) -> Bool {
  (to_a, to_b) = (distance_squared(from, a), distance_squared(from, b))
  to_a < to_b or (to_a == to_b and (a.y < b.y or (a.y == b.y and a.x < b.x)))
}

spec fn distance_squared(from: Point, to: Point) -> Int {
  (to.x - from.x) * (to.x - from.x) + (to.y - from.y) * (to.y - from.y)
}
