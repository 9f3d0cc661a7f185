// Works out where piled pieces go when they're spread out.
import ./cutting { Cut, piece_size }
import ./geometry { Point }

// Returns each piece's new center. Those that may move take their turns in order of number.
pub fn spread(cut: Cut, centers: [Point], may_move: [Bool]) -> List<Point> {
  require may_move.size == centers.size

  var tabletop = Tabletop(cut, centers)
  for piece in 0..centers.size {
    if may_move[piece] and tabletop.destination(piece) is some(spot) { tabletop.move(piece, spot) }
  }

  tabletop.centers
}

fn overlaps(a: Point, b: Point) -> Bool {
  (a.x - b.x).abs() < piece_size and (a.y - b.y).abs() < piece_size
}

fn count_overlapping(centers: [Point], place: Point) -> Size {
  centers.count(center => overlaps(center, place))
}

// `cover` counts the pieces that overlap a spot. Trying every piece against every spot at each turn
// would stop the frames for seconds.
data Spot { place: Point, cover: Int }

type Tabletop { centers: List<Point>, spots: List<Spot> }

fn Tabletop.new(cut: Cut, centers: [Point]) -> Tabletop {
  spots = cut.spots().map(place => Spot { place, cover: count_overlapping(centers, place) })
  Tabletop { centers, spots }
}

// Returns none if the piece overlaps no other, or if no spot is clear.
fn Tabletop.destination(self, piece: Size) -> Point? {
  require piece < @centers.size

  from = @centers[piece]
  if count_overlapping(@centers, from) == 1 { return none }

  var nearest: Point? = none
  for spot in @spots {
    own_cover = if overlaps(from, spot.place) { 1 } else { 0 }
    if spot.cover > own_cover { continue }
    if nearest is some(best) and rank(from, best) <= rank(from, spot.place) { continue }
    nearest = spot.place
  }

  nearest
}

// The least wins.
fn rank(from: Point, spot: Point) -> (Int, Int, Int) {
  way = spot.offset_from(from)
  (way.x * way.x + way.y * way.y, spot.y, spot.x)
}

fn Tabletop.move(edit self, piece: Size, to: Point) {
  require piece < @centers.size

  from = replace(edit @centers[piece], to)
  for edit spot in @spots {
    if overlaps(from, spot.place) { spot.cover -= 1 }
    if overlaps(to, spot.place) { spot.cover += 1 }
  }
}
