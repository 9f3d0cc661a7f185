// How the picture is cut into pieces, and how they're laid out at the start.
import random
import ./geometry { Coordinate, Point }

pub const piece_size = 100
pub const half_piece = piece_size / 2
pub const max_side = 40

// Loose pieces start this far apart, so that it's clear which one a shaky pointer is on.
const spacing = 150

pub type Side = Int where 1 <= it <= max_side

// Pieces are numbered as they lie in the finished picture, row by row.
pub type Piece = Int where 0 <= it < max_side * max_side

pub data Cut { columns: Side, rows: Side }

pub fn Cut.piece_count(self) -> Int {
  claim 1 <= result <= max_side * max_side

  @columns * @rows
}

// Where a piece's center is in the finished picture.
pub fn Cut.home(self, piece: Piece) -> Point {
  require piece < @piece_count()
  claim @is_on_table(result.x, result.y)

  Point {
    x: piece % @columns * piece_size + half_piece,
    y: piece / @columns * piece_size + half_piece,
  }
}

pub fn Cut.are_neighbors(self, a: Piece, b: Piece) -> Bool {
  (a % @columns - b % @columns).abs() + (a / @columns - b / @columns).abs() == 1
}

pub fn Cut.neighbors(self, piece: Piece) -> List<Piece> {
  claim every other in result { other < @piece_count() and @are_neighbors(piece, other) }
  claim every other in 0..@piece_count() {
    if @are_neighbors(piece, other) { result.has(other) }
  }

  var found = List<Piece>()
  for other in [piece - @columns, piece - 1, piece + 1, piece + @columns] {
    if 0 <= other < @piece_count() and @are_neighbors(piece, other) { found.push_unique(other) }
  }

  found
}

// The table is about twice as wide and as high as the picture.
fn places_along(side: Side) -> Int { side + side.ceil_div(3) + 1 }

pub fn Cut.table_width(self) -> Coordinate { places_along(@columns) * spacing }
pub fn Cut.table_height(self) -> Coordinate { places_along(@rows) * spacing }

// Whether all of a piece with this center is on the table.
pub spec fn Cut.is_on_table(self, x: Int, y: Int) -> Bool {
  half_piece <= x <= @table_width() - half_piece and half_piece <= y <= @table_height() - half_piece
}

// Spots are the places that loose pieces are scattered or spread to.
pub spec fn Cut.is_spot(self, place: Point) -> Bool {
  @is_on_table(place.x, place.y) and place.x % 150 == 75 and place.y % 150 == 75
}

pub fn Cut.spots(self) -> List<Point> {
  claim every place: Point { result.has(place) == @is_spot(place) }

  var spots = List<Point>()
  for row in 0..places_along(@rows) {
    for column in 0..places_along(@columns) {
      spots.push(Point { x: column * spacing + spacing / 2, y: row * spacing + spacing / 2 })
    }
  }

  spots
}

// Returns a center for each piece. They're shuffled around the edge, to leave the middle clear.
pub fn Cut.scatter(self, seed: Int) -> List<Point> {
  claim result.size == @piece_count()

  var places = @spots(), rng = random.new(seed)
  rng.shuffle(edit places)  // This spreads out the gaps in the innermost ring.
  places.sort_by(place => @distance_to_edge(place))
  if places.size < @piece_count() { panic("the table has a place for every piece") }
  places.truncate(@piece_count())
  rng.shuffle(edit places)
  places
}

fn Cut.distance_to_edge(self, place: Point) -> Int {
  min(min(place.x, @table_width() - place.x), min(place.y, @table_height() - place.y))
}
