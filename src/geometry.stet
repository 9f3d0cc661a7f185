// Places on the table. x runs right and y runs down, and a piece is 100 units across.
pub const max_coordinate = 10_000  // The largest table fits inside this.

pub type Coordinate = Int where 0 <= it <= max_coordinate
pub type Shift = Int where -max_coordinate <= it <= max_coordinate
pub type Distance = Int where 0 <= it <= max_coordinate

pub data Point { x: Coordinate, y: Coordinate }
pub data Offset { x: Shift, y: Shift }

pub fn Point.offset_from(self, other: Point) -> Offset {
  Offset { x: @x - other.x, y: @y - other.y }
}

pub fn Offset.is_near(self, other: Offset, limit: Distance) -> Bool {
  claim if limit == 0 { result == (self == other) }

  across = @x - other.x
  down = @y - other.y
  across * across + down * down <= limit * limit
}

// Stops at the edge of the coordinates, as a dragged piece stops at the edge of the table.
pub fn Point.moved_by(self, offset: Offset) -> Point {
  Point { x: (@x + offset.x).clamp(0, max_coordinate), y: (@y + offset.y).clamp(0, max_coordinate) }
}

// Rounds toward the target, so that repeating it gets there.
pub fn Point.halfway_to(self, target: Point) -> Point {
  Point { x: target.x + (@x - target.x) / 2, y: target.y + (@y - target.y) / 2 }
}

spec fn lies_between(value: Int, a: Int, b: Int) -> Bool { a <= value <= b or b <= value <= a }

pub spec fn Point.is_between(self, a: Point, b: Point) -> Bool {
  lies_between(@x, a.x, b.x) and lies_between(@y, a.y, b.y)
}

pub spec fn Offset.is_between(self, a: Offset, b: Offset) -> Bool {
  lies_between(@x, a.x, b.x) and lies_between(@y, a.y, b.y)
}
