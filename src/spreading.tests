import random
import ./geometry { Coordinate }

fn at(x: Coordinate, y: Coordinate) -> Point { Point { x, y } }

fn spread_all(cut: Cut, centers: [Point]) -> List<Point> {
  spread(cut, centers, List.filled(centers.size, true))
}

const pair = Cut { columns: 2, rows: 1 }  // Its table is 600 by 450.

test "pieces that only touch don't overlap" {
  centers = [at(200, 200), each(at(300, 200), at(200, 300), at(101, 100))]
  expect spread_all(pair, centers) == centers
}

test "a piece may go to a spot that only it overlaps" {
  expect spread_all(pair, [at(240, 240), at(339, 339)]) == [at(225, 225), at(339, 339)]
}

test "a piece in a corner stays on the table, and a tie goes to the least y" {
  expect spread_all(pair, [at(50, 50), at(50, 50)])[0] == at(225, 75)
  expect spread_all(pair, [at(550, 400), at(550, 400)])[0] == at(525, 225)
}

test "a piece that may not move is still in the way" {
  centers = [at(225, 225), at(225, 225)]
  expect spread(pair, centers, [false, true]) == [at(225, 225), at(225, 75)]
}

// A plain account of spreading, from README.md.
fn model_spread(cut: Cut, take centers: List<Point>, may_move: [Bool]) -> List<Point> {
  for piece in 0..centers.size {
    from = centers[piece]
    if not may_move[piece] or model_is_clear(centers, piece, from.x, from.y) { continue }

    var choices = List<(Int, Int, Int)>()
    for x in 75..cut.table_width() by 150 {
      for y in 75..cut.table_height() by 150 {
        distance_squared = (x - from.x).pow(2) + (y - from.y).pow(2)
        if model_is_clear(centers, piece, x, y) { choices.push((distance_squared, y, x)) }
      }
    }

    if choices.min() is some((_, y, x)) { centers[piece] = at(x, y) }
  }

  centers
}

fn model_is_clear(centers: [Point], piece: Int, x: Int, y: Int) -> Bool {
  every other, center in centers {
    other == piece or (center.x - x).abs() >= 100 or (center.y - y).abs() >= 100
  }
}

fn draw_coordinate(length: Int, step: Int, edit rng: random.Rng) -> Coordinate {
  margin = max(step, 50)
  margin + rng.below(length - 2 * margin + 1).round_up(step)
}

test "any table is spread as a plain model says" (seed: u32, is_crowded: Bool) {
  var rng = random.new(seed), centers = List<Point>()
  cut = Cut { columns: 1 + rng.below(8), rows: 1 + rng.below(8) }
  (width, height) = (cut.table_width(), cut.table_height())

  // Each of these covers up to four spots, so that a larger jigsaw leaves none clear.
  if is_crowded {
    for y in 150..=height by 300 {
      for x in 150..=width by 300 { centers.push(at(min(x, width - 50), min(y, height - 50))) }
    }
  }

  step = [1, 25, 75, 150][rng.below(4)]  // Round numbers make ties.
  while centers.size < cut.piece_count() {
    centers.push(
      at(draw_coordinate(width, step, edit rng), draw_coordinate(height, step, edit rng))
    )
  }

  centers.truncate(cut.piece_count())
  rng.shuffle(edit centers)
  may_move = centers.map(_ => rng.chance(0.8))
  expect spread(cut, centers, may_move) == model_spread(cut, centers, may_move)
}
