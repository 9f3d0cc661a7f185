// What a run of brief swings along one axis says about a tremor.

pub data Swing { from: F64, to: F64, seconds: F64 }

pub fn Swing.size(self) -> F64 { (@to - @from).abs() }

// Deliberate moves are mixed in with the swings, so a tremor's amplitude is only known to lie
// between two bounds.
pub data Reading { at_least: F64 = 0.0, at_most: F64 = 0.0, latest_swing: F64 = 0.0 }

pub fn Reading.new(swings: [Swing]) -> Reading {
  [a, b, latest] = swings.last_items(3) else return Reading {}
  var at_most = 0.0
  for swing in swings { at_most = max(at_most, swing.size() / 2.0) }

  repeated = min(min(a.size(), b.size()), latest.size()) / 2.0
  at_least = max(repeated, amplitude_under_drag(swings))
  Reading { at_least, at_most, latest_swing: latest.size() }
}

// A drag lengthens the swings one way by as much as it shortens the others.
fn amplitude_under_drag(swings: [Swing]) -> F64 {
  rises = swings.filter(swing => swing.to > swing.from).map(Swing.size)
  falls = swings.filter(swing => swing.to < swing.from).map(Swing.size)

  // The narrowest of two or more isn't a dash.
  [rise, _, ..] = rises.sorted()[..] else return 0.0
  [fall, _, ..] = falls.sorted()[..] else return 0.0
  (rise + fall) / 4.0
}

// Combines the readings along x and y.
pub fn Reading.with_other_axis(self, other: Reading) -> Reading {
  Reading {
    at_least: @at_least.hypot(other.at_least),
    at_most: @at_most.hypot(other.at_most),
    latest_swing: max(@latest_swing, other.latest_swing),
  }
}
