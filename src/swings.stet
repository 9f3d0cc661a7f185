// What a run of brief swings along one axis says about a tremor.

pub data Swing { from: F64, to: F64, seconds: F64 }

pub fn Swing.size(self) -> F64 { (@to - @from).abs() }

// Two rhythms make the swings uneven, so three in a row may all fall this short of the larger one.
const unevenness = 1.05

// Samples that miss a peak shift a swing's middle, by up to this share of the amplitude.
const sampling_sway = 1.0 / 6.0

// Deliberate moves are mixed in with the swings, so a tremor's amplitude is only known to lie
// between two bounds.
pub data Reading {
  at_least: F64 = 0.0,
  at_most: F64 = 0.0,
  sway: F64 = 0.0,  // the amplitude of any slower rhythm that the swings ride on
  latest_swing: F64 = 0.0,
}

pub fn Reading.new(swings: [Swing]) -> Reading {
  [first, .., latest] = swings else return Reading {}
  repeated = widest_zigzag([first.from] + swings.map(swing => swing.to)) / 2.0
  sway = widest_zigzag(swings.map(swing => (swing.from + swing.to) / 2.0)) / 2.0

  var at_most = repeated
  for swing in swings { at_most = max(at_most, swing.size() / 2.0) }

  Reading {
    at_least: max(min(unevenness * repeated, at_most), amplitude_under_drag(swings)),
    at_most,
    sway: if sway > sampling_sway * repeated { sway } else { 0.0 },
    latest_swing: latest.size(),
  }
}

// The furthest that the positions go one way, then back, and then that way again, whatever smaller
// turns lie between. A deliberate move doesn't do that, even if it goes there and back.
fn widest_zigzag(positions: [F64]) -> F64 {
  max(widest_rise_fall_rise(positions), widest_rise_fall_rise(positions.map(position => -position)))
}

fn widest_rise_fall_rise(positions: [F64]) -> F64 {
  var widest = 0.0, start = F64.infinity()
  for at, peak in positions {
    start = min(start, peak)
    var trough = peak
    for end in positions[at + 1..] {
      trough = min(trough, end)
      widest = max(widest, min(peak - start, min(peak, end) - trough))
    }
  }

  widest
}

// A drag lengthens the swings one way by as much as it shortens the others.
fn amplitude_under_drag(swings: [Swing]) -> F64 {
  rises = swings.filter(swing => swing.to > swing.from).map(Swing.size)
  falls = swings.filter(swing => swing.to < swing.from).map(Swing.size)

  // The narrowest of two or more isn't a dash.
  [rise, _, ..] = rises.sorted()[..] else return 0.0
  [fall, _, ..] = falls.sorted()[..] else return 0.0
  (rise + fall) / 4.0
}

// Combines the readings along x and y.
pub fn Reading.with_other_axis(self, other: Reading) -> Reading {
  Reading {
    at_least: @at_least.hypot(other.at_least),
    at_most: @at_most.hypot(other.at_most),
    sway: max(@sway, other.sway),
    latest_swing: max(@latest_swing, other.latest_swing),
  }
}
