// Measures the shake in one person's pointer, and smooths it away.
//
// Speed doesn't tell a tremor from a child's quick hand, but rhythm does: a tremor turns back
// several times a second, and keeps doing so. So shake is measured from runs of brief swings. The
// smoothing is only as strong as that shake needs, which leaves a steady hand with no lag.
//
// A tremor's size is kept twice, each time as a Wave:
// - `Meter.recent` follows the last few swings along one axis. It sets the smoothing, so that the
//   lag eases when the hand does. It never sets the shake.
// - `Tremor.usual` is what the person is known to have, in both axes together. It alone sets the
//   shake, and so all of their help. It also keeps a floor under the smoothing.
//
// `usual` learns its size from a Reading, which is worked out afresh from each meter's run of
// swings.
import math { pi }
import ./geometry { Point, max_coordinate }
import ./swings { Reading, Swing }

// How far a pointer strays to either side of where it's meant to be. Any more than a whole piece
// counts as a whole piece.
pub const max_shake = 100

pub type Shake = Int where 0 <= it <= max_shake

const longest_swing = 200ms  // Tremors are from 3 to 12 Hz, with two swings in each cycle.
const briefest_turn = 16ms   // A turn that's undone sooner is the sensor's doing.
const sensor_noise = 2.0     // A turn this small doesn't end a swing.
const tremor_noise = 10.0    // Nor does this, from a hand that shakes by at least twice as much.
const steady_travel = 10.0   // A slow swing is steady movement once it has gone further than this.
const firm_shake = 15        // From this shake on, a small wobble is rest,
const widest_rest = 10.0     // if it's up to this wide from end to end.
const calm_shake = 1.5       // The smoothing aims to leave this much.
const lag_margin = 10.0      // A tremor may stray this much more than measured, and not be a dash.
const swing_weight = 0.3     // How far each swing moves the measurement.
const forgetting_time = 20s  // A measurement fades over about this much steady movement.
const settling_time = 12s    // It comes down to a smaller tremor over about this long.

// Recent swings that are at least this share of the usual tremor are taken to have its rate. They
// often read a little short of it, since samples miss peaks, so it's below 1. But even the calmest
// swing leaves 1 - swing_weight of them, so it's well above that, or a calm moment would set the
// rate.
const near_full_size = 0.85

// A cycle's swings may be uneven, as when the pointer waits at an edge, so they're timed together.
const longest_cycle = 2 * longest_swing

// A longer gap between samples says nothing about what the hand did in it.
const longest_step = 50ms

// A reading covers enough of a run for three swings of any slower rhythm.
const reading_time = 3 * longest_swing

const slowest_swing_seconds = 1.0 / 6.0  // at 3 Hz

// A movement to and fro. `amplitude` is how far it strays to either side.
data Wave { amplitude: F64, swing_seconds: F64 }

// The time constant, in seconds, with which a Filter would bring this down to `leaving`. It divides
// a wave of angular frequency w by 1 + (w * time constant)².
fn Wave.time_constant(self, leaving: F64) -> F64 {
  if @amplitude <= leaving { return 0.0 }
  (@amplitude / leaving - 1.0).sqrt() * @swing_seconds / pi
}

// Combines the waves along x and y, at the rate of the larger.
fn Wave.with_other_axis(self, other: Wave) -> Wave {
  larger = if @amplitude >= other.amplitude { self } else { other }
  Wave { amplitude: @amplitude.hypot(other.amplitude), swing_seconds: larger.swing_seconds }
}

// ## The latest swings

// What a sample shows along one axis. `swung` means that there's a new reading.
type Motion = swung | steady | unclear

// Follows the latest swings along one axis.
type Meter {
  turned_at: F64,                 // where the current swing began
  furthest: F64,                  // and how far it has reached
  furthest_after: Duration = 0s,  // and how long that took
  direction: F64 = 1.0,           // 1 or -1
  elapsed: Duration = 0s,         // since it began
  slow_travel: F64 = 0.0,         // how far it has gone since it stopped being brief
  run: List<Swing> = [],          // the latest brief swings in a row
  reading: Reading = Reading {},  // which is empty unless the run can still go on
  is_interrupted: Bool = false,   // whether part of the current swing was lost
  recent: Wave = Wave { amplitude: 0.0, swing_seconds: 0.1 },
}

fn Meter.add(edit self, position: F64, gap: Duration) -> Motion {
  @elapsed += gap
  if not @is_brief() { @reading = Reading {} }

  progress = (position - @furthest) * @direction
  if progress > 0.0 {
    @furthest = position
    @furthest_after = @elapsed

    // Only movement counts as steady. A pointer at rest may have no hand on it.
    if @elapsed > longest_swing and not @is_interrupted {
      @slow_travel += progress
      if @slow_travel > steady_travel { return :steady }
    }
  } else if progress < -@smallest_turn() and @elapsed - @furthest_after >= briefest_turn {
    motion = @end_swing()
    @turned_at = @furthest
    @furthest = position
    @direction = -@direction
    (@elapsed, @furthest_after, @slow_travel) = (0s, 0s, 0.0)
    return motion
  }

  :unclear
}

// Whether the current swing could still be part of the run.
fn Meter.is_brief(self) -> Bool {
  seconds = @elapsed.float_seconds()
  other_half = @run.last()?.seconds else longest_swing.float_seconds()
  if seconds + other_half <= longest_cycle.float_seconds() { return true }

  // Two slow rhythms make whole cycles uneven, so a swing may be timed with the two before it. One
  // that's far longer than they were is a deliberate move.
  [.., a, b] = @run[..] else return false
  cycle = a.seconds + b.seconds
  seconds <= 1.5 * cycle and seconds + cycle <= 3.0 * longest_swing.float_seconds()
}

fn Meter.swing_size(self) -> F64 { (@furthest - @turned_at).abs() }

// Small turns mustn't count as swings, or they'd be measured in place of the tremor beneath them.
fn Meter.smallest_turn(self) -> F64 {
  noise = (@recent.amplitude / 2.0).clamp(sensor_noise, tremor_noise)

  // After a deliberate move, the turn to look for is a tremor's, however long the move was.
  if @elapsed > longest_cycle { noise } else { max(noise, @swing_size() / 3.0) }
}

fn Meter.end_swing(edit self) -> Motion {
  if replace(edit @is_interrupted, false) or not @is_brief() {
    (@run, @reading) = ([], Reading {})
    return :unclear
  }

  @run.push(Swing { from: @turned_at, to: @furthest, seconds: @elapsed.float_seconds() })
  while @run.size > 4 and @run[2..].sum(swing => swing.seconds) >= reading_time.float_seconds() {
    _ = @run.remove(0)
  }

  // A run may begin partway through a swing, so its first is left out.
  [_, a, b, c] = @run.last_items(4) else return :unclear
  @reading = Reading(@run[1..])

  // The median leaves out a deliberate dash between two swings.
  amplitude = median(a.size(), b.size(), c.size()) / 2.0
  seconds = median(a.seconds, b.seconds, c.seconds)
  @recent.amplitude += swing_weight * (amplitude - @recent.amplitude)
  @recent.swing_seconds += swing_weight * (seconds - @recent.swing_seconds)
  :swung
}

fn median(a: F64, b: F64, c: F64) -> F64 { max(min(a, b), min(max(a, b), c)) }

fn Meter.shrink(edit self, kept: F64) { @recent.amplitude *= kept }

// ## The tremor that's remembered

// The tremor that a person is known to have. It's learned quickly and forgotten slowly, so that a
// calm moment doesn't cost them their help.
type Tremor {
  usual: Wave = Wave { amplitude: 0.0, swing_seconds: 0.0 },
  sway: F64 = 0.0,  // the amplitude of its slower rhythm, if it has two
  last_reading: Reading = Reading {},
  since_reading: Duration = 0s,
}

fn Tremor.shake(self) -> Shake { @usual.amplitude.round().to_int_clamped(0, max_shake) }

// How far it may take the pointer just now. That's its usual size, unless this reading is wider. So
// a tremor that's wider than the largest shake counts in full, but only while it lasts.
fn Tremor.furthest_stray(self, reading: Reading) -> F64 { max(@usual.amplitude, reading.at_least) }

// The size is learned from swings and fades with steady movement. Rest leaves it alone.
fn Tremor.update_size(edit self, reading: Reading, motions: [Motion], step: Duration) {
  widest_at_rest = if @shake() >= firm_shake { widest_rest } else { 0.0 }
  if reading.latest_swing > widest_at_rest {
    @since_reading += step
    if motions.has(:swung) { @learn(reading) }
  } else if motions.has(:steady) {
    @fade(step)
  }
}

fn Tremor.learn(edit self, reading: Reading) {
  settling = replace(edit @since_reading, 0s).float_seconds() / settling_time.float_seconds()

  // It takes two small readings in a row, since the axes may not come to rest together.
  at_most = max(replace(edit @last_reading, reading).at_most, reading.at_most)
  edit amplitude = @usual.amplitude
  if reading.at_least > amplitude {
    amplitude = min(amplitude + swing_weight * (reading.at_least - amplitude), F64(max_shake))
  } else if at_most < amplitude {
    amplitude += settling * (at_most - amplitude)
  }

  // Wide waving is scaled down, as its amplitude is.
  sway = reading.sway / max(reading.at_least / F64(max_shake), 1.0)
  @sway = max(sway, @sway + settling * (sway - @sway))
}

fn Tremor.fade(edit self, step: Duration) {
  kept = 1.0 - step.float_seconds() / forgetting_time.float_seconds()
  @usual.amplitude *= kept
  @sway *= kept
}

// A calm moment may have a rhythm of its own, which isn't the one to remember.
fn Tremor.update_rate(edit self, recent: Wave) {
  if recent.amplitude >= near_full_size * @usual.amplitude {
    @usual.swing_seconds = recent.swing_seconds
  }
}

// The time constant that's needed for what the latest swings don't show.
fn Tremor.least_smoothing(self) -> F64 {
  // After a calm moment, this lasts until the meters catch up. It leaves more than they do, so that
  // it adds no lag while the tremor is over half its full size.
  for_return = @usual.time_constant(leaving: 2.0 * calm_shake)

  // The quicker swings hide a sway's turns, so it's taken to be as slow as a tremor can be.
  sway = Wave { amplitude: @sway, swing_seconds: slowest_swing_seconds }
  max(for_return, sway.time_constant(leaving: calm_shake))
}

// ## Smoothing

// Two low-pass stages in a row, along one axis. It never overshoots.
type Filter { halfway: F64, output: F64 }

fn Filter.new(start: F64) -> Filter { Filter { halfway: start, output: start } }

fn Filter.add(edit self, position: F64, weight: F64) {
  @halfway += weight * (position - @halfway)
  @output += weight * (@halfway - @output)
}

type Axis { meter: Meter, filter: Filter }

fn Axis.new(start: F64) -> Axis {
  Axis { meter: Meter { turned_at: start, furthest: start }, filter: Filter(start) }
}

pub type Steadier { x: Axis, y: Axis, tremor: Tremor = Tremor {} }

pub fn Steadier.new(start: Point) -> Steadier {
  Steadier { x: Axis(F64(start.x)), y: Axis(F64(start.y)) }
}

// Takes the pointer's next position, which came `gap` after the last.
pub fn Steadier.add(edit self, position: Point, gap: Duration) {
  step = min(gap, longest_step)
  motions = [@x.meter.add(F64(position.x), gap), @y.meter.add(F64(position.y), gap)]
  reading = @reading()
  recent = @x.meter.recent.with_other_axis(@y.meter.recent)
  @tremor.update_size(reading, motions, step)
  @tremor.update_rate(recent)
  @limit_meters(recent, limit: @tremor.furthest_stray(reading))
  @smooth(position, step)
}

fn Steadier.reading(self) -> Reading { @x.meter.reading.with_other_axis(@y.meter.reading) }

// The meters fade with the tremor, or they'd leave more lag than it calls for.
fn Steadier.limit_meters(edit self, recent: Wave, limit: F64) {
  if recent.amplitude > limit {
    @x.meter.shrink(limit / recent.amplitude)
    @y.meter.shrink(limit / recent.amplitude)
  }
}

// Both axes lag equally, or a straight move would come out curved.
fn Steadier.smooth(edit self, position: Point, step: Duration) {
  for_x = @x.meter.recent.time_constant(leaving: calm_shake)
  for_y = @y.meter.recent.time_constant(leaving: calm_shake)
  time_constant = max(max(for_x, for_y), @tremor.least_smoothing())
  weight = if time_constant > 0.0 {
    1.0 - (-step.float_seconds() / time_constant).exp()
  } else {
    1.0
  }

  @x.filter.add(F64(position.x), weight)
  @y.filter.add(F64(position.y), weight)
}

// Notes that samples may be missing before the next one. If they held a peak, what's left on either
// side of it would be measured as two small swings.
pub fn Steadier.note_gap(edit self) {
  claim @shake() == old @shake()

  @x.meter.is_interrupted = true
  @y.meter.is_interrupted = true
}

pub fn Steadier.shake(self) -> Shake { @tremor.shake() }

// Where the person means to point.
pub fn Steadier.position(self) -> Point {
  Point {
    x: @x.filter.output.round().to_int_clamped(0, max_coordinate),
    y: @y.filter.output.round().to_int_clamped(0, max_coordinate),
  }
}

// Whether the pointer is further from `position` than a whole swing of the tremor could take it.
pub fn Steadier.is_far_behind(self, pointer: Point) -> Bool {
  lag = (F64(pointer.x) - @x.filter.output).hypot(F64(pointer.y) - @y.filter.output)
  lag > 2.0 * (@tremor.furthest_stray(@reading()) + lag_margin)
}

// Skips to the pointer if it's far ahead. The measured shake is kept.
pub fn Steadier.catch_up(edit self, pointer: Point) {
  claim @shake() == old @shake()

  if not @is_far_behind(pointer) { return }
  @x.filter = Filter(F64(pointer.x))
  @y.filter = Filter(F64(pointer.y))
}
