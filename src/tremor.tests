import random
import ./rhythm { Rhythm }

const middle = Point { x: 4125, y: 4125 }
const usual = Rhythm(40, 5.0)

// How often a hand is sampled.
data Pace { samples: Int, per: Duration }

fn one_every(step: Duration) -> Pace { Pace { samples: 1, per: step } }

// A hand that moves along a line through the middle, at this angle to x.
data Trial {
  pace: Pace = Pace { samples: 60, per: 1s },
  angle: F64 = 0.0,
  steadier: Steadier = Steadier(middle),
  samples: Int = 0,
}

// What everyone would see after each sample. Each x is counted from the middle.
data Seen { xs: List<Int> = [], shakes: List<Int> = [] }

// How much x varies.
fn Seen.range(self) -> Int {
  xs = @xs.sorted()
  xs[xs.size - 1] - xs[0]
}

fn Trial.seconds(self) -> F64 { F64(@samples * @pace.per.ms()) / F64(@pace.samples * 1000) }
fn Trial.shake(self) -> Int { @steadier.shake() }
fn Trial.x(self) -> Int { @steadier.position().x - middle.x }

// The time in the latest sample, which is in whole milliseconds.
fn Trial.clock(self) -> Duration { 1ms * (@samples * @pace.per.ms() / @pace.samples) }

// Takes one sample at this distance from the middle, whatever the pace.
fn Trial.add(edit self, distance: F64, gap: Duration) {
  x = middle.x + (distance * @angle.cos()).round().to_int_clamped(-4000, 4000)
  y = middle.y + (distance * @angle.sin()).round().to_int_clamped(-4000, 4000)
  @steadier.add(Point { x, y }, gap)
}

// A path gives the distance from the middle at each time, in seconds since the trial began.
fn Trial.follow(edit self, time: Duration, path: fn(F64) -> F64) -> Seen {
  var seen = Seen {}
  for _ in 0..time * @pace.samples / @pace.per {
    previous = @clock()
    @samples += 1
    @add(path(@seconds()), @clock() - previous)
    seen.xs.push(@x())
    seen.shakes.push(@shake())
  }

  seen
}

fn Trial.tremble(edit self, time: Duration, tremor: Rhythm) {
  _ = @follow(time, now => tremor.at(now))
}

fn Trial.rest(edit self, time: Duration) { _ = @follow(time, _ => 0.0) }

// Moves steadily along x, in strokes of 600 that each take this many seconds.
fn Trial.stroke(edit self, time: Duration, seconds_each: F64 = 1.0) {
  @angle = 0.0
  @tremble(time, Rhythm(300, 0.5 / seconds_each))
}

// Follows a path for four seconds, and returns the least shake that it has in the next two.
fn Trial.least_shake(edit self, path: fn(F64) -> F64) -> Int {
  _ = @follow(4s, path)
  @follow(2s, path).shakes.sorted()[0]
}

// Moves 400 in 0.2 seconds with this tremor, and counts the samples that show it over 12 short.
fn Trial.samples_of_lag(edit self, tremor: Rhythm = Rhythm(0, 0.0)) -> Int {
  began = @seconds()
  @angle = 0.0
  seen = @follow(8s, time => min(2000.0 * (time - began), 400.0) + tremor.at(time))
  seen.xs.find_where(x => x >= 388) else seen.xs.size
}

type Amplitude = Int where 20 <= it <= 100
type Hertz = Int where 3 <= it <= 12
type StepMs = Int where 1 <= it <= 20
type Percent = Int where 0 <= it <= 100
type Noise = Int where 0 <= it <= 4

fn jitter(noise: Noise, edit rng: random.Rng) -> F64 { F64(rng.below(2 * noise + 1) - noise) }

// ## A tremor of one size

test "any tremor is measured and calmed within two seconds, or nine cycles if it's slow" {
  amplitude = each(5, 15, 40, 100)
  hertz = each(3, 5, 8, 12)
  tremor = Rhythm(amplitude, F64(hertz))
  var trial = Trial { pace: one_every(each(4ms, 16ms, 20ms)) }
  trial.tremble(2s, tremor)
  expect (trial.shake() - amplitude).abs() <= 1 + amplitude / 5

  // The strongest smoothing takes this long to drift back from the swings that it first let by.
  trial.tremble(max(9s / hertz - 2s, 0s), tremor)
  expect trial.follow(2s, time => tremor.at(time)).xs.all(x => x.abs() <= 3)
}

test "a quick hand that overshoots and corrects has no shake and no lag" {
  var trial = Trial { pace: one_every(16ms) }
  moves = [(160ms, 520), (80ms, 500), (96ms, 500), (160ms, -20), (80ms, 0), (96ms, 0)]
  for _ in 0..10 {
    for (length, to) in moves {
      (from, began) = (F64(trial.x()), trial.seconds())
      speed = (F64(to) - from) / length.float_seconds()
      expect trial.follow(length, time => from + speed * (time - began)).xs.last() == to
    }
  }

  expect trial.shake() == 0
}

test "a shaky drag never goes backward, and ends where it was meant to" {
  var trial = Trial { pace: one_every(16ms) }
  trial.tremble(2s, usual)
  expect trial.follow(2s, time => 200.0 * (time - 2.0) + usual.at(time)).xs.is_sorted()
  _ = trial.follow(1s, time => 400.0 + usual.at(time))
  expect (trial.x() - 400).abs() <= 3
}

test "shake is remembered through a rest, and fades with steady movement" {
  var trial = Trial { pace: one_every(16ms) }
  trial.tremble(3s, Rhythm(30, 5.0))
  trial.rest(60s)
  expect trial.shake() >= 28
  trial.tremble(60s, Rhythm(500, 0.25))
  expect trial.shake() <= 4
}

test "waving counts as a tremor, and fades over two or three minutes of steady movement" {
  stroke_seconds = each(0.5, 1.0, 5.0)
  var trial = Trial { pace: one_every(16ms) }
  trial.tremble(1s, Rhythm(200, 4.0))
  expect trial.shake() == 100
  trial.stroke(1m, stroke_seconds)
  expect 9 <= trial.shake() <= 40
  trial.stroke(2m, stroke_seconds)
  expect trial.shake() <= 1
}

test "taps on a touch screen, with no samples between them, aren't a tremor" {
  var trial = Trial {}
  for i in 0..20 { trial.add(F64(i % 2 * 900 - 500), 1s) }
  expect trial.shake() == 0
}

test "a tremor that hits the edge of the table is still measured" {
  var trial = Trial { pace: one_every(16ms) }
  _ = trial.follow(4s, time => max(Rhythm(60, 3.0).at(time), -20.0))
  expect 38 <= trial.shake() <= 40
}

test "what an edge leaves of any tremor is measured" (
  amplitude: Amplitude,
  hertz: Hertz,
  step: StepMs,
  room: Percent,
) {
  edge = amplitude * room / 100
  side = each(1.0, -1.0)
  tremor = Rhythm(amplitude, F64(hertz))
  var trial = Trial { pace: one_every(step * 1ms) }
  shake = trial.least_shake(time => side * min(tremor.at(time), F64(edge)))
  half_range = (amplitude + edge) / 2
  expect (shake - half_range).abs() <= 1 + half_range / 5
}

test "a resting pointer that flickers by a pixel keeps its shake" {
  var trial = Trial { pace: one_every(16ms) }
  trial.tremble(3s, usual)
  _ = trial.follow(1s, time => if Rhythm(1, 7.0).at(time) > 0.0 { 4.0 } else { 0.0 })
  expect trial.shake() >= 38
}

test "a small quick ripple doesn't hide a large slow tremor" {
  var trial = Trial { pace: one_every(16ms) }
  expect trial.least_shake(time => Rhythm(40, 4.0).at(time) + Rhythm(12, 11.0).at(time)) >= 38
}

test "neither noise nor a ripple hides a tremor, and noise at rest doesn't erase one" (
  amplitude: Amplitude,
  hertz: Hertz,
  step: StepMs,
  noise: Noise,
  seed: u32,
) {
  var rng = random.new(seed), trial = Trial { pace: one_every(step * 1ms) }
  tremor = Rhythm(amplitude, F64(hertz))

  // Any closer in rhythm, and the two would be one tremor that waxes and wanes.
  ripple = Rhythm(if hertz <= 6 { rng.below(amplitude / 3 + 1) } else { 0 }, F64(8 + rng.below(5)))
  shaking = trial.least_shake(time => tremor.at(time) + ripple.at(time) + jitter(noise, edit rng))

  // Samples may miss a peak, and noise may move one either way.
  expect amplitude * 4 / 5 - noise <= shaking <= amplitude + ripple.amplitude + noise

  resting = trial.least_shake(_ => jitter(noise, edit rng))
  expect resting >= shaking * 4 / 5
}

test "a sensor's quickest noise is told apart from a hand's quickest tremor" {
  (hertz, step, noise) = each((3.0, 1ms, 3), (12.0, 14ms, 0))
  var rng = random.new(12), trial = Trial { pace: one_every(step) }
  expect trial.least_shake(time => Rhythm(20, hertz).at(time) + jitter(noise, edit rng)) >= 16
}

// ## Tremors that vary

test "a tremor that dies away over two seconds keeps most of its shake" {
  var trial = Trial {}
  trial.tremble(4s, usual)
  _ = trial.follow(2s, time => usual.at(time) * (6.0 - time) / 2.0)
  expect trial.follow(2s, _ => 0.0).shakes.all(shake => shake >= 30)
}

test "a tremor that halves for a minute is measured at about its new size" {
  var trial = Trial {}
  trial.tremble(4s, usual)
  trial.tremble(1m, Rhythm(20, 5.0))
  expect 18 <= trial.shake() <= 25
}

// Four or five seconds of any tremor of at least this size, in any direction.
fn draw_trial(least: Int, edit rng: random.Rng) -> Trial {
  var trial = Trial { angle: if rng.chance(0.3) { 0.0 } else { pi * rng.float() } }
  amplitude = least + rng.below(if rng.chance(0.5) { 5 } else { 101 - least })
  trial.tremble(4s + 1ms * rng.below(1000), Rhythm(amplitude, draw_hertz(edit rng)))
  trial
}

fn draw_hertz(edit rng: random.Rng) -> F64 { F64(3 + rng.below(10)) }

test "no wobble of up to 10 from end to end lowers a shake of 15 or more" (seed: u32) {
  expect_wobbles_to_be_rest(seed)
}

test "a tremor's last swing along x may end after y has come to rest" {
  expect_wobbles_to_be_rest(15129)
}

fn expect_wobbles_to_be_rest(seed: u32) {
  var rng = random.new(seed), trial = draw_trial(15, edit rng)
  shake = trial.shake()
  if shake < 15 { return }  // The samples missed its peaks.

  trial.angle = pi * F64(rng.below(4)) / 4.0
  wobble = Rhythm(1 + rng.below(5), F64(1 + rng.below(each(25, 200))) / 10.0)
  wobbling = trial.follow(10s, time => wobble.at(time))
  flickering = trial.follow(2s, _ => F64(rng.below(11) - 5))
  expect (wobbling.shakes + flickering.shakes).all(later => later >= shake)
}

test "nothing lowers a shake of 15 or more by over a quarter in two seconds" (seed: u32) {
  var rng = random.new(seed), trial = draw_trial(15, edit rng)
  var shakes: List<Int> = [trial.shake()]
  for _ in 0..6 {
    tremor = Rhythm(rng.below(15), draw_hertz(edit rng))
    (stroke, noise) = (Rhythm([0, 0, 30, 300][rng.below(4)], 0.5), rng.below(5))
    trial.angle += if rng.chance(0.3) { rng.float() } else { 0.0 }
    seen = trial.follow(
      1ms * rng.below(3000),
      time => tremor.at(time) + stroke.at(time) + jitter(noise, edit rng),
    )
    shakes.extend(seen.shakes)
  }

  for at, later in shakes {
    earlier = shakes[max(at - 120, 0)..=at].max() else panic("the range isn't empty")
    expect earlier < 15 or later * 4 >= earlier * 3
  }
}

test "any tremor that stays smaller comes down to about its new size in a minute" (seed: u32) {
  var rng = random.new(seed), trial = draw_trial(30, edit rng)
  amplitude = 10 + rng.below(20)
  trial.angle = pi * rng.float()
  trial.tremble(1m, Rhythm(amplitude, draw_hertz(edit rng)))
  expect (trial.shake() - amplitude).abs() <= 1 + amplitude / 5
}

test "the pointer is still calm when a tremor returns from a calm moment" (seed: u32) {
  var rng = random.new(seed), trial = Trial {}
  tremor = Rhythm(15 + rng.below(26), draw_hertz(edit rng))
  trial.tremble(4s, tremor)
  trial.tremble(2s, Rhythm(rng.below(10), draw_hertz(edit rng)))
  expect trial.follow(2s, time => tremor.at(time)).range() <= 14
}

test "samples that are lost, singly or in gaps, hardly lower a shake" (hertz: Hertz, seed: u32) {
  var rng = random.new(seed), trial = Trial { pace: one_every(16ms) }, time = 4s
  tremor = Rhythm(40, F64(hertz))
  trial.tremble(time, tremor)
  while time < 10s {
    gap = if rng.chance(0.05) { 150ms } else if rng.chance(0.3) { 32ms } else { 16ms }
    time += gap
    trial.add(tremor.at(time.float_seconds()), gap)
    expect trial.shake() >= 36
  }
}

// ## Lag and waving

// Smoothing by the latest swings alone gives these lags. One more sample is allowed for rounding.
test "a tremor with one rhythm has no more lag than it needs" {
  // Each lag is in samples, of which there are 60 a second, at 3, 5, 8 and 12 Hz.
  (amplitude, lags) = each(
    (5, [32, 23, 18, 15]),
    (20, [66, 41, 30, 21]),
    (40, [90, 56, 40, 27]),
    (100, [146, 88, 61, 37]),
  )
  for i, hertz in [3.0, 5.0, 8.0, 12.0] {
    tremor = Rhythm(amplitude, hertz)
    var trial = Trial {}
    trial.tremble(4s, tremor)
    expect trial.samples_of_lag(tremor) <= lags[i] + 1
  }
}

test "a second of wide waving doesn't slow a pointer for long" {
  var trial = Trial {}
  trial.tremble(1s, Rhythm(each(800, 2000), 4.0))
  trial.rest(10s)
  expect trial.samples_of_lag() < 120

  trial.stroke(1m)
  expect trial.shake() <= 40
}

test "no waving leaves more lag than a tremor of 100 at its rate, or fades later" (seed: u32) {
  var rng = random.new(seed)
  (angle, hertz) = (pi * rng.float(), draw_hertz(edit rng))
  var waver = Trial { angle }, trembler = Trial { angle }
  waver.tremble(1s * (1 + rng.below(4)), Rhythm(100 + rng.below(3900), hertz))
  trembler.tremble(4s, Rhythm(100, hertz))
  waver.rest(10s)
  trembler.rest(10s)

  // Samples may miss the tremor's peaks, so what it gets is scaled up to a shake of 100.
  shake = trembler.shake()
  expect waver.samples_of_lag() <= trembler.samples_of_lag() * 100 / shake + 2
  for _ in 0..6 {
    waver.stroke(10s)
    trembler.stroke(10s)
    expect waver.shake() <= trembler.shake() * 100 / shake + 2
  }

  expect waver.shake() <= 40
}

test "a tremor of over 100 is still calmed, and isn't taken for a dash" (hertz: Hertz) {
  tremor = Rhythm(250, F64(hertz))
  var trial = Trial {}
  trial.tremble(6s, tremor)
  for _ in 0..60 {
    trial.tremble(17ms, tremor)
    expect trial.x().abs() <= 7
    expect not trial.steadier.is_far_behind(Point { ..middle, x: middle.x + 250 })
  }
}

// ## Two rhythms

// Whole rates keep in step, and others drift through every phase.
fn draw_rhythm(amplitude: Int, is_whole: Bool, edit rng: random.Rng) -> Rhythm {
  hertz = if is_whole { draw_hertz(edit rng) } else { 3.0 + 9.0 * rng.float() }
  Rhythm(amplitude, hertz, phase: 2.0 * pi * rng.float())
}

test "any two rhythms are calmed, and earn what the larger would alone" (
  seed: u32,
  is_whole: Bool,
) {
  var rng = random.new(seed), alone = Trial {}, mixed = Trial {}
  larger = draw_rhythm(10 + rng.below(91), is_whole, edit rng)
  smaller = draw_rhythm(1 + rng.below(larger.amplitude), is_whole, edit rng)
  _ = alone.follow(5s, time => larger.at(time))
  _ = mixed.follow(5s, time => larger.at(time) + smaller.at(time))
  seen = mixed.follow(6s, time => larger.at(time) + smaller.at(time))
  expect seen.range() <= max(14, (larger.amplitude + smaller.amplitude) / 6)

  // These are README.md's limits.
  if (larger.hertz - smaller.hertz).abs() < 0.5 { return }
  may_flatten = [1.5, 3.0].any(ratio => (smaller.hertz - ratio * larger.hertz).abs() < 0.25)
  least = if may_flatten { alone.shake() * 5 / 6 } else { alone.shake() - 2 }
  expect seen.shakes.sorted()[0] >= least
}

test "two slow rhythms are measured, however uneven they make the cycles" {
  quicker = Rhythm(30, each(4.5, 7.0), phase: F64(each(0..12)) / 4.0)
  var trial = Trial {}
  _ = trial.follow(4s, time => Rhythm(40, 3.0).at(time) + quicker.at(time))
  seen = trial.follow(4s, time => Rhythm(40, 3.0).at(time) + quicker.at(time))
  expect seen.range() <= 14 and seen.shakes.all(shake => shake >= 40)
}

test "two rhythms are still calm at the end of a drag" {
  var trial = Trial {}
  _ = trial.follow(
    8s,
    time => 200.0 * (time - 4.0).clamp(0.0, 2.0)
      + Rhythm(40, 3.0).at(time)
      + Rhythm(25, 11.0).at(time),
  )
  expect trial
      .follow(2s, time => 400.0 + Rhythm(40, 3.0).at(time) + Rhythm(25, 11.0).at(time))
      .range()
    <= 14
}

test "a tremor is measured in a hand that never stops moving, and a dash doesn't add to it" {
  var trial = Trial {}
  _ = trial.follow(4s, time => 300.0 * (time - 4.0) + usual.at(time))
  there = trial.follow(300ms, time => 500.0 + usual.at(time))
  back = trial.follow(2s, time => usual.at(time))
  expect (there.shakes + back.shakes).all(shake => 38 <= shake <= 42)
}
