import random

const middle = Point { x: 1000, y: 1000 }

// Follows a path, which gives x's distance from the middle at each time in seconds, and returns the
// smoothed distances.
fn Steadier.follow(
  edit self,
  time: Duration,
  path: fn(F64) -> F64,
  step: Duration = 16ms,
) -> List<Int> {
  var smoothed = List<Int>()
  for i in 1..=time / step {
    distance = path((step * i).float_seconds()).round().to_int() else panic("the path is finite")
    @add(Point { x: middle.x + distance, y: middle.y }, step)
    smoothed.push(@position().x - middle.x)
  }

  smoothed
}

fn wave(amplitude: Int, hertz: Int, time: F64) -> F64 {
  F64(amplitude) * (2.0 * pi * F64(hertz) * time).sin()
}

test "any tremor is measured and calmed within two seconds, or nine cycles if it's slow" {
  amplitude = each(5, 15, 40, 100)
  hertz = each(3, 5, 8, 12)
  step = each(4ms, 16ms, 20ms)
  var steadier = Steadier(middle)
  _ = steadier.follow(2s, time => wave(amplitude, hertz, time), step)
  expect (steadier.shake() - amplitude).abs() <= 1 + amplitude / 5

  // The strongest smoothing takes this long to drift back from the swings that it first let by.
  _ = steadier.follow(max(9s / hertz - 2s, 0s), time => wave(amplitude, hertz, time), step)
  expect steadier.follow(2s, time => wave(amplitude, hertz, time), step).all(x => x.abs() <= 3)
}

test "a quick hand that overshoots and corrects has no shake and no lag" {
  var steadier = Steadier(middle)
  for _ in 0..10 {
    expect steadier.follow(160ms, time => time * 3250.0).last() == 520
    expect steadier.follow(80ms, time => 520.0 - time * 250.0).last() == 500
    _ = steadier.follow(96ms, _ => 500.0)
    expect steadier.follow(160ms, time => 500.0 - time * 3250.0).last() == -20
    expect steadier.follow(80ms, time => time * 250.0 - 20.0).last() == 0
    _ = steadier.follow(96ms, _ => 0.0)
  }

  expect steadier.shake() == 0
}

test "a shaky drag never goes backward, and ends where it was meant to" {
  var steadier = Steadier(middle)
  _ = steadier.follow(2s, time => wave(40, 5, time))
  expect steadier.follow(2s, time => 200.0 * time + wave(40, 5, time)).is_sorted()
  _ = steadier.follow(1s, time => 400.0 + wave(40, 5, time))
  expect (steadier.position().x - 1400).abs() <= 3
}

test "shake is remembered through a rest, and fades with steady movement" {
  var steadier = Steadier(middle)
  _ = steadier.follow(3s, time => wave(30, 5, time))
  _ = steadier.follow(60s, _ => 0.0)
  expect steadier.shake() >= 28
  _ = steadier.follow(60s, time => wave(500, 1, time / 4.0))
  expect steadier.shake() <= 4
}

test "waving counts as a tremor, and fades over two or three minutes of steady movement" {
  stroke_seconds = each(0.5, 1.0, 5.0)
  var steadier = Steadier(middle)
  _ = steadier.follow(1s, time => wave(200, 4, time))
  expect steadier.shake() == 100
  _ = steadier.follow(1m, time => wave(300, 1, time / stroke_seconds / 2.0))
  expect 9 <= steadier.shake() <= 40
  _ = steadier.follow(2m, time => wave(300, 1, time / stroke_seconds / 2.0))
  expect steadier.shake() <= 1
}

test "taps on a touch screen, with no samples between them, aren't a tremor" {
  var steadier = Steadier(middle)
  for i in 0..20 { steadier.add(Point { x: 500 + i % 2 * 900, y: 1000 }, 1s) }
  expect steadier.shake() == 0
}

test "a tremor that hits the edge of the table is still measured" {
  var steadier = Steadier(middle)
  _ = steadier.follow(4s, time => max(wave(60, 3, time), -20.0))
  expect 38 <= steadier.shake() <= 40
}

type Amplitude = Int where 20 <= it <= 100
type Hertz = Int where 3 <= it <= 12
type StepMs = Int where 1 <= it <= 20
type Percent = Int where 0 <= it <= 100

// Follows a path for four seconds, and returns the least shake that it has in the next two.
fn Steadier.least_shake(edit self, path: fn(F64) -> F64, step: Duration) -> Int {
  var least = 100
  for i in 0..6s / step {
    _ = @follow(step, time => path((step * i).float_seconds() + time), step)
    if step * i >= 4s { least = min(least, @shake()) }
  }

  least
}

test "what an edge leaves of any tremor is measured" (
  amplitude: Amplitude,
  hertz: Hertz,
  step: StepMs,
  room: Percent,
) {
  edge = amplitude * room / 100
  side = each(1.0, -1.0)
  var steadier = Steadier(middle)
  shake =
    steadier.least_shake(time => side * min(wave(amplitude, hertz, time), F64(edge)), step * 1ms)
  half_range = (amplitude + edge) / 2
  expect (shake - half_range).abs() <= 1 + half_range / 5
}

test "a resting pointer that flickers by a pixel keeps its shake" {
  var steadier = Steadier(middle)
  _ = steadier.follow(3s, time => wave(40, 5, time))
  _ = steadier.follow(1s, time => if wave(1, 7, time) > 0.0 { 4.0 } else { 0.0 })
  expect steadier.shake() >= 38
}

test "a small quick ripple doesn't hide a large slow tremor" {
  var steadier = Steadier(middle)
  expect steadier.least_shake(time => wave(40, 4, time) + wave(12, 11, time), 16ms) >= 38
}

type Noise = Int where 0 <= it <= 4

test "neither noise nor a ripple hides a tremor, and noise at rest doesn't erase one" (
  amplitude: Amplitude,
  hertz: Hertz,
  step: StepMs,
  noise: Noise,
  seed: u32,
) {
  var rng = random.new(seed), steadier = Steadier(middle)

  // Any closer in rhythm, and the two would be one tremor that waxes and wanes.
  ripple = if hertz <= 6 { rng.below(amplitude / 3 + 1) } else { 0 }
  ripple_hertz = 8 + rng.below(5)
  shaking = steadier.least_shake(
    time => wave(amplitude, hertz, time)
      + wave(ripple, ripple_hertz, time)
      + jitter(noise, edit rng),
    step * 1ms,
  )

  // Samples may miss a peak, and noise may move one either way.
  expect amplitude * 4 / 5 - noise <= shaking <= amplitude + ripple + noise

  resting = steadier.least_shake(_ => jitter(noise, edit rng), step * 1ms)
  expect resting >= shaking * 4 / 5
}

fn jitter(noise: Noise, edit rng: random.Rng) -> F64 { F64(rng.below(2 * noise + 1) - noise) }

test "a sensor's quickest noise is told apart from a hand's quickest tremor" {
  (hertz, step, noise) = each((3, 1ms, 3), (12, 14ms, 0))
  var rng = random.new(12), steadier = Steadier(middle)
  expect steadier.least_shake(time => wave(20, hertz, time) + jitter(noise, edit rng), step) >= 16
}

// ## Tremors that vary

// A hand that takes 60 samples a second, and moves along a line at this angle to x.
data Trial { steadier: Steadier = Steadier(far_middle), angle: F64 = 0.0, samples: Int = 0 }

// What everyone would see after each sample.
data Seen { xs: List<Int> = [], shakes: List<Int> = [] }

const far_middle = Point { x: 4125, y: 4125 }

// The path's time carries on from the last one's.
fn Trial.follow(edit self, time: Duration, path: fn(F64) -> F64) -> Seen {
  var seen = Seen {}
  for _ in 0..time * 60 / 1s {
    gap = 1ms * ((@samples + 1) * 1000 / 60 - @samples * 1000 / 60)
    @samples += 1
    distance = path(@seconds())
    x = far_middle.x + (distance * @angle.cos()).round().to_int_clamped(-4000, 4000)
    y = far_middle.y + (distance * @angle.sin()).round().to_int_clamped(-4000, 4000)
    @steadier.add(Point { x, y }, gap)
    seen.xs.push(@steadier.position().x - far_middle.x)
    seen.shakes.push(@shake())
  }

  seen
}

fn Trial.seconds(self) -> F64 { F64(@samples) / 60.0 }
fn Trial.shake(self) -> Int { @steadier.shake() }

fn Trial.tremble(edit self, time: Duration, amplitude: Int, hertz: Int) {
  _ = @follow(time, now => wave(amplitude, hertz, now))
}

test "a tremor that dies away over two seconds keeps most of its shake" {
  var trial = Trial {}
  trial.tremble(4s, 40, 5)
  _ = trial.follow(2s, time => wave(40, 5, time) * (6.0 - time) / 2.0)
  expect trial.follow(2s, _ => 0.0).shakes.all(shake => shake >= 30)
}

test "a tremor that halves for a minute is measured at about its new size" {
  var trial = Trial {}
  trial.tremble(4s, 40, 5)
  trial.tremble(1m, 20, 5)
  expect 18 <= trial.shake() <= 25
}

// Four or five seconds of any tremor of at least this size, in any direction.
fn draw_trial(least: Int, edit rng: random.Rng) -> Trial {
  var trial = Trial { angle: if rng.chance(0.3) { 0.0 } else { pi * rng.float() } }
  amplitude = least + rng.below(if rng.chance(0.5) { 5 } else { 101 - least })
  trial.tremble(4s + 1ms * rng.below(1000), amplitude, draw_hertz(edit rng))
  trial
}

fn draw_hertz(edit rng: random.Rng) -> Int { 3 + rng.below(10) }

test "no wobble of up to 10 from end to end lowers a shake of 15 or more" (seed: u32) {
  expect_wobbles_to_be_rest(seed)
}

test "a tremor's last swing along x may end after y has come to rest" {
  expect_wobbles_to_be_rest(15129)
}

fn expect_wobbles_to_be_rest(seed: u32) {
  var rng = random.new(seed), trial = draw_trial(15, edit rng)
  shake = trial.shake()
  if shake < 15 { return }  // The samples missed its peaks.

  trial.angle = pi * F64(rng.below(4)) / 4.0
  (amplitude, tenths_of_hertz) = (1 + rng.below(5), 1 + rng.below(each(25, 200)))
  wobbling = trial.follow(10s, time => wave(amplitude, tenths_of_hertz, time / 10.0))
  flickering = trial.follow(2s, _ => F64(rng.below(11) - 5))
  expect (wobbling.shakes + flickering.shakes).all(later => later >= shake)
}

test "nothing lowers a shake of 15 or more by over a quarter in two seconds" (seed: u32) {
  var rng = random.new(seed), trial = draw_trial(15, edit rng)
  var shakes: List<Int> = [trial.shake()]
  for _ in 0..6 {
    (amplitude, hertz) = (rng.below(15), draw_hertz(edit rng))
    (stroke, noise) = ([0, 0, 30, 300][rng.below(4)], rng.below(5))
    trial.angle += if rng.chance(0.3) { rng.float() } else { 0.0 }
    seen = trial.follow(
      1ms * rng.below(3000),
      time => wave(amplitude, hertz, time) + wave(stroke, 1, time / 2.0) + jitter(noise, edit rng),
    )
    shakes.extend(seen.shakes)
  }

  for at, later in shakes {
    earlier = shakes[max(at - 120, 0)..=at].max() else panic("the range isn't empty")
    expect earlier < 15 or later * 4 >= earlier * 3
  }
}

test "any tremor that stays smaller comes down to about its new size in a minute" (seed: u32) {
  var rng = random.new(seed), trial = draw_trial(30, edit rng)
  amplitude = 10 + rng.below(20)
  trial.angle = pi * rng.float()
  trial.tremble(1m, amplitude, draw_hertz(edit rng))
  expect (trial.shake() - amplitude).abs() <= 1 + amplitude / 5
}

test "the pointer is still calm when a tremor returns from a calm moment" (seed: u32) {
  var rng = random.new(seed), trial = Trial {}
  (amplitude, hertz) = (15 + rng.below(26), draw_hertz(edit rng))
  trial.tremble(4s, amplitude, hertz)
  trial.tremble(2s, rng.below(10), draw_hertz(edit rng))
  expect trial.follow(2s, time => wave(amplitude, hertz, time)).range() <= 14
}

test "samples that are lost, singly or in gaps, hardly lower a shake" (hertz: Hertz, seed: u32) {
  var rng = random.new(seed), steadier = Steadier(middle), time = 4s
  _ = steadier.follow(time, now => wave(40, hertz, now))
  while time < 10s {
    gap = if rng.chance(0.05) { 150ms } else if rng.chance(0.3) { 32ms } else { 16ms }
    time += gap
    _ = steadier.follow(gap, _ => wave(40, hertz, time.float_seconds()), gap)
    expect steadier.shake() >= 36
  }
}

// How much x varies.
fn Seen.range(self) -> Int {
  xs = @xs.sorted()
  xs[xs.size - 1] - xs[0]
}

// Moves 400 in 0.2 seconds with this tremor, and counts the samples that show it over 12 short.
fn Trial.lag(edit self, amplitude: Int = 0, hertz: Int = 0) -> Int {
  began = @seconds()
  @angle = 0.0
  seen = @follow(8s, time => min(2000.0 * (time - began), 400.0) + wave(amplitude, hertz, time))
  seen.xs.find_where(x => x >= 388) else seen.xs.size
}

// These are the lags that smoothing by the latest swings alone gives, with a sample for rounding.
test "a tremor with one rhythm has no more lag than it needs" {
  (amplitude, lags) = each(
    (5, [32, 23, 18, 15]),
    (20, [66, 41, 30, 21]),
    (40, [90, 56, 40, 27]),
    (100, [146, 88, 61, 37]),
  )
  for i, hertz in [3, 5, 8, 12] {
    var trial = Trial {}
    trial.tremble(4s, amplitude, hertz)
    expect trial.lag(amplitude, hertz) <= lags[i] + 1
  }
}

// One-second strokes of 600 along x.
fn Trial.stroke(edit self, time: Duration) {
  @angle = 0.0
  _ = @follow(time, now => wave(300, 1, now / 2.0))
}

test "a second of wide waving doesn't slow a pointer for long" {
  var trial = Trial {}
  trial.tremble(1s, each(800, 2000), 4)
  _ = trial.follow(10s, _ => 0.0)
  expect trial.lag() < 120

  trial.stroke(1m)
  expect trial.shake() <= 40
}

test "no waving leaves more lag than a tremor of 100 at its rate, or fades later" (seed: u32) {
  var rng = random.new(seed)
  (angle, hertz) = (pi * rng.float(), draw_hertz(edit rng))
  var waver = Trial { angle }, trembler = Trial { angle }
  waver.tremble(1s * (1 + rng.below(4)), 100 + rng.below(3900), hertz)
  trembler.tremble(4s, 100, hertz)
  _ = waver.follow(10s, _ => 0.0)
  _ = trembler.follow(10s, _ => 0.0)

  // Samples may miss the tremor's peaks, so what it gets is scaled up to a shake of 100.
  shake = trembler.shake()
  expect waver.lag() <= trembler.lag() * 100 / shake + 2
  for _ in 0..6 {
    waver.stroke(10s)
    trembler.stroke(10s)
    expect waver.shake() <= trembler.shake() * 100 / shake + 2
  }

  expect waver.shake() <= 40
}

test "a tremor of over 100 is still calmed, and isn't taken for a dash" (hertz: Hertz) {
  var trial = Trial {}
  trial.tremble(6s, 250, hertz)
  for _ in 0..60 {
    trial.tremble(17ms, 250, hertz)
    expect (trial.steadier.position().x - far_middle.x).abs() <= 7
    expect not trial.steadier.is_far_behind(Point { ..far_middle, x: far_middle.x + 250 })
  }
}

data Rhythm { amplitude: Int, hertz: F64, phase: F64 }

fn Rhythm.at(self, time: F64) -> F64 { F64(@amplitude) * (2.0 * pi * @hertz * time + @phase).sin() }

// Whole rates keep in step, and others drift through every phase.
fn draw_rhythm(amplitude: Int, is_whole: Bool, edit rng: random.Rng) -> Rhythm {
  hertz = if is_whole { F64(draw_hertz(edit rng)) } else { 3.0 + 9.0 * rng.float() }
  Rhythm { amplitude, hertz, phase: 2.0 * pi * rng.float() }
}

test "any two rhythms are calmed, and earn what the larger would alone" (
  seed: u32,
  is_whole: Bool,
) {
  var rng = random.new(seed), alone = Trial {}, mixed = Trial {}
  larger = draw_rhythm(10 + rng.below(91), is_whole, edit rng)
  smaller = draw_rhythm(1 + rng.below(larger.amplitude), is_whole, edit rng)
  _ = alone.follow(5s, time => larger.at(time))
  _ = mixed.follow(5s, time => larger.at(time) + smaller.at(time))
  seen = mixed.follow(6s, time => larger.at(time) + smaller.at(time))
  expect seen.range() <= max(14, (larger.amplitude + smaller.amplitude) / 6)

  // These are README.md's limits.
  if (larger.hertz - smaller.hertz).abs() < 0.5 { return }
  may_flatten = [1.5, 3.0].any(ratio => (smaller.hertz - ratio * larger.hertz).abs() < 0.25)
  least = if may_flatten { alone.shake() * 5 / 6 } else { alone.shake() - 2 }
  expect seen.shakes.sorted()[0] >= least
}

test "two slow rhythms are measured, however uneven they make the cycles" {
  quicker = Rhythm { amplitude: 30, hertz: each(4.5, 7.0), phase: F64(each(0..12)) / 4.0 }
  var trial = Trial {}
  _ = trial.follow(4s, time => wave(40, 3, time) + quicker.at(time))
  seen = trial.follow(4s, time => wave(40, 3, time) + quicker.at(time))
  expect seen.range() <= 14 and seen.shakes.all(shake => shake >= 40)
}

test "two rhythms are still calm at the end of a drag" {
  var trial = Trial {}
  _ = trial.follow(
    8s,
    time => 200.0 * (time - 4.0).clamp(0.0, 2.0) + wave(40, 3, time) + wave(25, 11, time),
  )
  expect trial.follow(2s, time => 400.0 + wave(40, 3, time) + wave(25, 11, time)).range() <= 14
}

test "a tremor is measured in a hand that never stops moving, and a dash doesn't add to it" {
  var trial = Trial {}
  _ = trial.follow(4s, time => 300.0 * (time - 4.0) + wave(40, 5, time))
  there = trial.follow(300ms, time => 500.0 + wave(40, 5, time))
  back = trial.follow(2s, time => wave(40, 5, time))
  expect (there.shakes + back.shakes).all(shake => 38 <= shake <= 42)
}
