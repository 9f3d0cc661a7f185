import math { tau }
import ./cutting { Cut, Piece }
import ./geometry { Coordinate, Point }
import ./referee { Referee }
import ./tremor

// Someone who means to point at `aim`, and whose hand circles around it five times a second.
data Person { name: Name, shake: F64, aim: Point, is_pressed: Bool = false, is_online: Bool = true }

fn Person.sample(self, time: Duration) -> Sample {
  angle = tau * 5.0 * time.float_seconds()
  x = @aim.x + (@shake * 0.8 * angle.sin()).to_int_clamped(-100, 100)
  y = @aim.y + (@shake * 0.6 * angle.cos()).to_int_clamped(-100, 100)
  Sample { time, position: Point { x, y }, is_pressed: @is_pressed }
}

data Family { game: Game, gran: Person, kid: Person }

// Every piece starts on this row, which is a row of spots.
const row_y = 225

fn at(x: Coordinate) -> Point { Point { x, y: row_y } }

// Three pieces in a row, with Gran over the first and the kid over the last.
fn Family.new(shake: tremor.Shake = 40, xs: [Coordinate] = [150, 400, 650]) -> Family {
  var family = Family {
    game: Game(Board(Cut { columns: 3, rows: 1 }, xs.map(at))),
    gran: Person { name: "gran", shake: F64(shake), aim: at(xs[0]) },
    kid: Person { name: "kid", shake: 0.0, aim: at(xs[2]) },
  }

  family.play(3s)
  family
}

fn Family.play(edit self, time: Duration) {
  for _ in 0..time / tick_length {
    for person in [@kid, @gran] {
      if person.is_online {
        @game.add_sample(person.name, person.sample(@game.board.now))
      }
    }

    @game.tick()
  }
}

// Each action plays on afterward. For two at once, set the first in the Person.
fn Family.gran_points_at(edit self, x: Coordinate, time: Duration) {
  @gran.aim = at(x)
  @play(time)
}

fn Family.gran_presses(edit self, time: Duration) {
  @gran.is_pressed = true
  @play(time)
}

fn Family.gran_lets_go(edit self, time: Duration) {
  @gran.is_pressed = false
  @play(time)
}

fn Family.kid_lets_go(edit self, time: Duration) {
  @kid.is_pressed = false
  @play(time)
}

fn Family.gran_drags_to(edit self, x: Coordinate) {
  @gran_presses(100ms)
  @gran_points_at(x, 1500ms)
}

// He goes straight to the piece, and keeps hold of it.
fn Family.kid_drags(edit self, piece: Piece, to: Coordinate) {
  @kid.is_pressed = true
  for aim in [@game.board.center(piece), at(to)] {
    @kid.aim = aim
    @play(tick_length)
  }
}

// He lets go for just long enough to set it down, so it's still in its grace period.
fn Family.kid_puts(edit self, piece: Piece, to: Coordinate) {
  @kid_drags(piece, to)
  @kid_lets_go(120ms)
  expect @game.board.center(piece) == at(to)
}

// The kid clicks on a piece as fast as he can. Returns whether he got it.
fn Family.kid_snatches(edit self, piece: Piece, time: Duration) -> Bool {
  for _ in 0..time / tick_length {
    @kid.aim = @game.board.center(piece)
    @kid.is_pressed = not @kid.is_pressed
    @play(tick_length)
    if @game.board.is_owner("kid", piece) { return true }
  }

  false
}

fn Family.activity(self, name: Name) -> hand.Activity { @game.hands[name].activity(@game.board) }

fn Family.is_near(self, piece: Piece, x: Coordinate) -> Bool {
  center = @game.board.center(piece)
  (center.x - x).abs() <= 4 and (center.y - row_y).abs() <= 4
}

// ## Hands

test "a piece is calm in a shaking hand" {
  var family = Family()
  expect family.activity("gran") == :aiming(0)
  family.gran_drags_to(220)
  for _ in 0..50 {
    family.play(tick_length)
    expect family.is_near(0, 220)
  }
}

test "the same near miss picks up a piece for Gran, and not for the kid" {
  var family = Family()
  family.kid.aim = at(565)
  family.gran_points_at(235, 2s)
  family.kid.is_pressed = true
  family.gran_presses(100ms)
  expect family.activity("gran") == :carrying(0) and family.is_near(0, 150)
  expect family.activity("kid") == :idle
}

test "a press that comes before the smoothed pointer arrives still finds its piece" {
  var family = Family()
  family.gran_points_at(270, 2s)
  family.gran.aim = at(400)
  family.gran_presses(500ms)
  expect family.activity("gran") == :carrying(1)
}

test "a press that found nothing gives up, after a while or at a restart" {
  var family = Family()
  family.gran_points_at(270, 2s)
  family.gran_presses(tick_length)
  if each(true, false) { family.play(1s) } else { family.game.restart_clock("gran") }
  family.gran_drags_to(400)
  expect family.activity("gran") == :aiming(1)
}

test "after a long slip, Gran's press goes back to her piece and not to a nearer one" {
  var family = Family()
  family.gran_drags_to(240)
  family.gran.aim = at(325)
  family.gran_lets_go(2s)
  family.gran_presses(100ms)
  expect family.activity("gran") == :carrying(0)
}

test "a brief release is forgiven, even if the next press is over another piece" {
  var family = Family()
  family.gran_drags_to(200)
  family.gran.aim = at(400)
  family.gran_lets_go(600ms)
  expect family.activity("gran") == :slipped(0) and family.is_near(0, 203)
  family.gran_drags_to(520)
  expect family.is_near(0, 520) and family.is_near(1, 400)
}

test "a quick hand can drop one piece and take the next at once" {
  var family = Family()
  family.kid_drags(2, to: 600)
  family.kid_lets_go(100ms)
  family.kid_drags(1, to: 400)
  expect family.activity("kid") == :carrying(1) and family.game.board.center(2) == at(600)
}

test "the kid can't have Gran's piece until her grace period is over" {
  var family = Family()
  family.gran_drags_to(200)
  expect not family.kid_snatches(0, 10s)
  family.gran.is_pressed = false
  expect not family.kid_snatches(0, 2300ms)
  expect family.kid_snatches(0, 300ms)
}

test "picking up the wrong piece after a slip doesn't give the first one away" {
  var family = Family()
  family.gran_drags_to(200)
  family.gran.aim = at(400)
  family.gran_lets_go(1s)
  family.gran.is_pressed = true
  expect not family.kid_snatches(0, 1300ms)
  expect family.activity("gran") == :carrying(1)
}

test "a gap in Gran's connection is a slip" {
  var family = Family()
  family.gran_drags_to(200)
  family.gran.is_online = false
  expect not family.kid_snatches(0, 3s)
  family.gran.is_online = true
  expect not family.kid_snatches(0, 3s)
  expect family.activity("gran") == :carrying(0)

  family.gran.is_online = false
  expect family.kid_snatches(0, 4s)
  family.gran.is_online = true
  family.play(1s)
  expect family.activity("kid") == :carrying(0) and family.activity("gran") == :idle
}

test "a drag outlasts a restart of Gran's client, even in the middle of a slip" {
  var family = Family()
  family.gran_drags_to(200)
  if each(true, false) { family.gran_presses(100ms) } else { family.gran_lets_go(100ms) }
  family.game.restart_clock("gran")
  family.game.add_sample("gran", Sample { time: each(0s, 1h), position: at(200), is_pressed: true })
  expect family.activity("gran") == :carrying(0) and family.game.placements == Placements()
}

test "a release that arrives late or twice doesn't drop the piece" {
  var family = Family()
  stale = family.kid.sample(family.game.board.now)
  family.kid_drags(2, to: 600)
  family.game.add_sample("kid", stale)
  expect family.activity("kid") == :carrying(2)
}

test "a player who leaves doesn't take their piece with them" {
  var family = Family()
  family.gran_drags_to(200)
  family.gran.is_online = false
  family.game.remove_player("gran")
  expect family.kid_snatches(0, 3s)
}

test "Gran's tap on a far piece doesn't drag away the one that she last pointed at" {
  var family = Family()
  family.gran.aim = at(650)
  family.gran_drags_to(650)
  expect family.activity("gran") == :carrying(2) and family.game.board.center(0) == at(150)
}

type TravelTicks = Int where 1 <= it <= 5

test "a press picks up the piece that it's on and moves no other, however soon it comes" (
  shake: tremor.Shake,
  travel: TravelTicks,
  pause: Ticks,
) {
  (from, to) = each((0, 2), (2, 0), (0, 1), (1, 2))
  var family = Family(shake)
  before = copy family.game.board
  (start, end) = (before.center(from).x, before.center(to).x)
  if (end - start).abs() < 4 * shake { return }  // One wide swing could pass for such a move.

  family.gran_points_at(start, 3s + pause * tick_length)
  for step in 1..travel {
    family.gran_points_at(start + (end - start) * step / travel, tick_length)
  }

  family.gran.aim = at(end)
  family.gran_drags_to(end)
  expect family.activity("gran") == :carrying(to)
  for piece in 0..3 {
    moved = family.game.board.center(piece).offset_from(before.center(piece))
    expect max(moved.x.abs(), moved.y.abs()) <= if piece == to { 20 + 2 * shake } else { 0 }
  }
}

// ## Snapping

test "the same gap snaps shut for Gran, and not for the kid" {
  var family = Family()
  family.kid_drags(2, to: 530)
  family.kid_lets_go(1s)
  expect family.game.board.cluster_count() == 3
  family.kid_drags(2, to: 650)

  family.gran_drags_to(270)
  family.gran_lets_go(1s)
  expect family.game.board.leaders == [1, 1, 2] and family.game.board.center(0) == at(300)
}

test "a slip on the way past a neighbor joins nothing" {
  var family = Family()
  family.gran_drags_to(300)
  family.gran_lets_go(300ms)
  family.gran_drags_to(200)
  expect family.game.board.cluster_count() == 3
}

test "a slip beside a piece that's waiting to snap joins nothing" {
  var family = Family()
  family.kid_drags(2, to: 500)
  family.gran_points_at(400, 2s)
  family.gran_drags_to(400)
  family.gran.aim = at(150)
  family.gran_lets_go(2s)  // The middle piece now waits for the kid's.

  family.gran_drags_to(300)
  family.gran_lets_go(300ms)
  family.gran_drags_to(200)
  expect family.game.board.cluster_count() == 3 and family.is_near(1, 400)
}

test "a drop that's undone within one tick doesn't make the next slip snap" {
  var family = Family()
  family.kid_drags(2, to: 500)
  now = family.game.board.now
  for (later, is_pressed) in [(0ms, false), (200ms, true), (210ms, false)] {
    family.game.add_sample("kid", Sample { time: now + later, position: at(500), is_pressed })
  }

  family.game.tick()
  expect family.activity("kid") == :slipped(2) and family.game.board.cluster_count() == 3
}

test "one piece bridges the gap between two clusters" {
  var family = Family()
  family.kid_drags(2, to: 355)
  family.kid_lets_go(1s)
  family.kid_drags(1, to: 252)
  family.kid_lets_go(200ms)
  expect family.game.board.cluster_count() == 1
}

test "two players who add to a cluster at once both get their join" {
  var family = Family()
  family.gran_drags_to(270)
  family.kid_drags(2, to: 505)
  family.gran_lets_go(each(0..50) * tick_length)
  family.kid_lets_go(3s)
  expect family.game.board.leaders == [1, 1, 1]
}

test "the kid can't take Gran's piece by joining his own to it" {
  var family = Family()
  family.gran_points_at(400, 2s)
  family.gran_drags_to(400)
  family.kid_drags(2, to: 500)
  family.gran.is_pressed = false
  family.kid_lets_go(400ms)
  expect family.game.board.cluster_count() == 3

  family.gran_drags_to(330)
  family.gran_lets_go(5s)
  expect family.game.board.cluster_count() == 3 and family.is_near(1, 330)
}

// ## Random games, which the referee checks

// Few players and few places, so that random moves often collide.
type Mover = ann | bo | cy
type Spot = Int where 0 <= it < 5
type Ticks = Int where 0 <= it <= 40

data Move { mover: Mover, spot: Spot, is_pressed: Bool, ticks: Ticks }

test "no scramble takes a piece early, or leaves one stuck" (moves: List<Move>) {
  play_moves(moves)
}

test "a piece that's held off center glides to the left edge" {
  moves = [
    (1, false, 0),
    (0, false, 0),
    (1, false, 0),
    (0, false, 0),
    (2, false, 1),
    (0, true, 0),
    (0, false, 40),
    (1, false, 0),
    (0, true, 2),
    (3, false, 2),
  ]
  play_moves(moves.map(((spot, is_pressed, ticks)) => Move {
    mover: :ann,
    spot,
    is_pressed,
    ticks,
  }))
}

fn play_moves(moves: [Move]) {
  var referee = Referee([100, 300, 500]), time = 0s
  for move in moves + moves.reversed() + moves {
    before = copy referee.game.board
    time += 1ms + move.ticks * tick_length
    referee.point(move.mover.name, time, 100 + 100 * move.spot, move.is_pressed)
    for _ in 0..move.ticks { referee.tick() }

    for piece in 0..3 {
      hold = before.hold(piece) else continue
      if referee.game.board.now <= (hold.grace_ends else (before.now + 500ms)) {
        expect referee.game.board.is_owner(hold.owner, piece)
      }
    }
  }

  expect_to_settle(edit referee)
}

fn expect_to_settle(edit referee: Referee) {
  for _ in 0..7s / tick_length { referee.tick() }
  for piece in 0..referee.game.board.piece_count() { expect referee.game.board.hold(piece) is none }
  expect referee.game.placements == Placements()
}

type OneOfFour = Int where 0 <= it < 4
type Miss = Int where 0 <= it <= 90  // The tolerances are about 12, 27 and 42.
type Ending = holds_on | slips | slips_and_recovers | sets_down | leaves

// A player goes for a piece, and brings it to within `miss` of its place in the picture.
data Drag { mover: Mover, piece: OneOfFour, miss: Miss, ending: Ending, ticks: Ticks }

// Samples come in bursts, with no tick between them, as they do after a delay on the network.
data Scramble { referee: Referee, time: Duration = 0s }

fn Scramble.new() -> Scramble {
  var scramble = Scramble { referee: Referee([100, 330, 720, 950]) }
  for i, mover in Mover.all {
    for swing in 0..20 {
      scramble.point(mover, 500 + swing % 2 * 40 * i, false, 100ms)
    }

    expect scramble.referee.game.hands[mover.name].shake() == 20 * i
  }

  scramble
}

fn Scramble.point(edit self, mover: Mover, x: Coordinate, is_pressed: Bool, length: Duration) {
  for _ in 0..length / 50ms {
    @time += 50ms
    @referee.point(mover.name, @time, x, is_pressed)
  }
}

fn Scramble.play(edit self, drag: Drag) {
  from = @referee.game.board.center(drag.piece).x
  to = 330 + 100 * drag.piece + drag.miss
  @point(drag.mover, from, false, 900ms)
  @point(drag.mover, from, true, 50ms)
  @point(drag.mover, to, true, 900ms)
  for _ in 0..drag.ticks { @referee.tick() }
  match drag.ending {
    :holds_on => {}
    :slips => @point(drag.mover, from, false, 50ms)
    :slips_and_recovers => for is_pressed in [false, true] {
      @point(drag.mover, to, is_pressed, 50ms)
      @referee.tick()
    }
    :sets_down => @point(drag.mover, from, false, 900ms)
    :leaves => {
      @referee.tick()  // The server only removes a player after ticks of silence.
      @referee.remove_player(drag.mover.name)
    }
  }

  for _ in 0..drag.ticks { @referee.tick() }
}

test "pieces stay where they're left, and only snap within their placer's tolerance" (
  drags: List<Drag>,
) {
  var scramble = Scramble()
  for drag in drags { scramble.play(drag) }
  expect_to_settle(edit scramble.referee)
}

// ## Changing jigsaws

test "a game isn't at rest during a hold or its grace period" {
  var family = Family()
  expect family.game.is_at_rest()
  family.gran_drags_to(200)
  expect not family.game.is_at_rest()
  family.gran_lets_go(2400ms)
  expect not family.game.is_at_rest()
  family.play(200ms)
  expect family.game.is_at_rest()
}

test "hands carry on at another board, where a button that's already down picks up nothing" {
  var family = Family()
  family.gran_points_at(270, 2s)
  family.gran_presses(each(tick_length, 1s))

  before = copy family.game
  family.game = before.with_board(Board(Cut { columns: 1, rows: 1 }, [at(270)]))
  expect family.game.board.now == before.board.now and family.game.hands.keys() == ["kid", "gran"]
  for name, hand in family.game.hands {
    expect hand.pointer == before.hands[name].pointer and hand.shake() == before.hands[name].shake()
  }

  family.gran_presses(1s)
  expect family.activity("gran") == :aiming(0)
  family.gran_lets_go(1s)
  expect family.activity("gran") == :aiming(0)

  family.gran_drags_to(270)
  expect family.activity("gran") == :carrying(0)
}

// ## Spreading

test "spreading leaves a piece alone while it's carried, slipped or in its grace period" {
  var family = Family(xs: [225, 230, 675])
  family.gran_presses(1s)
  family.gran_lets_go(each(0s, 100ms, 2400ms))
  before = copy family.game

  family.game.spread()
  board = family.game.board
  expect board.center(0) == before.board.center(0) and board.hold(0) == before.board.hold(0)
  expect board.center(1) == at(375) and board.hold(1) is none
  expect family.game.hands == before.hands
}

test "a piece that's waiting to snap isn't spread, and gets its join" {
  var family = Family(xs: [272, 525, 675])
  family.gran_presses(100ms)
  family.gran_lets_go(1s)
  family.kid_puts(1, to: 365)
  family.play(600ms)
  expect family.game.placements.waiting.size == 1

  family.game.spread()
  expect family.game.board.center(1).x == 365
  family.play(5s)
  expect family.game.board.leaders == [0, 0, 2] and family.game.is_at_rest()
}

test "a neighbor of any piece of a carried cluster stays, if it's within the carrier's tolerance" {
  x = each(413, 412)
  var family = Family(xs: [125, 675, x])
  family.kid_puts(1, to: 225)
  family.kid_drags(0, to: 225)
  family.play(200ms)
  expect family.activity("kid") == :carrying(0) and family.game.board.leaders == [0, 0, 2]

  family.game.spread()
  expect family.game.board.center(2).x == if x == 413 { 413 } else { 525 }
}

// The kid's piece 1 waits for Gran's grace period on 0, and 2 has just been spread to beside it.
fn family_with_a_waiting_join() -> Family {
  var family = Family(xs: [175, 675, 280])
  family.gran_presses(100ms)
  family.gran_lets_go(1s)
  family.kid_puts(1, to: 275)
  family.game.spread()
  expect family.game.board.fits(1, 2, 0) and family.game.board.cluster_count() == 3
  family
}

test "a join that's waiting is still made, but without a piece that's spread to beside it" {
  var family = family_with_a_waiting_join()
  family.play(5s)
  expect family.game.board.leaders == [0, 0, 2]
}

test "a join that's waiting no longer leaves a piece out once someone has set it down" {
  var family = family_with_a_waiting_join()
  expect family.game.placements.waiting[0].left_out.has(2)
  family.kid_puts(2, to: 400)
  expect family.game.placements.waiting[0].left_out.is_empty()
}

// Spreads a copy of a game, and lets it settle with nothing more being set down.
fn expect_harmless_spread(before: Game) {
  var game = copy before
  game.spread()
  spread = copy game.board
  for name in game.hands.keys() { game.remove_player(name) }
  for _ in 0..7s / tick_length { game.tick() }

  expect game.is_at_rest()
  for piece in 0..spread.piece_count() {
    expect spread.hold(piece) == before.board.hold(piece)
    if spread.center(piece) == before.board.center(piece) { continue }
    expect spread.hold(piece) is none and game.board.cluster_size(piece) == 1
    expect game.board.center(piece) == spread.center(piece)
  }
}

test "wherever in a scramble it comes, spreading moves no held piece and makes no join" (
  drags: List<Drag>,
) {
  var scramble = Scramble()
  for drag in drags {
    scramble.play(drag)
    expect_harmless_spread(scramble.referee.game)
  }
}
