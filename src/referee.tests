// Watches a game on one row of pieces, and checks every step against a plain account of the rules.
// It believes the code about shake, smoothing and which piece a press means. It works out for
// itself where each piece should be, whose it should be and until when, and what should have
// joined.
import ./board { Board }
import ./cutting { Cut }
import ./game { Game }
import ./geometry { Coordinate, Point }
import ./hand { Sample }
import ./player { Name }
import ./tremor { Steadier }

const row_y = 200

// Joined pieces. Each lies at `shift`, plus 100 for each piece before it in the picture.
data Run { first: Int, last: Int, shift: Int, owner: Text = "", until: Duration = -1s }

data Grasp { piece: Int, from_pointer: Int, wanted_shift: Int, released_at: Duration? = none }
data Watched { steadier: Steadier, time: Duration, heard_at: Duration = 0s, grasp: Grasp? = none }
data Drop { player: Name, piece: Int, tolerance: Int }

pub type Referee {
  pub readonly game: Game,
  runs: List<Run>,
  now: Duration = 0s,
  players: Map<Name, Watched> = Map(),
  drops: List<Drop> = [],  // those that may still snap, oldest first
}

pub fn Referee.new(xs: [Coordinate]) -> Referee {
  board = Board(Cut { columns: xs.size, rows: 1 }, xs.map(x => Point { x, y: row_y }))
  runs = List.filled_by(xs.size, i => Run { first: i, last: i, shift: xs[i] - 100 * i })
  Referee { game: Game(board), runs }
}

// ## Steps

pub fn Referee.point(edit self, name: Name, time: Duration, x: Coordinate, is_pressed: Bool) {
  position = Point { x, y: row_y }
  @game.add_sample(name, Sample { time, position, is_pressed })
  edit player = @players.get_or_insert(name, Watched { steadier: Steadier(position), time })
  if time > player.time { player.steadier.add(position, time - player.time) }
  (player.time, player.heard_at) = (time, @now)

  forgiven = min(80ms + 15ms * @shake(name), 800ms)
  if @players[name].grasp is some(grasp) and time - (grasp.released_at else time) > forgiven {
    @slide(@run_of(grasp.piece), grasp.wanted_shift)
    @set_down(name)
  }

  if @players[name].grasp is none and @game.hands[name].activity(@game.board) is :carrying(piece) {
    expect is_pressed and @is_free_for(name, @run_of(piece))
    @players[name].steadier.catch_up(position)
    shift = @runs[@run_of(piece)].shift
    from_pointer = shift - @pointer(name)
    @players[name].grasp = Grasp { piece, from_pointer, wanted_shift: shift }
    @drops = @drops.filter(drop => @run_of(drop.piece) != @run_of(piece))
  }

  if @players[name].grasp is some(grasp) {
    at = @run_of(grasp.piece)
    if is_pressed {
      // Like the pointer, the place that a piece glides toward is never left of 0.
      wanted_shift = max(@pointer(name) + grasp.from_pointer, -100 * grasp.piece)
      @players[name].grasp = Grasp { ..grasp, wanted_shift, released_at: none }
      (@runs[at].owner, @runs[at].until) = (name, forever)
    } else if grasp.released_at is none {
      @players[name].grasp = Grasp { ..grasp, released_at: time }
      @lose_contact(name)
      @runs[at].until = max(@runs[at].until, @now + @grace(name))
    }
  }

  @check()
}

pub fn Referee.tick(edit self) {
  @game.tick()
  @now += 20ms
  for name in @players.keys() {
    if @now - @players[name].heard_at > 1s { @lose_contact(name) }
    grasp = @players[name].grasp else continue
    at = @run_of(grasp.piece)
    if @now > @runs[at].until {
      @set_down(name)
    } else {
      @slide(at, grasp.wanted_shift + (@runs[at].shift - grasp.wanted_shift) / 2)
    }
  }

  for drop in replace(edit @drops, []) { @snap(drop) }
  @check()
}

pub fn Referee.remove_player(edit self, name: Name) {
  @game.remove_player(name)
  @lose_contact(name)
  _ = @players.swap_remove(name)
  @check()
}

fn Referee.check(self) {
  board = @game.board
  expect board.cluster_count() == @runs.size
  for run in @runs {
    for piece in run.first..=run.last {
      expect board.leaders[piece] == board.leaders[run.first]
      expect board.center(piece) == Point { x: run.shift + 100 * piece, y: row_y }
      expect (board.hold(piece)?.owner else "") == if @now <= run.until { run.owner } else { "" }
    }
  }
}

// ## The rules

fn Referee.pointer(self, name: Name) -> Int { @players[name].steadier.position().x }
fn Referee.shake(self, name: Name) -> Int { @players[name].steadier.shake() }
fn Referee.grace(self, name: Name) -> Duration { 500ms + 50ms * @shake(name) }

fn Referee.run_of(self, piece: Int) -> Int { @runs.count(run => run.last < piece) }

// It's in nobody's hand, even as a slip, and in nobody else's grace period.
fn Referee.is_free_for(self, name: Name, at: Int) -> Bool {
  not @players.any((_, player) => player.grasp is some(grasp) and @run_of(grasp.piece) == at)
    and (@now > @runs[at].until or @runs[at].owner == name)
}

fn Referee.slide(edit self, at: Int, shift: Int) {
  width = @game.board.cut.table_width()
  edit run = @runs[at]
  run.shift = shift.clamp(50 - 100 * run.first, width - 50 - 100 * run.last)
}

fn Referee.lose_contact(edit self, name: Name) {
  at = @run_of(@players[name].grasp?.piece else return)
  if @runs[at].until == forever { @runs[at].until = @now + @grace(name) }
}

fn Referee.set_down(edit self, name: Name) {
  grasp = @players[name].grasp.take() else return
  @drops.push(Drop { player: name, piece: grasp.piece, tolerance: 12 + @shake(name) * 3 / 4 })
}

fn Referee.snap(edit self, drop: Drop) {
  loop {
    at = @run_of(drop.piece)
    fitting = [at - 1, at + 1].filter(
      i => @runs.get(i) is some(run) and (run.shift - @runs[at].shift).abs() <= drop.tolerance
    )
    if fitting.is_empty() { return }
    other = fitting.first_where(i => @is_free_for(drop.player, at) and @is_free_for(drop.player, i))
      else return @drops.push(drop)

    (placed, lying) = (@runs[at], @runs[other])
    is_larger = placed.last - placed.first > lying.last - lying.first
    _ = @runs.remove(max(at, other))
    @runs[min(at, other)] = Run {
      first: min(placed.first, lying.first),
      last: max(placed.last, lying.last),
      shift: 0,
      owner: drop.player,
      until: max(placed.until, lying.until),
    }

    @slide(min(at, other), if is_larger { placed.shift } else { lying.shift })
  }
}
