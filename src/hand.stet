// Turns one player's pointer samples into what they meant to do on the board.
//
// The length of a release is judged by the times in the samples, so a delay on the network can't
// turn a slip into a drop. Grace periods run on the board's clock, which everyone shares.
import ./aim
import ./board { Board, Hold, spares_others }
import ./cutting { Piece }
import ./geometry { Offset, Point }
import ./help
import ./player { Name }
import ./snapping { Placement }
import ./tremor { Shake, Steadier }

// Going this long without a new sample counts as a slip.
pub const max_silence = 1s

// `time` is on the client's own clock.
pub data Sample { time: Duration, position: Point, is_pressed: Bool }

type Contact =
  | firm
  | released(at: Duration)  // It's too soon to say whether this was meant.
  | cut_off                 // The samples stopped while the button was down.

data Grip {
  piece: Piece,
  from_pointer: Offset,  // so that a piece doesn't jump when it's picked up
  target: Point,         // where its center is gliding to
  contact: Contact = :firm,
}

pub type Activity = idle | aiming(Piece) | carrying(Piece) | slipped(Piece)

pub type Hand {
  pub readonly name: Name,
  steadier: Steadier,
  pub readonly latest: Sample,
  pub readonly heard_at: Duration,
  pub readonly pointer: Point,  // as everyone sees it
  grip: Grip? = none,
  reaching_until: Duration? = none,  // A press that found nothing keeps trying until then.
  dropped: Piece? = none,
}

pub fn Hand.new(name: Name, first: Sample, edit board: Board) -> Hand {
  var hand = Hand {
    name,
    steadier: Steadier(first.position),
    latest: first,
    heard_at: board.now,
    pointer: first.position,
  }

  hand.reach(edit board, was_pressed: false)
  hand
}

pub fn Hand.is_playing_on(self, board: Board) -> Bool {
  grip = @grip else return true
  grip.piece < board.piece_count()
}

pub spec fn Hand.carried(self) -> Piece? {
  if @grip is some(grip) and grip.contact is :firm { grip.piece } else { none }
}

// The piece that's carried, or that has slipped and may yet be carried on with.
pub fn Hand.gripped(self) -> Piece? { @grip?.piece }

pub spec fn Hand.released_at(self) -> Duration? {
  if @grip?.contact is some(:released(at)) { at } else { none }
}

// Whether the board has the gripped piece as carried by this player just when the hand does.
pub spec fn Hand.agrees_with(self, board: Board) -> Bool {
  grip = @grip else return true
  grip.piece < board.piece_count()
    and (board.hold(grip.piece) == Hold { owner: @name }) == (grip.contact is :firm)
}

pub spec fn Hand.owns_its_grip(self, board: Board) -> Bool {
  grip = @grip else return true
  grip.piece < board.piece_count() and board.is_owner(@name, grip.piece)
}

pub spec fn Hand.is_carrying(self, board: Board, piece: Piece) -> Bool {
  @carried() is some(carried) and board.leaders.get(carried) == board.leaders.get(piece)
}

// Whether a piece has only moved as this hand may move it: the gripped one toward its target, and
// the rest of that cluster along with it.
pub spec fn Hand.explains(self, before: Board, after: Board, piece: Piece) -> Bool {
  if before.cut != after.cut or piece >= before.piece_count() { return false }
  if @grip is some(grip) and before.leaders.get(grip.piece) == before.leaders[piece] {
    after.center(grip.piece).is_between(before.center(grip.piece), grip.target)
  } else {
    after.center(piece) == before.center(piece)
  }
}

// Whether this hand has the same grip as `was`, unless that piece's grace period is over.
pub spec fn Hand.keeps_grip_of(self, was: Hand, board: Board) -> Bool {
  not was.owns_its_grip(board)
    or (@gripped() == was.gripped() and @released_at() == was.released_at())
}

// Whether this hand, which used to be `was`, has since set a piece down with its own tolerance.
pub spec fn Hand.has_placed(self, was: Hand, placement: Placement) -> Bool {
  placement.player == @name
    and placement.piece == was.gripped()
    and was.carried() is none
    and placement.tolerance == help.tolerance(@shake())
}

// Whether this hand has the same clock, drag and shake as `was`.
pub spec fn Hand.carries_on_from(self, was: Hand) -> Bool {
  @shake() == was.shake() and identical(self, Hand { ..was, steadier: @steadier })
}

pub fn Hand.shake(self) -> Shake { @steadier.shake() }

// What setting down the gripped piece would ask for.
pub fn Hand.placement(self) -> Placement? {
  Placement { player: @name, piece: try @gripped(), tolerance: help.tolerance(@shake()) }
}

pub fn Hand.is_silent(self, now: Duration) -> Bool { now - @heard_at > max_silence }

pub fn Hand.activity(self, board: Board) -> Activity {
  if @grip is some(grip) {
    return if grip.contact is :firm { :carrying(grip.piece) } else { :slipped(grip.piece) }
  }

  :aiming(@intended_piece(board) else return :idle)
}

fn Hand.intended_piece(self, board: Board) -> Piece? {
  // After a tap or a dash, the smoothed pointer is still over what the hand has left behind.
  raw = @latest.position
  pointer = if @steadier.is_far_behind(raw) { raw } else { @steadier.position() }
  aim.intended_piece(board, @name, pointer, help.reach(@shake()), @dropped)
}

// ## Samples

// Returns a placement if this sample shows that a release was meant. A sample that's a repeat
// or out of order is ignored.
pub fn Hand.add(edit self, sample: Sample, edit board: Board) -> Placement? {
  require @is_playing_on(board)
  claim if result is some(placement) { placement.piece < board.piece_count() }

  if sample.time <= @latest.time { return none }
  previous = replace(edit @latest, sample)
  @heard_at = board.now
  @steadier.add(sample.position, sample.time - previous.time)

  placed = if @meant_to_release() { @set_down(edit board) } else { none }
  if @grip is none {
    @reach(edit board, previous.is_pressed)
  } else if sample.is_pressed {
    @carry(edit board)
  } else {
    @slip(edit board, :released(sample.time))
  }

  placed
}

fn Hand.meant_to_release(self) -> Bool {
  @grip?.contact is some(:released(at)) and @latest.time - at > help.brief_release(@shake())
}

// The smoothed pointer trails the hand, so a press may come a little before it reaches the piece.
fn Hand.reach(edit self, edit board: Board, was_pressed: Bool) {
  require @is_playing_on(board)

  if not @latest.is_pressed { return }
  if not was_pressed {
    @reaching_until = @latest.time + help.brief_release(@shake())
  }

  until = @reaching_until else return
  if @latest.time > until { return }

  piece = @intended_piece(board) else return
  if not board.pick_up(@name, piece) { panic("the intended piece is available") }
  @steadier.catch_up(@latest.position)
  center = board.center(piece)
  @grip = Grip { piece, from_pointer: center.offset_from(@steadier.position()), target: center }
  @reaching_until = none
}

fn Hand.carry(edit self, edit board: Board) {
  require @is_playing_on(board)

  edit grip = @grip else return
  if not board.pick_up(@name, grip.piece) { panic("a grip ends with its grace period") }
  grip.contact = :firm
  grip.target = @steadier.position().moved_by(grip.from_pointer)
}

fn Hand.slip(edit self, edit board: Board, contact: Contact) {
  require @is_playing_on(board)

  edit grip = @grip else return
  if grip.contact is :released(_) or grip.contact == contact { return }
  grip.contact = contact
  board.let_go(@name, grip.piece, help.grace(@shake()))
}

// The grace period carries on, in case this was a long slip.
fn Hand.set_down(edit self, edit board: Board) -> Placement? {
  require @is_playing_on(board)
  claim if result is some(placement) { placement.piece < board.piece_count() }

  placement = @placement()
  grip = try @grip.take()
  board.move(@name, grip.piece, grip.target)
  @dropped = grip.piece
  placement
}

// ## Time

// Call this whenever time has passed on the board. Returns a placement if a slip has run out.
//
// Things glide here instead of moving with each sample, since samples may arrive in bursts.
pub fn Hand.tick(edit self, edit board: Board) -> Placement? {
  require @is_playing_on(board)
  proved require @agrees_with(board)
  claim if result is some(placement) { placement.piece < board.piece_count() }
  claim @name == old @name and @shake() == old @shake() and @is_playing_on(board)
  claim board.cut == old board.cut and board.now == old board.now
  claim board.leaders == old board.leaders
  claim @agrees_with(board) and @owns_its_grip(board)
  claim every piece in 0..board.piece_count() { (old self).explains(old board, board, piece) }
  claim spares_others(old board, board, @name)
  claim if result is some(placement) {
    @has_placed(old self, placement) and @gripped() is none
  } else {
    @gripped() == old @gripped()
  }

  claim @heard_at == old @heard_at and @keeps_grip_of(old self, old board)

  // Silence starts the grace period of the cluster that was carried, and no other hold changes.
  spec is_silent = old @is_silent(board.now)
  claim @carried() == if is_silent { none } else { old @carried() }
  claim every piece in 0..board.piece_count() {
    if is_silent and (old self).is_carrying(board, piece) {
      board.hold(piece) == Hold { owner: @name, grace_ends: board.now + help.grace(@shake()) }
    } else {
      board.hold(piece) == (old board).hold(piece)
    }
  }

  @pointer = @pointer.halfway_to(@steadier.position())
  if @is_silent(board.now) { @lose_contact(edit board) }

  grip = try @grip
  if not board.is_owner(@name, grip.piece) { return @set_down(edit board) }
  board.move(@name, grip.piece, board.center(grip.piece).halfway_to(grip.target))
  none
}

pub fn Hand.lose_contact(edit self, edit board: Board) {
  require @is_playing_on(board)

  @slip(edit board, :cut_off)
}

pub fn Hand.note_gap(edit self) { @steadier.note_gap() }

// A client that restarts has a new clock, but it's the same person with the same shake. So this is
// only a gap in the connection, after which a sample may have any time.
pub fn Hand.restart_clock(edit self, edit board: Board) {
  require @is_playing_on(board)
  claim @shake() == old @shake()

  @lose_contact(edit board)
  @note_gap()
  if edit @grip is some(grip) { grip.contact = :cut_off }  // A release can no longer be timed.
  @reaching_until = none
  @latest.time = -1ms
}

// A press that's still looking for a piece was meant for the last jigsaw, so it gives up.
pub fn Hand.for_next_jigsaw(self) -> Hand {
  Hand { ..self, grip: none, reaching_until: none, dropped: none }
}
