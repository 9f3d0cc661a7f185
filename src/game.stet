// A board and the hands that are playing on it. Nothing here waits or reads a clock.
part ticking

import ./board { Board, Hold, joins_nothing, only_adds_joins, only_spreads, spares_others }
import ./cutting { Piece }
import ./hand { Hand, Sample }
import ./help
import ./player { Name }
import ./snapping { Placement, Placements }

pub const tick_length = 20ms

pub type Game {
  pub readonly board: Board,
  pub readonly hands: Map<Name, Hand> = Map(),
  placements: Placements = Placements(),
}
  claim every name, hand in @hands { hand.name == name and hand.is_playing_on(@board) }
  claim @placements.are_on(@board)

  // The hands and the board agree on who has what, so no piece is stuck in a hand that has gone.
  claim every _, hand in @hands { hand.agrees_with(@board) and hand.owns_its_grip(@board) }
  claim hold_all_that_is_carried(@hands, @board)

  // However a carried piece leaves a hand, it gets all of the grace that the hand's shake earns.
  claim every pub method {
    every piece in 0..(old @board).piece_count() {
      if (old @board).hold(piece) is some(was) and was.grace_ends is none {
        hand = @hands.get(was.owner) else (old @hands)[was.owner]
        @board.is_kept_until(was.owner, piece, @board.now + help.grace(hand.shake()))
      }
    }
  }

  // And it stays its owner's until that's over, whatever anyone does.
  claim every pub method {
    every piece in 0..(old @board).piece_count() {
      if (old @board).hold(piece) is some(was) and was.grace_ends is some(end) {
        @board.now > end or @board.is_kept_until(was.owner, piece, end)
      }
    }
  }

  // Only a tick uses up any of it, or joins anything.
  claim every pub method except [tick] {
    @board.now == old @board.now and @board.leaders == old @board.leaders
  }

  // Joined pieces never come apart.
  claim every pub method { only_adds_joins(old @board, @board) }

  // A piece waits to snap in the name of whoever set it down, and with their tolerance.
  claim every pub method {
    every placement in @placements.waiting {
      (old @placements).include(placement) or was_just_placed(old @hands, @hands, placement)
    }
  }

pub fn Game.new(take board: Board) -> Game {
  proved require board.is_unheld()

  Game { board }
}

// Whether no piece is carried, in its grace period or waiting to snap.
pub fn Game.is_at_rest(self) -> Bool { @board.is_unheld() and @placements.waiting.is_empty() }

// Returns a game on a board that hasn't been played on yet, with the same clock and hands.
pub fn Game.with_board(self, take board: Board) -> Game {
  proved require board.is_unheld() and board.now == 0s
  claim result.board.now == @board.now
  claim result.board.cut == old board.cut and result.board.leaders == old board.leaders
  claim every piece in 0..result.board.piece_count() {
    result.board.center(piece) == (old board).center(piece)
  }

  claim every name, was in @hands {
    result.hands.get(name) is some(hand)
      and hand.pointer == was.pointer
      and hand.shake() == was.shake()
      and hand.latest == was.latest
  }

  board.pass_time(@board.now)
  var hands = Map<Name, Hand>()
  for name, hand in @hands { hands[name] = hand.for_next_jigsaw() }
  Game { board, hands }
}

pub fn Game.add_sample(edit self, player: Name, sample: Sample) {
  claim never panics
  claim spares_others(old @board, @board, player)

  // A release starts the grace period, and no other sample makes a hand lose its piece.
  claim if (old @hands).get(player) is some(was) and was.carried() is some(piece) {
    if sample.time > was.latest.time and not sample.is_pressed {
      @board.grace_ends(piece) == @board.now + help.grace(@hands[player].shake())
        and @hands[player].gripped() == piece
        and @hands[player].released_at() == sample.time
    } else {
      @hands[player].carried() == piece
    }
  }

  // A press that soon follows one carries on with the same piece, wherever the pointer is.
  claim if (old @hands).get(player) is some(was) and was.released_at() is some(at) {
    is_brief = sample.time - at <= help.brief_release(@hands[player].shake())
    if sample.time > was.latest.time and is_brief {
      if sample.is_pressed {
        @hands[player].carried() == was.gripped()
      } else {
        @hands[player].gripped() == was.gripped() and @hands[player].released_at() == at
      }
    }
  }

  // A new sample ends its own hand's silence, and a repeat changes no hand.
  claim every name, was in old @hands {
    @hands.get(name) is some(hand)
      and if name == player and sample.time > was.latest.time {
        hand.heard_at == @board.now and hand.latest == sample
      } else {
        identical(hand, was)
      }
  }

  edit hand = @hands.get(player) else {
    @hands[player] = Hand(player, sample, edit @board)
    return
  }

  if hand.add(sample, edit @board) is some(placement) { @placements.add(placement, @board) }
}

// Keeps the samples that a player has just lost from lowering their shake. It isn't a slip.
pub fn Game.note_gap(edit self, player: Name) {
  claim @carries_on_from(old self)

  edit hand = @hands.get(player) else return
  hand.note_gap()
}

pub fn Game.restart_clock(edit self, player: Name) {
  claim spares_others(old @board, @board, player)

  edit hand = @hands.get(player) else return
  hand.restart_clock(edit @board)
}

pub fn Game.remove_player(edit self, player: Name) {
  claim spares_others(old @board, @board, player)
  claim not @hands.has(player)

  var hand = @hands.swap_remove(player) else return
  hand.lose_contact(edit @board)
}

pub fn Game.spread(edit self) {
  claim only_spreads(old @board, @board) and identical(@hands, old @hands)

  // It never parts two pieces that are lined up.
  claim every a in 0..@board.piece_count() {
    every b in 0..@board.piece_count() {
      if (old self).is_lined_up(a, b) {
        @board.center(a) == (old @board).center(a) and @board.center(b) == (old @board).center(b)
      }
    }
  }

  // No join that's waiting will take in a piece that has moved.
  claim every piece in 0..@board.piece_count() {
    if @board.center(piece) != (old @board).center(piece) { @placements.all_leave_out(piece) }
  }

  moved = @board.spread(staying: @lined_up_pieces())
  @placements.leave_out(moved)
}

// Both pieces of each join that's waiting, or that would be if a hand set its cluster down now.
fn Game.lined_up_pieces(self) -> Set<Piece> {
  claim every a: Piece, b: Piece {
    if @is_lined_up(a, b) { result.has(a) and result.has(b) }
  }

  in_hand = @hands.filter_map((_, hand) => hand.placement())
  snapping.lined_up_pieces(@board, @placements.waiting + in_hand)
}

pub fn Game.tick(edit self) {
  claim @board.now == old @board.now + tick_length

  // A carried piece is only let go if its player has gone quiet.
  claim every name, was in old @hands {
    @hands.get(name) is some(hand)
      and hand.heard_at == was.heard_at
      and hand.carried() == if @board.now - was.heard_at > 1s { none } else { was.carried() }
  }

  // A slip can be carried on with until its grace period is over, however late the press arrives.
  claim every name, was in old @hands {
    if was.gripped() is some(piece) and (old @board).is_kept_until(name, piece, @board.now) {
      @hands[name].gripped() == piece and @hands[name].released_at() == was.released_at()
    }
  }

  // Whatever the others do, a player's piece only follows their own hand and joins nothing, unless
  // they have a piece waiting to snap, or set one down in this tick.
  claim every piece in 0..(old @board).piece_count() {
    if (old @board).hold(piece) is some(was) and (was.grace_ends else @board.now) >= @board.now {
      (old @placements).has_one_by(was.owner)
        or @hands.get(was.owner)?.gripped() != (old @hands).get(was.owner)?.gripped()
        or (only_follows((old @hands).get(was.owner), old @board, @board, piece)
          and joins_nothing(old @board, @board, piece))
    }
  }

  // A piece that's in a hand joins nothing, even if it has slipped.
  claim every _, hand in @hands {
    if hand.gripped() is some(piece) { joins_nothing(old @board, @board, piece) }
  }

  // Only what a hand has set down can start a join.
  claim never uses Board.join except [Placements.snap]
  claim before Placements.snap(placements, _, _) {
    every placement in placements.waiting {
      (old @placements).include(placement) or was_just_placed(old @hands, old @hands, placement)
    }
  }

  @board.pass_time(tick_length)
  tick_hands(edit @hands, edit @board, edit @placements)
  @placements.snap(edit @board, @hands.filter_map((_, hand) => hand.gripped()))
}

// ## Terms for the claims

pub spec fn Game.carries_on_from(self, before: Game) -> Bool {
  identical(@board, before.board) and every name, was in before.hands {
    @hands.get(name) is some(hand) and hand.carries_on_from(was)
  }
}

// Whether a piece's cluster is in a hand or waiting to snap, and the piece fits this neighbor
// within that player's tolerance.
spec fn Game.is_lined_up(self, piece: Piece, neighbor: Piece) -> Bool {
  if max(piece, neighbor) >= @board.piece_count() { return false }
  is_in_hand = any _, hand in @hands {
    hand.gripped() is some(gripped)
      and @board.leaders.get(gripped) == @board.leaders[piece]
      and @board.fits(piece, neighbor, help.tolerance(hand.shake()))
  }

  is_in_hand or any placement in @placements.waiting { placement.lines_up(@board, piece, neighbor) }
}

spec fn hold_all_that_is_carried(hands: Map<Name, Hand>, board: Board) -> Bool {
  every piece in 0..board.piece_count() {
    if board.hold(piece) is some(hold) and hold.grace_ends is none {
      hands.get(hold.owner) is some(hand) and hand.is_carrying(board, piece)
    }
  }
}

spec fn only_follows(hand: Hand?, before: Board, after: Board, piece: Piece) -> Bool {
  if hand is some(owner) { return owner.explains(before, after, piece) }
  before.cut == after.cut
    and piece < before.piece_count()
    and after.center(piece) == before.center(piece)
}

spec fn was_just_placed(
  before: Map<Name, Hand>,
  after: Map<Name, Hand>,
  placement: Placement,
) -> Bool {
  before.get(placement.player) is some(was)
    and after.get(placement.player) is some(hand)
    and hand.has_placed(was, placement)
}
