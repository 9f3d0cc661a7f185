// A board and the hands that are playing on it. Nothing here waits or reads a clock.
import ./board { Board, Hold, spares_others }
import ./hand { Hand, Sample }
import ./help
import ./player { Name }
import ./snapping { Placements }

pub const tick_length = 20ms

pub type Game {
  pub readonly board: Board,
  pub readonly hands: Map<Name, Hand> = Map(),
  placements: Placements = Placements(),
}
  claim every name, hand in @hands { hand.name == name and hand.is_playing_on(@board) }
  claim @placements.are_on(@board)

  // The hands and the board agree on who has what, so no piece is stuck in a hand that has gone.
  claim every _, hand in @hands { hand.agrees_with(@board) and hand.owns_its_grip(@board) }
  claim hold_all_that_is_carried(@hands, @board)

  // However a carried piece leaves a hand, it gets all of the grace that the hand's shake earns.
  claim every pub method {
    every piece in 0..(old @board).piece_count() {
      if (old @board).hold(piece) is some(was) and was.grace_ends is none {
        hand = @hands.get(was.owner) else (old @hands)[was.owner]
        @board.is_kept_until(was.owner, piece, @board.now + help.grace(hand.shake()))
      }
    }
  }

  // And it stays its owner's until that's over, whatever anyone does.
  claim every pub method {
    every piece in 0..(old @board).piece_count() {
      if (old @board).hold(piece) is some(was) and was.grace_ends is some(end) {
        @board.now > end or @board.is_kept_until(was.owner, piece, end)
      }
    }
  }

  // Only a tick uses up any of it.
  claim every pub method except [tick] { @board.now == old @board.now }

pub fn Game.new(take board: Board) -> Game {
  proved require board.is_unheld()

  Game { board }
}

pub fn Game.add_sample(edit self, player: Name, sample: Sample) {
  claim spares_others(old @board, @board, player)

  // A release starts the grace period, and no other sample makes a hand lose its piece.
  claim if (old @hands).get(player) is some(was) and was.carried() is some(piece) {
    if sample.time > was.latest.time and not sample.is_pressed {
      @board.grace_ends(piece) == @board.now + help.grace(@hands[player].shake())
    } else {
      @hands[player].carried() == piece
    }
  }

  // A press that soon follows one carries on with the same piece, wherever the pointer is.
  claim if (old @hands).get(player) is some(was) and was.released_at() is some(at) {
    is_brief = sample.time - at <= help.brief_release(@hands[player].shake())
    if sample.time > was.latest.time and sample.is_pressed and is_brief {
      @hands[player].carried() == was.gripped()
    }
  }

  edit hand = @hands.get(player) else {
    @hands[player] = Hand(player, sample, edit @board)
    return
  }

  if hand.add(sample, edit @board) is some(placement) { @placements.add(placement, @board) }
}

pub fn Game.restart_clock(edit self, player: Name) {
  claim spares_others(old @board, @board, player)

  edit hand = @hands.get(player) else return
  hand.restart_clock(edit @board)
}

pub fn Game.remove_player(edit self, player: Name) {
  claim spares_others(old @board, @board, player)
  claim not @hands.has(player)

  var hand = @hands.swap_remove(player) else return
  hand.lose_contact(edit @board)
}

pub fn Game.tick(edit self) {
  claim @board.now == old @board.now + tick_length

  // A carried piece is only let go if its player has gone quiet.
  claim every name, was in old @hands {
    @hands.get(name) is some(hand)
      and hand.carried() == if was.is_silent(@board.now) { none } else { was.carried() }
  }

  @board.pass_time(tick_length)
  tick_hands(edit @hands, edit @board, edit @placements)
  @placements.snap(edit @board)
}

fn tick_hands(edit hands: Map<Name, Hand>, edit board: Board, edit placements: Placements) {
  proved require placements.are_on(board)
  proved require every name, hand in hands { hand.name == name and hand.agrees_with(board) }
  proved require hold_all_that_is_carried(hands, board)
  claim placements.are_on(board) and board.leaders == old board.leaders
  claim board.cut == old board.cut and board.now == old board.now
  claim every name: Name { hands.has(name) == (old hands).has(name) }
  claim every name, hand in hands { has_ticked((old hands)[name], hand, board) }
  claim every piece in 0..board.piece_count() {
    board.hold(piece) == hold_after_tick((old board).hold(piece), old hands, board.now)
  }

  for _, edit hand in hands {
    invariant placements.are_on(board) and board.leaders == old board.leaders
    invariant board.cut == old board.cut and board.now == old board.now
    invariant every name: Name { hands.has(name) == (old hands).has(name) }
    invariant every name, each in hands {
      if _rest.has(name) {
        identical(each, (old hands)[name]) and each.agrees_with(board)
      } else {
        has_ticked((old hands)[name], each, board)
      }
    }

    invariant every piece in 0..board.piece_count() {
      was = (old board).hold(piece)
      is_pending = was is some(hold) and _rest.has(hold.owner)
      board.hold(piece) == if is_pending { was } else { hold_after_tick(was, old hands, board.now) }
    }

    if hand.tick(edit board) is some(placement) { placements.add(placement, board) }
  }
}

spec fn hold_all_that_is_carried(hands: Map<Name, Hand>, board: Board) -> Bool {
  every piece in 0..board.piece_count() {
    if board.hold(piece) is some(hold) and hold.grace_ends is none {
      hands.get(hold.owner) is some(hand) and hand.is_carrying(board, piece)
    }
  }
}

spec fn has_ticked(was: Hand, hand: Hand, board: Board) -> Bool {
  hand.name == was.name
    and hand.shake() == was.shake()
    and hand.carried() == (if was.is_silent(board.now) { none } else { was.carried() })
    and hand.agrees_with(board)
    and hand.owns_its_grip(board)
}

spec fn hold_after_tick(was: Hold?, hands: Map<Name, Hand>, now: Duration) -> Hold? {
  hold = try was
  if hold.grace_ends is none and hands.get(hold.owner) is some(hand) and hand.is_silent(now) {
    return Hold { owner: hold.owner, grace_ends: now + help.grace(hand.shake()) }
  }

  hold
}
