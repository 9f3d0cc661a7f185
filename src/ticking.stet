// Gives each hand its turn in a tick. A hand only changes its own player's pieces, so the proof
// follows each piece through its owner's turn, and `_rest` has the players who are yet to have one.
part of game

fn tick_hands(edit hands: Map<Name, Hand>, edit board: Board, edit placements: Placements) {
  proved require placements.are_on(board)
  proved require every name, hand in hands { hand.name == name and hand.agrees_with(board) }
  proved require hold_all_that_is_carried(hands, board)
  claim placements.are_on(board) and board.leaders == old board.leaders
  claim board.cut == old board.cut and board.now == old board.now
  claim every name: Name { hands.has(name) == (old hands).has(name) }
  claim every name, hand in hands { has_ticked((old hands)[name], hand, board) }
  claim every name, hand in hands { hand.keeps_grip_of((old hands)[name], old board) }
  claim every piece in 0..board.piece_count() {
    board.hold(piece) == hold_after_tick((old board).hold(piece), old hands, board.now)
  }

  claim every piece in 0..board.piece_count() {
    if (old board).hold(piece) is some(was) {
      only_follows((old hands).get(was.owner), old board, board, piece)
    }
  }

  claim every placement in placements.waiting {
    (old placements).include(placement)
      or (was_just_placed(old hands, hands, placement)
        and hands[placement.player].gripped() is none)
  }

  for _, edit hand in hands {
    invariant placements.are_on(board) and board.leaders == old board.leaders
    invariant board.cut == old board.cut and board.now == old board.now
    invariant every name: Name { hands.has(name) == (old hands).has(name) }
    invariant every name, each in hands {
      if _rest.has(name) {
        identical(each, (old hands)[name]) and each.agrees_with(board)
      } else {
        has_ticked((old hands)[name], each, board)
          and each.keeps_grip_of((old hands)[name], old board)
      }
    }

    invariant every piece in 0..board.piece_count() {
      was = (old board).hold(piece)
      is_pending = was is some(hold) and _rest.has(hold.owner)
      board.hold(piece) == if is_pending { was } else { hold_after_tick(was, old hands, board.now) }
    }

    invariant every piece in 0..board.piece_count() {
      if (old board).hold(piece) is some(was) {
        if _rest.has(was.owner) {
          board.center(piece) == (old board).center(piece)
        } else {
          only_follows((old hands).get(was.owner), old board, board, piece)
        }
      }
    }

    invariant every placement in placements.waiting {
      (old placements).include(placement)
        or (not _rest.has(placement.player)
          and was_just_placed(old hands, hands, placement)
          and hands[placement.player].gripped() is none)
    }

    if hand.tick(edit board) is some(placement) { placements.add(placement, board) }
  }
}

spec fn has_ticked(was: Hand, hand: Hand, board: Board) -> Bool {
  hand.name == was.name
    and hand.shake() == was.shake()
    and hand.heard_at == was.heard_at
    and hand.carried() == (if was.is_silent(board.now) { none } else { was.carried() })
    and hand.agrees_with(board)
    and hand.owns_its_grip(board)
}

spec fn hold_after_tick(was: Hold?, hands: Map<Name, Hand>, now: Duration) -> Hold? {
  hold = try was
  if hold.grace_ends is none and hands.get(hold.owner) is some(hand) and hand.is_silent(now) {
    return Hold { owner: hold.owner, grace_ends: now + help.grace(hand.shake()) }
  }

  hold
}
