// A board and the hands that are playing on it. Nothing here waits or reads a clock.
import ./board { Board, spares_others }
import ./hand { Hand, Sample }
import ./player { Name }
import ./snapping { Placements }

pub const tick_length = 20ms

pub type Game {
  pub readonly board: Board,
  pub readonly hands: Map<Name, Hand> = Map(),
  placements: Placements = Placements(),
}
  claim every name, hand in @hands { hand.name == name and hand.is_playing_on(@board) }
  claim @placements.are_on(@board)

pub fn Game.new(take board: Board) -> Game { Game { board } }

pub fn Game.add_sample(edit self, player: Name, sample: Sample) {
  claim spares_others(old @board, @board, player)

  edit hand = @hands.get(player) else {
    @hands[player] = Hand(player, sample, edit @board)
    return
  }

  if hand.add(sample, edit @board) is some(placement) { @placements.add(placement, @board) }
}

pub fn Game.restart_clock(edit self, player: Name) {
  edit hand = @hands.get(player) else return
  hand.restart_clock(edit @board)
}

pub fn Game.remove_player(edit self, player: Name) {
  var hand = @hands.swap_remove(player) else return
  hand.lose_contact(edit @board)
}

pub fn Game.tick(edit self) {
  @board.pass_time(tick_length)
  for _, edit hand in @hands {
    if hand.tick(edit @board) is some(placement) { @placements.add(placement, @board) }
  }

  @placements.snap(edit @board)
}
