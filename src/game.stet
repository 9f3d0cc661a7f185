// A board and the hands that are playing on it. Nothing here waits or reads a clock.
import ./board { Board }
import ./hand { Hand, Sample }
import ./player { Name }

pub const tick_length = 20ms

pub type Game { pub readonly board: Board, pub readonly hands: Map<Name, Hand> = Map() }

pub fn Game.new(take board: Board) -> Game { Game { board } }

pub fn Game.add_sample(edit self, player: Name, sample: Sample) {
  edit hand = @hands.get(player) else {
    @hands[player] = Hand(player, sample, edit @board)
    return
  }

  _ = hand.add(sample, edit @board)
}

pub fn Game.remove_player(edit self, player: Name) {
  var hand = @hands.swap_remove(player) else return
  hand.lose_contact(edit @board)
}

pub fn Game.tick(edit self) {
  @board.pass_time(tick_length)
  for _, edit hand in @hands { _ = hand.tick(edit @board) }
}
