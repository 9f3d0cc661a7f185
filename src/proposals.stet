// How the family chooses the next jigsaw together.
import ./board { Board }
import ./game { Game }
import ./player { Name }
import ./shelf { JigsawId, Shelf }

const lifetime = 60s

// If the table's jigsaw is finished, silence counts as agreeing once a proposal is this old.
const time_to_object = 20s

pub type Choice = propose(JigsawId) | agree | decline
pub type ChoiceRefusal = stale | busy | on_table | shelf_full

pub data Proposal { proposer: Name, jigsaw: JigsawId, opened_at: Duration, agreed: Set<Name> }

pub fn Proposal.waits_for(self, player: Name, board: Board) -> Bool {
  silence_agrees = board.cluster_count() == 1 and board.now - @opened_at >= time_to_object
  not (@agreed.has(player) or silence_agrees)
}

pub fn Proposal.passes(self, game: Game) -> Bool {
  not game.hands.any((name, _) => @waits_for(name, game.board)) and game.is_at_rest()
}

pub type Proposals {
  pub readonly number: Int = 1,  // of the open proposal, or else of the next one
  pub readonly open: Proposal? = none,
}

pub fn Proposals.new() -> Proposals { Proposals {} }

pub fn Proposals.choose(
  edit self,
  name: Name,
  number: Int,
  choice: Choice,
  shelf: Shelf,
  now: Duration,
) fails ChoiceRefusal {
  if number != @number { fail :stale }
  match choice {
    :propose(jigsaw) => {
      if @open is not none { fail :busy }
      if jigsaw == shelf.on_table().id() { fail :on_table }
      if not shelf.has_room_for(jigsaw) { fail :shelf_full }
      @open = Proposal { proposer: name, jigsaw, opened_at: now, agreed: Set.of([name]) }
    }
    :agree => {
      edit proposal = @open else fail :stale
      proposal.agreed.add(name)
    }
    :decline => {
      if @open is none { fail :stale }
      @close()
    }
  }
}

// Call this when someone loses their seat.
pub fn Proposals.forget(edit self, name: Name) {
  edit proposal = @open else return
  proposal.agreed.swap_remove(name)
  if proposal.proposer == name { @close() }
}

pub fn Proposals.expire(edit self, now: Duration) {
  if @open is some(proposal) and now - proposal.opened_at >= lifetime { @close() }
}

pub fn Proposals.close(edit self) {
  @open = none
  @number += 1
}
