// How the family chooses the next jigsaw together.
import ./board { Board }
import ./game { Game }
import ./player { Name }
import ./refusals { Refusal }
import ./shelf { JigsawId, Shelf }

const lifetime = 60s

// If the table's jigsaw is finished, silence counts as agreeing once a proposal is this old.
const time_to_object = 20s

pub type Choice = propose(JigsawId) | agree | decline

pub data Proposal { proposer: Name, jigsaw: JigsawId, opened_at: Duration, agreed: Set<Name> }

pub fn Proposal.waits_for(self, player: Name, board: Board) -> Bool {
  silence_agrees = board.cluster_count() == 1 and board.now - @opened_at >= time_to_object
  not (@agreed.has(player) or silence_agrees)
}

pub fn Proposal.passes(self, game: Game) -> Bool {
  not game.hands.any((name, _) => @waits_for(name, game.board)) and game.is_at_rest()
}

pub type Proposals {
  pub readonly number: Int = 1,  // of the open proposal, or else of the next one
  pub readonly open: Proposal? = none,
}
  // No two proposals have the same number.
  claim every method {
    @number >= old @number
      and if @number == old @number and old @open is some(was) {
        @open is some(proposal)
          and proposal.jigsaw == was.jigsaw
          and proposal.proposer == was.proposer
      }
  }

  // Only `choose` counts anyone as agreeing.
  claim every method except [choose] {
    every name: Name {
      if @has_agreed(name) { (old self).has_agreed(name) and @number == old @number }
    }
  }

pub spec fn Proposals.has_agreed(self, name: Name) -> Bool {
  @open is some(proposal) and proposal.agreed.has(name)
}

pub fn Proposals.new() -> Proposals { Proposals {} }

pub fn Proposals.choose(
  edit self,
  name: Name,
  number: Int,
  choice: Choice,
  shelf: Shelf,
  now: Duration,
) fails Refusal {
  claim if fails or number != old @number { identical(self, old self) }

  // I only agree by saying so of this very proposal, or by making it.
  claim every player: Name {
    if @has_agreed(player) {
      @number == old @number
        and ((old self).has_agreed(player)
          or (player == name and match choice {
            :propose(jigsaw) => old @open is none and @open?.jigsaw == jigsaw
            :agree => true
            :decline => false
          }))
    }
  }

  if number != @number { fail :stale }
  match choice {
    :propose(jigsaw) => {
      if @open is not none { fail :busy }
      if jigsaw == shelf.on_table().id() { fail :on_table }
      if not shelf.has_room_for(jigsaw) { fail :shelf_full }
      @open = Proposal { proposer: name, jigsaw, opened_at: now, agreed: Set.of([name]) }
    }
    :agree => {
      edit proposal = @open else fail :stale
      proposal.agreed.add(name)
    }
    :decline => {
      if @open is none { fail :stale }
      @close()
    }
  }
}

// Call this when someone loses their seat.
pub fn Proposals.forget(edit self, name: Name) {
  claim not @has_agreed(name)

  edit proposal = @open else return
  proposal.agreed.swap_remove(name)
  if proposal.proposer == name { @close() }
}

pub fn Proposals.expire(edit self, now: Duration) {
  if @open is some(proposal) and now - proposal.opened_at >= lifetime { @close() }
}

pub fn Proposals.close(edit self) {
  @open = none
  @number += 1
}
