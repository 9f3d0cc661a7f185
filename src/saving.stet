// Keeps the jigsaw on disk, so that a restart doesn't take it apart.
import server/rules
import server/saved_state
import server/store
import ./board { Board }
import ./layouts { Layout }

fn keeps_joins(before: Layout, after: Layout) -> Bool {
  before.cut == after.cut
    and every piece, leader in before.leaders { after.leaders.get(leader) == after.leaders[piece] }
}

pub type State { layout: Layout? = none }

pub State is store.Tables

pub State is saved_state.Stored {
  fn rules(before: State, after: State, edit tx: saved_state.Tx) {
    was = before.layout else return
    tx.guard_rule(
      "joined pieces never come apart",
      after.layout is some(now) and keeps_joins(was, now),
    )
  }
}

pub const database = saved_state.Database<State>.new()

pub fn load() -> Board? { database.state().layout?.to_board() }

// Returns once it's on disk.
pub fn save(layout: Layout) {
  proved require layout.is_sound()

  database.change(rules.no_caller(), (state, _) => state.layout = layout)
}
