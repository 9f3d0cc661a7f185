// Keeps the shelf on disk, so that a restart doesn't take any jigsaw apart.
import server/rules
import server/saved_state
import server/store
import ./connected { includes_joins }
import ./layouts { Layout }
import ./shelf { Jigsaw, Shelf, max_jigsaws }

fn keeps_joins(before: Layout, after: Layout) -> Bool {
  before.cut == after.cut
    and every piece, leader in before.leaders { after.leaders.get(leader) == after.leaders[piece] }
}

pub type State {
  shelf: store.Table<Int, Jigsaw> = store.Table(),  // by index
  table_index: Size = 0,

  // The one jigsaw of a folder from before there was a shelf. The next save moves it there.
  layout: Layout? = none,
}

pub State is store.Tables

fn State.jigsaws(self) -> List<Jigsaw> {
  if @layout is some(layout) { return [Jigsaw { picture: "first", layout }] }
  var jigsaws = List<Jigsaw>()
  for row in @shelf.all() { jigsaws.push(row.value()) }
  jigsaws
}

pub State is saved_state.Stored {
  fn rules(before: State, after: State, edit tx: saved_state.Tx) {
    kept = after.jigsaws()
    for was in before.jigsaws() {
      if kept.first_where(jigsaw => jigsaw.id() == was.id()) is some(now) {
        tx.guard_rule("joined pieces never come apart", keeps_joins(was.layout, now.layout))
      } else {
        tx.guard_rule(
          "only a finished jigsaw is thrown away, and only to make room",
          was.layout.is_finished() and kept.size == max_jigsaws,
        )
      }
    }
  }
}

// What those rules ask of a save. They only see what's saved, so a jigsaw has to be finished on
// disk before it can be thrown away.
pub spec fn may_replace(before: Shelf, after: Shelf) -> Bool {
  every was in before.jigsaws {
    (was.layout.is_finished() and after.jigsaws.size == max_jigsaws) or any now in after.jigsaws {
      now.id() == was.id() and includes_joins(was.layout.leaders, now.layout.leaders)
    }
  }
}

pub const database = saved_state.Database<State>.new()

// Returns none for a new folder.
pub fn load() -> Shelf? {
  state = database.state()
  jigsaws = state.jigsaws()
  if jigsaws.is_empty() { none } else { Shelf(jigsaws, state.table_index) }
}

// Returns once it's on disk. Only the jigsaws that have changed are written.
pub fn save(shelf: Shelf) {
  database.change(rules.no_caller(), (state, _) => {
    for index, jigsaw in shelf.jigsaws {
      if state.shelf.get(index) != jigsaw { state.shelf.put(index, jigsaw) }
    }

    state.table_index = shelf.table_index
    state.layout = none
  })
}
