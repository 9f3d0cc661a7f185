// What it means for clusters to hang together, for claims only. A list of leaders has one for each
// piece, and pieces with the same leader are in one cluster.
import ./cutting { Cut, Piece }

// Whether neighbors that are in one cluster always have the same label.
pub spec fn labels_neighbors_alike(cut: Cut, leaders: [Piece], labels: [Piece]) -> Bool {
  leaders.size == labels.size == cut.piece_count() and every a in 0..leaders.size {
    every b in 0..leaders.size {
      if cut.are_neighbors(a, b) and leaders[a] == leaders[b] { labels[a] == labels[b] }
    }
  }
}

// A cluster is connected if a label that spreads between its neighbors has to reach all of it.
pub spec fn is_connected(cut: Cut, leaders: [Piece]) -> Bool {
  opaque
  every labels: List<Piece> {
    if labels_neighbors_alike(cut, leaders, labels) { includes_joins(leaders, labels) }
  }
}

// Whether any two pieces that share a leader in `some_joins` share one in `more_joins`.
pub spec fn includes_joins(some_joins: [Piece], more_joins: [Piece]) -> Bool {
  some_joins.size == more_joins.size and every a in 0..some_joins.size {
    every b in 0..some_joins.size {
      if some_joins[a] == some_joins[b] { more_joins[a] == more_joins[b] }
    }
  }
}

pub spec fn is_one_cluster(leaders: [Piece]) -> Bool {
  every a in leaders {
    every b in leaders { a == b }
  }
}

pub proof fn joining_neighbors_stays_connected(
  cut: Cut,
  before: [Piece],
  after: [Piece],
  a: Piece,
  b: Piece,
) {
  require before.size == after.size == cut.piece_count(), a < before.size, b < before.size
  require is_connected(cut, before), cut.are_neighbors(a, b)
  require after[a] == before[a] or after[a] == before[b]
  require every piece, leader in before {
    after[piece] == if leader == before[a] or leader == before[b] { after[a] } else { leader }
  }

  claim is_connected(cut, after)

  // Take any label that spreads between joined neighbors.
  prove every labels: List<Piece> {
    if labels_neighbors_alike(cut, after, labels) { includes_joins(after, labels) }
  } by {
    prove labels_neighbors_alike(cut, before, labels)  // It does so in the old clusters too,
    prove includes_joins(before, labels)               // so it fills each of them,
    prove labels[a] == labels[b]                       // and it crosses over at the join.
  }
}
