// How much help a person gets for their shake.
import ./geometry { Distance }
import ./tremor { Shake }

// A press can miss a piece by this much.
pub fn reach(shake: Shake) -> Distance { 10 + shake }

// A piece snaps to a neighbor from this far out of line.
pub fn tolerance(shake: Shake) -> Distance { 12 + shake * 3 / 4 }

// Forgiving a longer release could swallow a deliberate press on another piece.
const longest_brief_release = 800ms

// A release this brief is a slip, and the next press carries on with the same piece.
pub fn brief_release(shake: Shake) -> Duration { min(80ms + 15ms * shake, longest_brief_release) }

// Nobody else can take a piece for this long after a release.
pub fn grace(shake: Shake) -> Duration {
  // There's always time to recover from a slip before the piece can be taken.
  claim result >= 500ms and result > brief_release(shake)

  500ms + 50ms * shake
}

pub proof fn more_shake_never_gets_less_help(less: Shake, more: Shake) {
  require less <= more
  claim reach(less) <= reach(more) and tolerance(less) <= tolerance(more)
  claim brief_release(less) <= brief_release(more) and grace(less) <= grace(more)
}
