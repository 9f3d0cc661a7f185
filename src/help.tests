// Claims say that a player gets what these functions give, so this ties them to README.md's table.
fn all_help(shake: Shake) -> (Int, Int, Duration, Duration) {
  (reach(shake), tolerance(shake), brief_release(shake), grace(shake))
}

test all_help {
  0   => (10, 12, 80ms, 500ms)
  20  => (30, 27, 380ms, 1500ms)
  40  => (50, 42, 680ms, 2500ms)
  100 => (110, 87, 800ms, 5500ms)
}
