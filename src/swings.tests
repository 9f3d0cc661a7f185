test "a zigzag is as wide as the narrowest of its three swings, whichever way it starts" {
  expect widest_zigzag([0.0, 80.0, 0.0, 80.0]) == 80.0
  expect widest_zigzag([80.0, 0.0, 70.0, 10.0]) == 60.0
}

test "smaller turns don't hide a zigzag" {
  expect widest_zigzag([0.0, 50.0, 30.0, 80.0, 30.0, 50.0, 0.0, 50.0, 30.0, 80.0]) == 80.0
}

test "a deliberate move isn't a zigzag, even there and back" {
  expect widest_zigzag([0.0, 100.0, 200.0, 300.0]) == 0.0
  expect widest_zigzag([0.0, 20.0, 0.0, 500.0, 0.0, 20.0, 0.0]) == 20.0
}
