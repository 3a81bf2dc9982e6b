fn with_open(pipes: [Pipe], coolant: Size = 100) -> Plumbing {
  var plumbing = Plumbing(coolant)
  for pipe in Set.of(pipes) { plumbing.press(pipe) }
  plumbing
}

test "a branch runs only with its main, and costs nothing while it's dry" {
  var plumbing = with_open([:branch_1, :main_b, :branch_4, :cabin])
  expect plumbing.pump() == [:main_b, :branch_4, :cabin]
  expect plumbing.tank.left == 97 and plumbing.tank.spent == 3
}

test "the last units go to a main before its branches" {
  var plumbing = with_open([:branch_2, :branch_1, :main_a], coolant: 2)
  expect plumbing.pump() == [:main_a, :branch_1]
  expect plumbing.pump().is_empty() and plumbing.tank.spent == 2
}

test "a stuck valve stays as it was, until eight knocks free it" {
  var plumbing = with_open([:main_a])
  plumbing.jam(:main_a)
  for _ in 0..8 { plumbing.press(:main_a) }
  expect plumbing.pump() == [:main_a]
  plumbing.press(:main_a)
  expect plumbing.pump().is_empty()
}

test "a stuck valve shakes loose after forty seconds" {
  var plumbing = Plumbing(0)
  plumbing.jam(:branch_6)
  for _ in 0..199 { plumbing.shake() }
  expect plumbing.valve(:branch_6).is_stuck()
  plumbing.shake()
  expect not plumbing.valve(:branch_6).is_stuck()
}
