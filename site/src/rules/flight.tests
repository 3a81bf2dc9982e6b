fn fly(edit flight: Flight, ticks: Int) {
  for _ in 0..ticks { flight.advance() }
}

test "the hot spot takes time to move, and stops at the shield's edge" {
  var flight = Flight(:orbit, 1)
  flight.steer(Point { x: 90_000 })
  fly(edit flight, 10)
  expect flight.hot_spot == Point { x: 1900 } and flight.spill() == 0
  fly(edit flight, 100)
  expect flight.hot_spot == Point { x: 4800 } and flight.spill() > 0
}

test "open branches behind closed mains change nothing" {
  var shut = Flight(:moon, 2), dry = Flight(:moon, 2)
  for pipe in [Pipe.branch_1, :branch_4, :branch_6] { dry.press(pipe) }
  fly(edit shut, 600)
  fly(edit dry, 600)
  expect dry.shield == shut.shield and dry.cabin == shut.cabin and dry.plumbing.tank.spent == 0
}

test "an open pipe spares its tiles, at a unit a tick" {
  var shut = Flight(:moon, 2), cooled = Flight(:moon, 2)
  cooled.press(:main_a)
  fly(edit shut, 400)
  fly(edit cooled, 400)
  expect cooled.shield.tiles[1].thickness > shut.shield.tiles[1].thickness
  expect cooled.plumbing.tank.spent == 400
}

test "nothing changes after nine minutes" {
  var flight = Flight(:orbit, 3)
  fly(edit flight, 9 * 60 * 5 - 1)
  expect not flight.has_landed()
  flight.advance()
  landed = copy flight
  flight.advance()
  expect flight.has_landed() and flight == landed
}
