import ./flying { Move, flown, fly }
import ./units { whole_degrees }

test "the hot spot takes time to move, and stops at the shield's edge" {
  var flight = Flight(:orbit, 1)
  flight.steer(Point { x: 90_000 })
  fly(edit flight, 10)
  expect flight.hot_spot == Point { x: 1900 } and flight.spill_past(flight.shield) == 0
  fly(edit flight, 100)
  expect flight.hot_spot == Point { x: 4800 } and flight.spill_past(flight.shield) > 0
}

test "open branches behind closed mains change nothing" {
  var shut = Flight(:moon, 2), dry = Flight(:moon, 2)
  for pipe in [Pipe.branch_1, :branch_4, :branch_6] { dry.press(pipe) }
  fly(edit shut, 600)
  fly(edit dry, 600)
  expect dry.shield == shut.shield and dry.cabin == shut.cabin and dry.plumbing.tank.spent == 0
}

test "an open pipe spares its tiles, at a unit a tick" {
  var shut = Flight(:moon, 2), cooled = Flight(:moon, 2)
  cooled.press(:main_a)
  fly(edit shut, 400)
  fly(edit cooled, 400)
  expect cooled.shield.tiles[1].thickness > shut.shield.tiles[1].thickness
  expect cooled.plumbing.tank.spent == 400
}

test "nothing changes after nine minutes" {
  var flight = Flight(:orbit, 3)
  fly(edit flight, 9 * 60 * 5 - 1)
  expect not flight.has_landed()
  flight.advance()
  landed = copy flight
  flight.advance()
  expect flight.has_landed() and flight == landed
}

test "fire past the ring and fire through holes both reach the cabin's air" {
  // The fire is at 40% after 225 ticks.
  calm = Flight { ..Flight(:orbit, 1), tick: 225 }
  expect Flight { ..calm, hot_spot: Point { x: 3800 } }.spill_past(calm.shield) == 0
  var leaning = Flight { ..calm, hot_spot: Point { x: 4800 } }
  leaning.advance()
  expect leaning.cabin.air == 18_400

  var holed = calm
  while holed.shield.hole_count() == 0 { holed.shield.burn(Point {}, 50_000) }
  expect holed.shield.hole_count() == 1 and holed.spill_past(holed.shield) == 26
}

// A flight whose only trouble has just struck, in its first tick.
fn struck_by(trouble: Trouble, opened: [Pipe]) -> Flight {
  var flight = Flight { ..Flight(:orbit, 1), incidents: [Incident { tick: 1, trouble }] }
  for pipe in opened { flight.press(pipe) }
  flight.advance()
  flight
}

test "a valve sticks as it stands for forty seconds, less five for a knock" {
  is_open = each(false, true)
  var flight = struck_by(:jam(:main_b), [Pipe.main_b].filter(_ => is_open))
  flight.press(:main_b)
  fly(edit flight, 35 * 5 - 1)
  expect Pipe.all.filter(pipe => flight.plumbing.valve(pipe).is_stuck()) == [:main_b]
  flight.advance()
  expect not flight.plumbing.valve(:main_b).is_stuck()
  expect flight.plumbing.tank.spent == (if is_open { 176 } else { 0 })
}

test "a crack seals in six seconds, but only if its main is open too" {
  is_fed = each(false, true)
  var flight = struck_by(:crack(16), [:branch_1, if is_fed { :main_a } else { :main_b }])
  fly(edit flight, 6 * 5 - 1)
  expect flight.shield.tiles[16].is_cracked()
  flight.advance()
  expect (flight.shield.tiles[16].condition == :sealed) == is_fed
}

test "a crack doesn't seal while its tile is charring, even if coolant nearly keeps up" {
  var flight = Flight { ..struck_by(:crack(1), []), tick: 1100 }
  flight.steer(Point { x: 500, y: 866 })
  fly(edit flight, 50)
  flight.press(:main_a)
  for _ in 0..200 {
    thickness = copy flight.shield.tiles[1].thickness
    flight.advance()
    expect flight.shield.tiles[1].thickness < thickness
  }

  expect flight.shield.tiles[1].condition == :cracked(30)
}

test "a short circuit overheats the cabin, unless the chiller is open and has coolant" {
  (is_open, coolant) = (each(false, true), each(0, 125))
  var flight = struck_by(:short_circuit, [])
  flight.press(:cabin)
  while flight.plumbing.tank.left > coolant { _ = flight.plumbing.pump() }
  if not is_open { flight.press(:cabin) }
  fly(edit flight, 125)
  expect flight.cabin.is_too_hot() == (not is_open or coolant == 0)
}

// What a crate's gauge reads, and the coolant that's left.
fn figures(flight: Flight, kind: Kind) -> (Int, Int) {
  (whole_degrees(flight.crate(kind).temperature), flight.plumbing.tank.left)
}

test "a douse trades 50 units for 10 degrees, and leaves the peak, the air and the tiles alone" {
  earlier = flown([:main_c], down_to: (6, 0)).flight
  var flight = copy earlier
  expect figures(flight, :living) == (39, 2700)
  expect flight.douse(:living) == :doused
  expect figures(flight, :living) == (29, 2650) and flight.plumbing.tank.spent == 950
  expect flight.cabin.crates[0].peak == earlier.cabin.crates[0].peak
  expect flight.cabin.crates[1..] == earlier.cabin.crates[1..]
  expect flight.cabin.air == earlier.cabin.air and flight.shield == earlier.shield
}

test "a douse stops at 5 degrees, and costs 50 even then" {
  var flight = flown([:main_a, :branch_1], down_to: (8, 50)).flight
  expect figures(flight, :science) == (19, 3500)
  for expected in [(9, 3450), (5, 3400), (5, 3350)] {
    expect flight.douse(:science) == :doused
    expect figures(flight, :science) == expected
  }
}

test "a douse can take the last 50 units, but not the last 25" {
  (seconds, left, outcome, expected) =
    each((38, 50, Outcome.doused, (5, 0)), (37, 25, Outcome.too_little_coolant, (10, 25)))
  var flight = flown([:main_a, :branch_1, :main_b, :branch_3, :cabin], down_to: (6, seconds)).flight
  expect figures(flight, :hardware) == (10, left)
  expect flight.douse(:hardware) == outcome
  expect figures(flight, :hardware) == expected
}

test "a refused douse changes nothing, and gives the first reason that applies" {
  refusals: List<(Flight, Kind, Outcome)> = [
    (flown([:main_c], down_to: (5, 30)).flight, :living, :already_lost),
    (flown([:main_a, :main_b], down_to: (1, 0)).flight, :living, :already_lost),
    (
      flown([:main_a, :branch_1, :main_b, :branch_3, :cabin], down_to: (6, 37)).flight,
      :medical,
      :too_little_coolant,
    ),
    (flown([], down_to: (8, 50)).flight, :living, :pipe_shut),
    (flown([:main_a, :branch_2, :cabin], down_to: (8, 50)).flight, :science, :pipe_shut),
    (flown([:branch_1, :main_b], down_to: (8, 50)).flight, :science, :pipe_shut),
  ]

  for (earlier, kind, reason) in refusals {
    var flight = copy earlier
    expect flight.douse(kind) == reason
    expect flight == earlier
  }
}

test "a douse goes by the valves as they stand, even if one has just turned or is stuck" {
  (is_open, is_stuck) = (each(false, true), each(false, true))
  var flight = flown([Pipe.main_c].filter(_ => not is_open), down_to: (8, 50)).flight
  flight.press(:main_c)
  if is_stuck { flight.suffer(:jam(:main_c)) }
  expect flight.douse(:living) == (if is_open { Outcome.doused } else { :pipe_shut })
}

// The claims say nothing of a tick that panics, so this flies all the way down.
test "any handling lands, and the hot spot neither jumps nor leaves the shield" (
  mission: Mission,
  seed: Int,
  moves: List<Move>,
) {
  set_time_limit(120s)
  var flight = Flight(mission, seed)
  for move in moves {
    match move {
      :steer(x, y) => flight.steer(Point { x, y })
      :press(pipe) => flight.press(pipe)
      :douse(kind) => _ = flight.douse(kind)
      :wait(ticks) => for _ in 0..ticks {
        from = copy flight.hot_spot
        flight.advance()
        expect flight.hot_spot.distance(from) <= 190
        expect flight.aim.distance_from_center() <= 4800

        // A step along the edge can be rounded outward by one unit.
        expect flight.hot_spot.distance_from_center() <= 4801
      }
    }
  }

  fly(edit flight, flight_ticks - flight.tick)
  expect flight.has_landed()
}
