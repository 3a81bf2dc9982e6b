// These keep the game worth playing: care is rewarded, and none of these tricks wins, except for
// circling on the first mission.
import ./flying { fly }
import ./mission { Mission }

// How many crates a way of flying saves, on each of eight flights.
fn results(mission: Mission, pilot: fn(edit Flight)) -> List<Int> {
  List.filled_by(8, seed => {
    var flight = Flight(mission, seed)
    while not flight.has_landed() { pilot(edit flight) }
    flight.cabin.saved_count()
  })
}

test "a careful pilot can save everything, and always saves most" {
  saved = results(each(Mission.all), fly_one_tick)
  expect saved.has(6) and saved.all(count => count >= 4)
}

test "doing nothing loses everything" {
  expect results(each(Mission.all), (edit flight) => flight.advance()).sum() == 0
}

test "neither rolling nor coolant is enough alone" {
  is_rolling = each(false, true)
  saved = results(each(Mission.all), (edit flight) => {
    if flight.tick % ticks_between_looks == 0 {
      if is_rolling { flight.steer(freshest_place(flight)) } else { set_valves(edit flight) }
    }

    flight.advance()
  })

  expect not saved.has(6)
}

// Goes steadily round the hub, and heeds no alert.
fn circle(edit flight: Flight, radius: F64, ticks_per_radian: Int, is_chilled: Bool = true) {
  if flight.tick == 0 and is_chilled { flight.press(:cabin) }
  angle = F64(flight.tick) / F64(ticks_per_radian)
  flight.steer(Point {
    x: (radius * angle.cos()).to_int() else panic("it's on the shield"),
    y: (radius * angle.sin()).to_int() else panic("it's on the shield"),
  })

  flight.advance()
}

test "circling with the chiller on wins none of these flights of the harder missions" {
  set_time_limit(240s)
  (radius, ticks_per_radian) = (F64(3400 + 200 * each(0..8)), each(22, 26, -26, 40))
  saved = results(
    each(Mission.moon, :mars),
    (edit flight) => circle(edit flight, radius, ticks_per_radian),
  )
  expect not saved.has(6)
}

test "on the first mission, circling can save everything, but not far out or without the chiller" {
  set_time_limit(120s)
  (radius, is_chilled, wins) =
    each((3800.0, true, 7), (3800.0, false, 0), (4400.0, true, 0), (4800.0, true, 0))
  saved = results(:orbit, (edit flight) => circle(edit flight, radius, 26, is_chilled: is_chilled))
  expect saved.count(count => count == 6) == wins
}

test "opening every valve empties the tank within a minute and a half" {
  var flight = Flight(each(Mission.all), 0)
  for pipe in Pipe.all { flight.press(pipe) }
  fly(edit flight, 90 * ticks_per_second)
  expect flight.plumbing.tank.left == 0 and flight.running.is_empty()
}

// These figures were taken before crates could be doused, which the autopilot never does.
test "a flight with no douse lands exactly as it always has" {
  (mission, expected) = each(
    (Mission.orbit, (3160, 23_260, 2_039_587_650, 178_970, 233_066)),
    (Mission.moon, (1580, 31_730, 1_588_048_069, 277_276, 334_690)),
    (Mission.mars, (1480, 30_599, 1_432_990_098, 313_347, 418_983)),
  )

  var flight = Flight(mission, 7)
  while not flight.has_landed() { fly_one_tick(edit flight) }
  expect expected
    == (
      flight.plumbing.tank.left,
      flight.cabin.air,
      flight.shield.tiles.sum(tile => tile.thickness),
      flight.cabin.crates.sum(crate => crate.temperature),
      flight.cabin.crates.sum(crate => crate.peak),
    )
}
