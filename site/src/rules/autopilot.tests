// These keep the game worth playing: care is rewarded, and no one trick wins.
import ./mission { Mission }

// How many crates a way of flying saves, on each of eight flights.
fn results(mission: Mission, pilot: fn(edit Flight)) -> List<Int> {
  List.filled_by(8, seed => {
    var flight = Flight(mission, seed)
    while not flight.has_landed() { pilot(edit flight) }
    flight.cabin.saved_count()
  })
}

test "a careful pilot can save everything, and always saves most" {
  saved = results(each(Mission.all), fly_one_tick)
  expect saved.has(6) and saved.all(count => count >= 4)
}

test "doing nothing loses everything" {
  expect results(each(Mission.all), (edit flight) => flight.advance()).sum() == 0
}

test "neither rolling nor coolant is enough alone" {
  is_rolling = each(false, true)
  saved = results(each(Mission.all), (edit flight) => {
    if flight.tick % ticks_between_looks == 0 {
      if is_rolling { flight.steer(freshest_place(flight)) } else { set_valves(edit flight) }
    }

    flight.advance()
  })

  expect not saved.has(6)
}

test "opening every valve empties the tank within a minute and a half" {
  var flight = Flight(each(Mission.all), 0)
  for pipe in Pipe.all { flight.press(pipe) }
  for _ in 0..90 * ticks_per_second { flight.advance() }
  expect flight.plumbing.tank.left == 0 and flight.running.is_empty()
}
