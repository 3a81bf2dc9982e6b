import ./flying { Move, fly_on, make_moves }
import ./units { flight_ticks }

// The slow way to reach a moment, with no recorder: make the moves again, and stop at its tick.
fn flown_again(take flight: Flight, moves: [Move], tick: Int) -> Flight {
  for move in moves {
    if flight.tick == tick { break }
    match move {
      :steer(x, y) => flight.steer(Point { x, y })
      :press(pipe) => flight.press(pipe)
      :douse(kind) => _ = flight.douse(kind)
      :wait(ticks) => for _ in 0..min(Int(ticks), tick - flight.tick) { flight.advance() }
    }
  }

  while flight.tick < tick { flight.advance() }
  flight
}

test "each moment is what the same moves lead to" (
  mission: Mission,
  seed: Int,
  moves: List<Move>,
  early: u8,
) {
  set_time_limit(240s)
  var recording = Recording(mission, seed)
  fly_on(edit recording, moves)
  recording.advance()
  expect recording.moments.size == flight_ticks + 1
  for tick in [0, Int(early), flight_ticks] {
    expect recording.moments[tick] == flown_again(Flight(mission, seed), moves, tick)
  }
}

test "taking over keeps the past, drops the later moves, and meets the same troubles" (
  mission: Mission,
  seed: Int,
  kept: List<Move>,
  dropped: List<Move>,
  fresh: List<Move>,
) {
  set_time_limit(240s)
  var straight = Recording(mission, seed)
  make_moves(edit straight, kept + [:wait(1)])
  if straight.flight.has_landed() { return }

  var practice = copy straight
  fly_on(edit practice, dropped)
  practice.take_over(straight.flight.tick)
  fly_on(edit practice, fresh)

  fly_on(edit straight, fresh)
  expect practice == Recording { ..straight, is_practice: true }
}
