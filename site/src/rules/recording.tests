import ./units { flight_ticks }

type Reach = Int where -6000 <= it <= 6000
type Move = steer(Reach, Reach) | press(Pipe) | douse(Kind) | wait(u8)

fn fly(edit recording: Recording, moves: [Move]) {
  for move in moves {
    match move {
      :steer(x, y) => recording.steer(Point { x, y })
      :press(pipe) => recording.press(pipe)
      :douse(kind) => _ = recording.douse(kind)
      :wait(ticks) => for _ in 0..ticks { recording.advance() }
    }
  }
}

fn land(edit recording: Recording) {
  while not recording.flight.has_landed() { recording.advance() }
}

// The slow way to reach a moment, with no recorder: make the moves again, and stop at its tick.
fn flown_again(take flight: Flight, moves: [Move], tick: Int) -> Flight {
  for move in moves {
    if flight.tick == tick { break }
    match move {
      :steer(x, y) => flight.steer(Point { x, y })
      :press(pipe) => flight.press(pipe)
      :douse(kind) => _ = flight.douse(kind)
      :wait(ticks) => for _ in 0..min(Int(ticks), tick - flight.tick) { flight.advance() }
    }
  }

  while flight.tick < tick { flight.advance() }
  flight
}

test "each moment is what the same moves lead to" (
  mission: Mission,
  seed: Int,
  moves: List<Move>,
  early: u8,
) {
  set_time_limit(240s)
  var recording = Recording(mission, seed)
  fly(edit recording, moves)
  land(edit recording)
  recording.advance()
  expect recording.moments.size == flight_ticks + 1
  for tick in [0, Int(early), flight_ticks] {
    expect recording.moments[tick] == flown_again(Flight(mission, seed), moves, tick)
  }
}

test "taking over keeps the past, drops the later moves, and meets the same troubles" (
  mission: Mission,
  seed: Int,
  kept: List<Move>,
  dropped: List<Move>,
  fresh: List<Move>,
) {
  set_time_limit(240s)
  var straight = Recording(mission, seed)
  fly(edit straight, kept + [:wait(1)])
  if straight.flight.has_landed() { return }

  var practice = copy straight
  fly(edit practice, dropped)
  land(edit practice)
  practice.take_over(straight.flight.tick)
  fly(edit practice, fresh)
  land(edit practice)

  fly(edit straight, fresh)
  land(edit straight)
  expect practice == Recording { ..straight, is_practice: true }
}
