// Ways to fly by the rules alone, which the tests share.
import ./crate { Kind }
import ./flight { Flight }
import ./mission { Mission }
import ./pipes { Pipe }
import ./point { Point }
import ./recording { Recording }

// The page reports a drag from as far off as this.
pub type Reach = Int where -99_999 <= it <= 99_999
pub type Move = steer(Reach, Reach) | press(Pipe) | douse(Kind) | wait(u8)

pub fn fly(edit flight: Flight, ticks: Int) {
  for _ in 0..ticks { flight.advance() }
}

pub fn make_moves(edit recording: Recording, moves: [Move]) {
  for move in moves {
    match move {
      :steer(x, y) => recording.steer(Point { x, y })
      :press(pipe) => recording.press(pipe)
      :douse(kind) => _ = recording.douse(kind)
      :wait(ticks) => for _ in 0..ticks { recording.advance() }
    }
  }
}

// Makes these moves, and then touches nothing until the countdown reads these minutes and seconds.
pub fn fly_on(edit recording: Recording, moves: [Move], down_to: (Int, Int) = (0, 0)) {
  make_moves(edit recording, moves)
  while recording.flight.tick < 5 * (540 - 60 * down_to.0 - down_to.1) { recording.advance() }
}

// A flight that's untouched, but for these valves being open from the start.
pub fn flown(
  opened: [Pipe],
  down_to: (Int, Int) = (0, 0),
  mission: Mission = :orbit,
  seed: Int = 7,
) -> Recording {
  var recording = Recording(mission, seed)
  fly_on(edit recording, opened.map(pipe => Move.press(pipe)), down_to: down_to)
  recording
}
