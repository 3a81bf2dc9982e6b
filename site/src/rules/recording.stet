// A flight, with every moment that it has been through. A moment is the flight just as a tick left
// it, before any move that was made ahead of the next.
//
// The moments themselves are kept, and not the moves. So a replay works nothing out again, and can
// neither drift from the flight nor lag behind a drag.
import ./crate { Kind }
import ./flight { Flight }
import ./mission { Mission }
import ./pipes { Pipe }
import ./point { Point }

pub type Recording { pub readonly flight: Flight, pub readonly moments: List<Flight> }
  claim @moments.size == @flight.tick + 1
  claim every tick, moment in @moments { moment.tick == tick }

pub fn Recording.new(mission: Mission, seed: Int) -> Recording {
  claim identical(result.moments[0], result.flight) and result.flight.tick == 0

  flight = Flight(mission, seed)
  Recording { flight, moments: [flight] }
}

pub fn Recording.steer(edit self, aim: Point) {
  claim identical(self, Recording { ..old self, flight: @flight })

  @flight.steer(aim)
}

pub fn Recording.press(edit self, pipe: Pipe) {
  claim identical(self, Recording { ..old self, flight: @flight })

  @flight.press(pipe)
}

pub fn Recording.advance(edit self) {
  // The new moment is the flight as flown, and no earlier one changes.
  claim if old @flight.has_landed() {
    identical(self, old self)
  } else {
    identical(@moments, old @moments + [@flight])
  }

  if @flight.has_landed() { return }
  @flight.advance()
  @moments.push(@flight)
}

// The first moment at which a crate is lost, if there is one.
pub fn Recording.lost_at(self, kind: Kind) -> Int? {
  claim every tick, moment in @moments {
    moment.cabin.crates[Int(kind)].is_lost == (result is some(first) and tick >= first)
  }

  @moments.find_where(moment => moment.cabin.crates[Int(kind)].is_lost)
}
