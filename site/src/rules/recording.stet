// A flight, with every moment that it has been through. A moment is the flight just as a tick left
// it, before any move that was made ahead of the next.
//
// The moments themselves are kept, and not the moves. So a replay works nothing out again, and can
// neither drift from the flight nor lag behind a drag.
import ./crate { Kind }
import ./douse { Outcome }
import ./flight { Flight }
import ./flight_spec { differs_only_by_moves, has_felt_its_trouble, has_same_troubles }
import ./four_rules { keeps_the_rules }
import ./mission { Mission }
import ./pipes { Pipe }
import ./point { Point }

pub type Recording {
  pub readonly flight: Flight,
  pub readonly moments: List<Flight>,
  pub readonly is_practice: Bool = false,
}
  claim @moments.size == @flight.tick + 1
  claim every tick, moment in @moments { moment.tick == tick }
  claim differs_only_by_moves(@flight, @moments[@flight.tick])
  // However often it's taken over, it's one flight from 9:00, which keeps the four rules
  // throughout.
  claim every moment in @moments { has_same_troubles(@flight, moment) }
  claim every tick in 1..@moments.size { keeps_the_rules(@moments[tick], @moments[tick - 1]) }
  // A replay's marks rely on each trouble showing in its own moment.
  claim every tick in 1..@moments.size { has_felt_its_trouble(@moments[tick]) }

pub fn Recording.new(mission: Mission, seed: Int) -> Recording {
  claim identical(result.moments[0], result.flight) and result.flight.tick == 0
  claim not result.is_practice

  flight = Flight(mission, seed)
  Recording { flight, moments: [flight] }
}

pub fn Recording.steer(edit self, aim: Point) {
  claim identical(self, Recording { ..old self, flight: @flight })
  claim @flight.plumbing.tank == old @flight.plumbing.tank and @flight.cabin == old @flight.cabin

  @flight.steer(aim)
}

pub fn Recording.press(edit self, pipe: Pipe) {
  claim identical(self, Recording { ..old self, flight: @flight })
  claim @flight.plumbing.tank == old @flight.plumbing.tank and @flight.cabin == old @flight.cabin

  @flight.press(pipe)
}

pub fn Recording.douse(edit self, kind: Kind) -> Outcome {
  claim identical(self, Recording { ..old self, flight: @flight })
  claim result == :doused or identical(self, old self)

  @flight.douse(kind)
}

pub fn Recording.advance(edit self) {
  // The new moment is the flight as flown, and no earlier one changes.
  claim if old @flight.has_landed() {
    identical(self, old self)
  } else {
    identical(@moments, old @moments + [@flight])
  }

  claim @is_practice == old @is_practice

  if @flight.has_landed() { return }
  @flight.advance()
  @moments.push(@flight)
}

// Goes back to a moment before the landing, to fly on from there as practice.
pub fn Recording.take_over(edit self, tick: Size) {
  require tick < @moments.size and not @moments[tick].has_landed()
  claim @is_practice
  claim identical(@flight, old @moments[tick])
  claim every earlier in 0..=tick { identical(@moments[earlier], old @moments[earlier]) }

  @moments.truncate(tick + 1)
  @flight = @moments[tick]
  @is_practice = true
}

// The first moment at which a crate is lost, if there is one.
pub fn Recording.lost_at(self, kind: Kind) -> Int? {
  claim every tick, moment in @moments {
    moment.crate(kind).is_lost() == (result is some(first) and tick >= first)
  }

  @moments.find_where(moment => moment.crate(kind).is_lost())
}
