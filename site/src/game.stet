// The state of the game, and the clock that drives it.
import router
import ./draw/vector { Vector }
import ./rules/alerts { alerts_of }
import ./rules/flight { Flight }
import ./rules/pipes { Pipe }
import ./rules/point { Point }
import ./rules/units { ticks_per_second }

// A longer gap between frames is a stall, which shouldn't cost the player any shield.
const longest_frame_ms = 250.0

pub var flight = Flight(:orbit, choose_seed())
pub live alerts = alerts_of(@flight)

// How many seconds of the flight pass in each real one.
pub var pace = 3

// The part of a tick that has passed since the last whole one.
var ticks_owed = 0.0

// The rules move the hot spot once a tick. This is where it is in between, so that it glides.
pub live hot_spot = Vector.at(@flight.hot_spot).mix(Vector.at(@flight.next_hot_spot()), @ticks_owed)

// An address such as ?flight=7 always gives the same stowage and the same troubles.
fn choose_seed() -> Int {
  router.query("flight")?.to_int() else Random.below(1_000_000)
}

task fly {
  var last_frame = await Window.next_frame()
  while not @flight.has_landed() {
    now = await Window.next_frame()
    @ticks_owed += min(now - last_frame, longest_frame_ms) / 1000.0 * F64(@pace * ticks_per_second)
    last_frame = now
    while @ticks_owed >= 1.0 {
      @flight.advance()
      @ticks_owed -= 1.0
    }
  }
}

pub fn steer(aim: Point) { @flight.steer(aim) }

pub fn press(pipe: Pipe) { @flight.press(pipe) }
