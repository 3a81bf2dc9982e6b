// Puts the pictures together.
import browser
import ../rules/flight { Flight }
import ../rules/units { flight_ticks }
import ./brush { Pen }
import ./fire { Fire }
import ./frame { Frame }
import ./pipework { draw_pipes }
import ./sights { draw_sights }
import ./sky { draw_sky }
import ./tiles { draw_hot_shield }
import ./vector { Vector }

pub fn draw_reentry(pen: Pen, frame: Frame, flight: Flight, hot_spot: Vector) {
  fire = Fire { hot_spot, strength: F64(flight.fire()) / 100.0, time: frame.time }
  draw_sky(pen, frame, F64(flight.tick) / F64(flight_ticks))
  fire.draw_wake(pen)
  fire.draw_hull(pen)
  draw_hot_shield(pen, flight.shield)
  fire.draw_blaze(pen, flight.shield)
  draw_pipes(pen, flight, frame.time)
  draw_sights(pen, flight, hot_spot)
}
