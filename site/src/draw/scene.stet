// Puts the pictures of the reentry together.
import browser
import ../rules/flight { Flight }
import ../rules/units { flight_ticks }
import ./brush { Pen }
import ./fire { Fire }
import ./frame { Frame }
import ./pipework { draw_pipes }
import ./sights { draw_crack_beacons, draw_sights }
import ./sky { draw_sky }
import ./tiles { draw_hot_shield }
import ./vector { Vector }

fn fire_of(frame: Frame, flight: Flight, hot_spot: Vector) -> Fire {
  Fire { hot_spot, strength: F64(flight.fire()) / 100.0, time: frame.time }
}

pub fn draw_surroundings(pen: Pen, frame: Frame, flight: Flight, hot_spot: Vector) {
  draw_sky(pen, frame, F64(flight.tick) / F64(flight_ticks))
  fire_of(frame, flight, hot_spot).draw_wake(pen)
}

pub fn draw_capsule(pen: Pen, frame: Frame, flight: Flight, hot_spot: Vector) {
  fire = fire_of(frame, flight, hot_spot)
  fire.draw_hull(pen)
  draw_hot_shield(pen, flight.shield)
  fire.draw_blaze(pen, flight.shield)
  draw_pipes(pen, flight, frame.time)
  draw_crack_beacons(pen, flight.shield, frame.time)
  draw_sights(pen, flight, hot_spot)
}
