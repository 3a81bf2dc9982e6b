// Puts the pictures together.
import browser
import ../rules/flight { Flight }
import ./brush { Pen }
import ./frame { Frame }
import ./pipework { draw_pipes }
import ./sights { draw_sights }
import ./tiles { draw_hot_shield }
import ./vector { Vector }

pub fn draw_reentry(pen: Pen, frame: Frame, flight: Flight, hot_spot: Vector) {
  pen.fill_style = "#05060f"
  frame.fill(pen)
  draw_hot_shield(pen, flight.shield)
  draw_pipes(pen, flight, frame.time)
  draw_sights(pen, flight, hot_spot)
}
