// Puts the pictures together.
import browser
import ../rules/flight { Flight }
import ./brush { Pen }
import ./frame { Frame }
import ./tiles { draw_hot_shield }

pub fn draw_reentry(pen: Pen, frame: Frame, flight: Flight) {
  pen.fill_style = "#05060f"
  frame.fill(pen)
  draw_hot_shield(pen, flight.shield)
}
