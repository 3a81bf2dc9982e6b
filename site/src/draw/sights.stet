// The marks that help the player steer.
import browser
import math { tau }
import ../rules/flight { Flight, safe_roll }
import ../rules/honeycomb { centers }
import ../rules/shield { Shield }
import ./brush { Pen, fill_circle, fraction, stroke, stroke_dashed, trace_circle, trace_line }
import ./color { Color }
import ./vector { Vector }

pub fn draw_sights(pen: Pen, flight: Flight, hot_spot: Vector) {
  trace_circle(pen, Vector {}, F64(safe_roll))
  dots = [1.0, tau * F64(safe_roll) / 80.0 - 1.0]
  (color, width) = if flight.overhang() > 0 { ("#ffd23c", 140.0) } else { ("#fff6e6", 96.0) }
  stroke_dashed(pen, "#0d0810e6", width + 70.0, dots)
  stroke_dashed(pen, color, width, dots)

  aim = Vector.at(flight.aim)
  trace_line(pen, [hot_spot, aim])
  stroke_dashed(pen, "#ffffffc0", 36.0, [70.0, 110.0])
  fill_circle(pen, aim, 80.0, "#fff")
  stroke(pen, "#00000090", 26.0)

  for quarter in 0..4 {
    middle = (F64(quarter) + 0.5) * tau / 4.0
    pen.begin_path()
    pen.arc(hot_spot.x, hot_spot.y, 680, middle - 0.5, middle + 0.5)
    stroke(pen, "#40100070", 100.0)
    stroke(pen, "#fff", 46.0)
  }
}

// Rings close in on each open crack, which would otherwise be easy to miss.
pub fn draw_crack_beacons(pen: Pen, shield: Shield, time: F64) {
  closing = fraction(time + 0.8)
  for id, tile in shield.tiles {
    if not tile.is_cracked() { continue }
    trace_circle(pen, Vector.at(centers[id]), 1200.0 - 700.0 * closing)
    stroke(pen, Color(0xfff06a).css(closing), 60.0)
  }
}
