// The plasma around the capsule. None of it changes the flight.
import browser
import math { tau }
import ../rules/honeycomb { centers }
import ../rules/shield { Shield }
import ../rules/tile { charring_point }
import ./brush {
  Pen, draw_line, fill_circle, fraction, glow, noise, rings, stroke, trace_circle, trace_line,
}
import ./color { Color }
import ./tiles { rim_radius }
import ./vector { Vector }

const tongue_count = 110
const plasma = [(0.0, "#ff8a3070"), (0.16, "#ff4a1858"), (0.5, "#e0287048"), (1.0, "#7a30e010")]
const shock = [(0.0, "#ff602000"), (0.5, "#ff8a3090"), (0.58, "#ffe0a0e0"), (1.0, "#ff602000")]

// Turning by this again and again spreads things evenly around a circle.
const golden_angle = 2.39996

// `strength` runs from 0 to 1.
pub data Fire { hot_spot: Vector, strength: F64, time: F64 }

// The capsule leans into the hot spot, so its body and its wake swing out the other way.
fn Fire.lean(self) -> Vector { Vector { x: 500.0, y: -500.0 } - @hot_spot * 0.3 }

pub fn Fire.draw_wake(self, pen: Pen) {
  pen.save()
  glow(pen, @lean() * 2.0, 13_000.0, Color(0x8a1a70), @strength)
  pen.global_alpha = min(@strength * 3.0, 1.0)
  pen.fill_style = rings(pen, Vector {}, rim_radius, rim_radius + @reach(), plasma)
  for tongue in 0..tongue_count {
    // The first half are painted plainly, so that the Earth's blue doesn't bleach the rest.
    if tongue == tongue_count / 2 { pen.global_composite_operation = :lighter }
    trace_line(pen, @tongue_edge(tongue, -1.0) + @tongue_edge(tongue, 1.0).reversed())
    pen.fill()
  }

  pen.restore()
}

fn Fire.reach(self) -> F64 { 1200.0 + 7000.0 * @strength }

// One side of a tongue of flame, from the rim to its tip. Ripples run along it, away from the
// shield.
fn Fire.tongue_edge(self, tongue: Int, side: F64) -> List<Vector> {
  length = @reach() * (0.12 + 0.5 * noise(tongue, 1) * noise(tongue, 2))
  phase = F64(tongue) - @time * (7.0 + 6.0 * noise(tongue, 3))
  wind = @lean() * (900.0 / max(@lean().length(), 700.0))
  List.filled_by(13, step => {
    along = F64(step) / 12.0
    ripple = 0.03 * along * (phase + along * length / 420.0).sin()
    angle = F64(tongue) * golden_angle + ripple + side * 0.16 * (1.0 - along).powi(2)
    sweep = along * length / 1700.0
    Vector.polar(angle, rim_radius + along * length) + wind * (sweep + 0.3 * sweep * sweep)
  })
}

// The hull is a cone, drawn as a stack of rings from the far end to the shield.
pub fn Fire.draw_hull(self, pen: Pen) {
  for ring in reverse 1..=6 {
    depth = F64(ring) / 6.0
    metal = Color(0x6b6678).mix(Color(0xb0603c), @strength).mix(Color(0x1c1426), 0.2 + depth * 0.7)
    fill_circle(pen, @lean() * depth, rim_radius - 700.0 * depth, metal.css())
    stroke(pen, (metal * 1.35).css(), 20.0)
  }
}

pub fn Fire.draw_blaze(self, pen: Pen, shield: Shield) {
  pen.save()
  pen.global_composite_operation = :lighter
  glow(pen, @hot_spot, 3600.0, Color(0xff6a28), 0.5 * @strength)
  glow(pen, @hot_spot, 1500.0, Color(0xffc070), 0.2 + 0.2 * @strength)
  for streak in 0..70 { @draw_streak(pen, streak) }
  for id, tile in shield.tiles {
    if tile.temperature <= charring_point or tile.is_burned_through() { continue }
    for spark in 0..3 { @draw_spark(pen, Vector.at(centers[id]), id * 3 + spark) }
  }

  @draw_shock(pen)
  pen.restore()
}

// The bright ring where the shock wave wraps around the rim.
fn Fire.draw_shock(self, pen: Pen) {
  pen.save()
  pen.global_alpha = @strength
  trace_circle(pen, Vector {}, rim_radius - 60.0)
  pen.stroke_style = rings(pen, Vector {}, rim_radius - 560.0, rim_radius + 440.0, shock)
  pen.line_width = 1000
  pen.stroke()
  pen.restore()
}

fn Fire.draw_streak(self, pen: Pen, streak: Int) {
  age = @time * (0.7 + 0.6 * noise(streak, 4)) + noise(streak, 5)
  (angle, travel) = (noise(streak, age.to_int_clamped(0, 1_000_000)) * tau, fraction(age))
  ends = [travel * 0.7, travel].map(
    along => @hot_spot + Vector.polar(angle, 800.0 + 7000.0 * along * along)
  )
  draw_line(pen, ends, Color(0xffb070).css(0.5 * @strength * travel * (1.0 - travel)), 34.0)
}

// A fleck of a charring tile, blown away from the hot spot.
fn Fire.draw_spark(self, pen: Pen, tile: Vector, spark: Int) {
  age = @time * (0.8 + noise(spark, 6)) + noise(spark, 7)
  start = tile + Vector.polar(noise(spark, age.to_int_clamped(0, 1_000_000)) * tau, 380.0)
  (heading, travel) = ((start - @hot_spot).with_length(5200.0), fraction(age))
  ends = [travel * 0.95, travel].map(along => start + heading * (along * along))
  draw_line(pen, ends, Color(0xffe2a0).css(1.0 - travel), 30.0)
}
