// Space, and the Earth that rises to meet the capsule. `progress` runs from 0 to 1 over the flight.
import browser
import math { tau }
import ./brush { Pen, fill_circle, fraction, glow, noise, rings, trace_circle }
import ./color { Color }
import ./frame { Frame }
import ./vector { Vector }

const earth_radius = 42_000.0

const ocean_to_space = [
  (0.0, "#051229"), (0.62, "#0e3566"), (0.77, "#2f7cc4"),
  (0.8, "#a8dcff"), (0.84, "#3b7fe080"), (1.0, "#2030a000"),
]

pub fn draw_sky(pen: Pen, frame: Frame, progress: F64) {
  daylight = progress * progress * progress
  frame.wash(pen, [
    Color(0x03040c).mix(Color(0x123563), daylight),
    Color(0x0f0e2a).mix(Color(0x3a7ab8), daylight),
  ])
  for star in 0..130 {
    place = frame.place(noise(star, 1), fraction(noise(star, 2) - frame.time * 0.004))
    fill_circle(
      pen,
      place,
      8.0 + 16.0 * noise(star, 3),
      Color(0xdfe6ff).css(noise(star, 4) - daylight),
    )
  }

  draw_earth(pen, Vector { x: -9000.0, y: earth_radius + 2000.0 - 3600.0 * progress }, frame.time)
}

fn draw_earth(pen: Pen, center: Vector, time: F64) {
  trace_circle(pen, center, earth_radius + 1500.0)
  pen.fill_style = rings(pen, center, earth_radius - 6000.0, earth_radius + 1500.0, ocean_to_space)
  pen.fill()
  for cloud in 0..60 { draw_cloud(pen, center, cloud, time) }
}

// A cloud shrinks and flattens as it slides away toward the horizon.
fn draw_cloud(pen: Pen, earth: Vector, cloud: Int, time: F64) {
  nearness = fraction(noise(cloud, 5) - time * 0.015)
  pen.save()
  pen.translate(earth.x, earth.y)
  pen.rotate((noise(cloud, 6) - 0.2) * tau / 8.0)
  pen.translate(0, 200.0 + 8000.0 * nearness * nearness - earth_radius)
  pen.scale(1, 0.06 + 0.26 * nearness)
  glow(
    pen,
    Vector {},
    500.0 + 2600.0 * nearness * noise(cloud, 7),
    Color(0xe8f3ff),
    1.8 * nearness * (1.0 - nearness),
  )
  pen.restore()
}
