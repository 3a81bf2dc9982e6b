// The ocean at dawn, where the capsule comes down.
import browser
import ./brush { Pen, draw_line, fill_circle, fill_shape, glow, noise }
import ./color { Color }
import ./frame { Frame }
import ./vector { Vector }

const horizon = 1900.0
const sun = Vector { x: 3900.0, y: horizon - 260.0 }

const ship = [
  (-520, -110), (-200, -110), (-180, -250), (20, -250), (40, -420), (70, -420), (100, -110),
  (560, -130), (440, 20), (-470, 20),
]

pub fn draw_dawn(pen: Pen, frame: Frame) {
  sky = Frame { ..frame, size: Vector { x: frame.size.x, y: horizon + 50.0 - frame.corner.y } }
  sky.wash(pen, [Color(0x172a58), Color(0x40609c), Color(0xb592ac), Color(0xffc98c)])
  glow(pen, sun, 5200.0, Color(0xffd9a0), 0.8)
  fill_circle(pen, sun, 520.0, "#fff5da")
  for cloud in 0..22 {
    draw_cloud(pen, sky.place(noise(cloud, 1), 0.2 + 0.72 * noise(cloud, 2)), noise(cloud, 3))
  }
}

pub fn draw_sea(pen: Pen, frame: Frame) {
  frame.wash(pen, [Color(0x6f86a8), Color(0x1d4a72), Color(0x0a2140)], top: horizon)
  fill_shape(
    pen,
    ship.map(((x, y)) => Vector { x: F64(x) - 4300.0, y: F64(y) + horizon }),
    "#3a4166",
  )
  for wave in 0..170 { draw_wave(pen, frame, wave) }
}

fn draw_cloud(pen: Pen, place: Vector, size: F64) {
  pen.save()
  pen.translate(place.x, place.y)
  pen.scale(1, 0.1)
  glow(pen, Vector {}, 1800.0 + 2800.0 * size, Color(0xffd8cc), 0.5)
  pen.restore()
}

// Every third wave lies in the sun's path, and glitters.
fn draw_wave(pen: Pen, frame: Frame, wave: Int) {
  nearness = noise(wave, 4).powi(2)
  is_sunlit = wave % 3 == 0
  swell = (frame.time * 1.2 + F64(wave)).sin()
  x = if is_sunlit {
    sun.x + (noise(wave, 5) - 0.5) * (800.0 + 2600.0 * nearness)
  } else {
    frame.place(noise(wave, 5), 0.0).x
  }

  middle = Vector { x: x + 120.0 * nearness * swell, y: horizon + 40.0 + 5200.0 * nearness }
  half = Vector { x: 90.0 + 420.0 * nearness }
  color = Color(0xffe6c0).css((if is_sunlit { 0.4 } else { 0.1 }) * (1.0 + 0.7 * swell))
  draw_line(pen, [middle - half, middle + half], color, 16.0 + 36.0 * nearness)
}
