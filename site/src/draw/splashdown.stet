// The capsule's last few seconds, under parachutes.
import browser
import math { pi, tau }
import ./brush { Pen, draw_line, fill_circle, fill_shape, noise, stroke }
import ./color { Color }
import ./vector { Vector }

pub const seconds_to_splash = 4.0
const waterline = 3700.0

pub fn draw_splashdown(pen: Pen, seconds: F64) {
  aloft = max(seconds_to_splash - seconds, 0.0)
  afloat = max(seconds - seconds_to_splash, 0.0)
  bob = 420.0 * (afloat * 5.0).sin() * (-1.5 * afloat).exp()

  // Whatever has sunk below the waterline is hidden.
  pen.save()
  pen.begin_path()
  pen.rect(-20_000, waterline - 40_000.0, 40_000, 40_000)
  pen.clip()
  pen.translate(-260.0 * aloft, waterline - 60.0 - 1050.0 * aloft + bob)
  pen.rotate(0.06 * (seconds * 1.9).sin())
  for side in [-1.0, 1.0, 0.0] { draw_parachute(pen, side, min(0.15 + seconds, 1.0), afloat) }
  draw_capsule(pen)
  pen.restore()
  if afloat > 0.0 { draw_splash(pen, afloat) }
}

fn draw_parachute(pen: Pen, side: F64, opened: F64, afloat: F64) {
  (width, skirt) = (1080.0 * opened / (1.0 + afloat), -3300.0 + 500.0 * afloat)
  pen.save()
  pen.global_alpha = max(1.0 - afloat / 2.0, 0.0)
  pen.translate(0, -1100)
  pen.rotate(0.56 * side * opened + 0.5 * afloat * afloat)
  for line in -3..=3 {
    draw_line(pen, [Vector {}, Vector { x: width * F64(line) / 3.0, y: skirt }], "#ffffff80", 12.0)
  }

  // Ever narrower domes, one over another, make the stripes.
  for stripe, share in [1.0, 0.88, 0.68, 0.43, 0.15] {
    pen.begin_path()
    pen.ellipse(0, skirt, width * share, 1000, 0, pi, tau)
    pen.fill_style = if stripe % 2 == 0 { "#f2602c" } else { "#fff3e4" }
    pen.fill()
  }

  pen.restore()
}

// A place on the capsule's cone. `across` runs from -1 to 1, and `up` from 0 to 1.
fn on_cone(across: F64, up: F64) -> Vector {
  Vector { x: across * (900.0 - 620.0 * up), y: -1100.0 * up }
}

fn draw_capsule(pen: Pen) {
  pen.begin_path()
  pen.ellipse(0, 0, 920, 240, 0, 0, tau)
  pen.fill_style = "#241714"
  pen.fill()
  for (from, color) in [(-1.0, "#9690a2"), (-0.4, "#cfc4c4"), (0.45, "#ffe8cc")] {
    fill_shape(
      pen,
      [on_cone(from, 0.0), on_cone(1.0, 0.0), on_cone(1.0, 1.0), on_cone(from, 1.0)],
      color,
    )
  }

  for scorch in 0..36 {
    across = F64(scorch) / 20.0 - 0.875
    tip = on_cone(across, 0.25 + 0.7 * noise(scorch, 1))
    fill_shape(pen, [on_cone(across - 0.125, 0.0), on_cone(across + 0.125, 0.0), tip], "#3a201466")
  }

  fill_circle(pen, on_cone(0.1, 0.62), 110.0, "#1b3050")
  stroke(pen, "#eee6dc", 34.0)
}

fn draw_splash(pen: Pen, afloat: F64) {
  for ring in 1..=3 {
    radius = 900.0 + 620.0 * F64(ring) * afloat.sqrt()
    pen.begin_path()
    pen.ellipse(0, waterline, radius, radius * 0.12, 0, -0.5, pi + 0.5)
    stroke(pen, Color(0xffffff).css(0.7 - afloat / 4.0), 70.0 / F64(ring))
  }

  for drop in 0..160 {
    across = 2.0 * noise(drop, 2) - 1.0
    height = (1200.0 + 3600.0 * noise(drop, 3) * across.abs() - 3000.0 * afloat) * afloat
    if height < 0.0 { continue }
    place = Vector { x: across * (900.0 + 1500.0 * afloat), y: waterline - height }
    fill_circle(pen, place, 16.0 + 56.0 * noise(drop, 4), "#f2faffc0")
  }
}
