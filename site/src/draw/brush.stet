// The few strokes that every picture is made of.
import browser
import math { tau }
import ./color { Color }
import ./vector { Vector }

pub type Pen = CanvasRenderingContext2D

// A number from 0 to 1 that looks random, but is the same in every frame. Sparks, stars and scars
// are all placed by it, so the pictures need no state.
pub fn noise(index: Int, salt: Int) -> F64 {
  fraction((F64(index) * 12.9898 + F64(salt) * 78.233).sin() * 43758.5453)
}

pub fn fraction(number: F64) -> F64 { number - number.floor() }

pub fn trace_line(pen: Pen, points: [Vector]) {
  pen.begin_path()
  for point in points { pen.line_to(point.x, point.y) }
}

pub fn trace_circle(pen: Pen, center: Vector, radius: F64) {
  pen.begin_path()
  pen.arc(center.x, center.y, radius, 0, tau)
}

pub fn stroke(pen: Pen, color: Str, width: F64) {
  pen.stroke_style = color
  pen.line_width = width
  pen.stroke()
}

pub fn stroke_dashed(pen: Pen, color: Str, width: F64, dashes: [F64], offset: F64 = 0.0) {
  pen.save()
  pen.set_line_dash(dashes)
  pen.line_dash_offset = offset
  stroke(pen, color, width)
  pen.restore()
}

pub fn draw_line(pen: Pen, points: [Vector], color: Str, width: F64) {
  trace_line(pen, points)
  stroke(pen, color, width)
}

pub fn fill_shape(pen: Pen, corners: [Vector], color: Str) {
  trace_line(pen, corners)
  pen.close_path()
  pen.fill_style = color
  pen.fill()
}

pub fn fill_circle(pen: Pen, center: Vector, radius: F64, color: Str) {
  trace_circle(pen, center, radius)
  pen.fill_style = color
  pen.fill()
}

// A light that fades to nothing at `radius`.
pub fn glow(pen: Pen, center: Vector, radius: F64, color: Color, strength: F64) {
  light = pen.create_radial_gradient(center.x, center.y, 0, center.x, center.y, radius)
  light.add_color_stop(0, color.css(strength))
  light.add_color_stop(0.5, color.css(strength * 0.36))
  light.add_color_stop(1, color.css(0.0))
  trace_circle(pen, center, radius)
  pen.fill_style = light
  pen.fill()
}

// A paint whose colors blend outward between two radii. Each stop is a share of the way, and a
// color.
pub fn rings(
  pen: Pen,
  center: Vector,
  inner: F64,
  outer: F64,
  stops: [(F64, Str)],
) -> CanvasGradient {
  paint = pen.create_radial_gradient(center.x, center.y, inner, center.x, center.y, outer)
  for (share, color) in stops { paint.add_color_stop(share, color) }
  paint
}
