// The canvas fills the page, and the shield is drawn wherever the layout has put the stage.
import browser
import ./brush { Pen }
import ./color { Color }
import ./vector { Vector }

// The stage is a square, which is this many of the shield's units across.
pub const stage_span = 11_400.0

// The canvas's corner and size, in the shield's units, and the seconds that animations have run.
pub data Frame { corner: Vector, size: Vector, time: F64 }

// A place on the canvas, given as shares of its width and height.
pub fn Frame.place(self, across: F64, down: F64) -> Vector {
  @corner + Vector { x: @size.x * across, y: @size.y * down }
}

pub fn Frame.clear(self, pen: Pen) { pen.clear_rect(@corner.x, @corner.y, @size.x, @size.y) }

// Fills the canvas, or the part below `top`, with colors that blend from top to bottom.
pub fn Frame.wash(self, pen: Pen, colors: [Color], top: F64? = none) {
  (from, to) = (top else @corner.y, @corner.y + @size.y)
  blend = pen.create_linear_gradient(0, from, 0, to)
  for i, color in colors {
    blend.add_color_stop(F64(i) / F64(colors.size - 1), color.css())
  }

  pen.fill_style = blend
  pen.fill_rect(@corner.x, from, @size.x, to - from)
}

// How far across or down the stage a coordinate is, for things that lie over the canvas.
pub fn stage_percent(coordinate: F64) -> F64 { 50.0 + 100.0 * coordinate / stage_span }
