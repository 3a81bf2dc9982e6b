// The canvas fills the page, and the shield is drawn wherever the layout has put the stage.
import browser
import ./brush { Pen }
import ./vector { Vector }

// The stage is a square, which is this many of the shield's units across.
pub const stage_span = 11_400.0

// The canvas's corner and size, in the shield's units, and the seconds that animations have run.
pub data Frame { corner: Vector, size: Vector, time: F64 }

// A place on the canvas, given as shares of its width and height.
pub fn Frame.place(self, across: F64, down: F64) -> Vector {
  @corner + Vector { x: @size.x * across, y: @size.y * down }
}

pub fn Frame.fill(self, pen: Pen) { pen.fill_rect(@corner.x, @corner.y, @size.x, @size.y) }

// How far across or down the stage a coordinate is, for things that lie over the canvas.
pub fn stage_percent(coordinate: F64) -> F64 { 50.0 + 100.0 * coordinate / stage_span }
