// The canvas that lies behind every screen, and is painted each frame.
import browser
import page
import ../draw/brush { Pen }
import ../draw/frame { Frame, stage_span }
import ../draw/scene
import ../draw/vector { Vector }
import ../game

// A denser screen than this costs more to fill than it gains in sharpness.
const highest_density = 2.0

pub view Backdrop() {
  <canvas
    role="img"
    aria-label="The capsule's heat shield"
    on.mount={await animate(element)}
  ></canvas>
}

fn animate(canvas: HTMLCanvasElement) {
  pen = canvas.get_context("2d") else return
  loop {
    now = await Window.next_frame()
    is_calm = Window.matches_media("(prefers-reduced-motion: reduce)")
    frame = fit_to_stage(pen, if is_calm { 0.0 } else { now / 1000.0 }) else continue
    scene.draw_reentry(pen, frame, game.flight, game.hot_spot)
  }
}

// Sizes the canvas, and sets its pen to draw in the shield's units, from the middle of the stage.
fn fit_to_stage(pen: Pen, time: F64) -> Frame? {
  (whole, stage) = (try page.rect("canvas"), try page.rect("#stage"))
  if stage.width < 1.0 { return none }
  density = min(window.device_pixel_ratio, highest_density)
  size = Vector { x: whole.width, y: whole.height }
  resize(pen.canvas, size * density)

  scale = stage.width / stage_span
  center = Vector {
    x: stage.x - whole.x + stage.width / 2.0,
    y: stage.y - whole.y + stage.height / 2.0,
  }

  pen.set_transform(scale * density, 0, 0, scale * density, center.x * density, center.y * density)
  pen.line_cap = :round
  pen.line_join = :round
  Frame { corner: center / -scale, size: size / scale, time }
}

fn resize(canvas: HTMLCanvasElement, pixels: Vector) {
  (width, height) = (pixels.x.to_int_clamped(1, 16_384), pixels.y.to_int_clamped(1, 16_384))
  if canvas.width != width { canvas.width = width }
  if canvas.height != height { canvas.height = height }
}
