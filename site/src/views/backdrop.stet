// The two canvases that lie behind every screen, and are painted each frame.
import browser
import page
import ../draw/brush { Pen }
import ../draw/frame { Frame, stage_span }
import ../draw/scars { draw_cold_shield }
import ../draw/scene
import ../draw/sea { draw_dawn, draw_sea }
import ../draw/splashdown { draw_splashdown }
import ../draw/vector { Vector }
import ../game
import ../inspection
import ../on_screen
import ../replay
import ../rules/units { ticks_per_second }

// The sky and the flames cover the screen many times over. They're much quicker to paint with few
// pixels, and the blur suits them.
table Layer | highest_density: F64 {
  soft      | 0.5
  sharp     | 2.0
}

pub view Backdrop() {
  <canvas id="soft" aria-hidden="true" on.mount={await animate(element, :soft)}></canvas>
  <canvas
    id="sharp"
    role="img"
    aria-label="The capsule"
    on.mount={await animate(element, :sharp)}
  ></canvas>
}

fn animate(canvas: HTMLCanvasElement, layer: Layer) {
  pen = canvas.get_context("2d") else return
  var time = 0.0
  loop {
    now = await Window.next_frame()
    is_still = game.phase == :paused or Window.matches_media("(prefers-reduced-motion: reduce)")
    if not is_still { time = animation_time(now) }
    frame = fit_to_stage(pen, layer, time) else continue
    frame.clear(pen)
    paint(pen, frame, layer)
  }
}

// In a replay the flames follow the flight's clock, as if at 3×, so a moment always looks the same.
fn animation_time(now: F64) -> F64 {
  if game.phase != :watching { return now / 1000.0 }
  replay.position / F64(3 * ticks_per_second)
}

fn paint(pen: Pen, frame: Frame, layer: Layer) {
  match (game.phase, layer) {
    (:descending | :recovered, :soft) => draw_dawn(pen, frame)
    (:descending, :sharp) => {
      draw_sea(pen, frame)
      draw_splashdown(pen, game.seconds_descending)
    }
    (:recovered, :sharp) => {
      draw_sea(pen, frame)
      draw_cold_shield(pen, on_screen.flight.shield, inspection.lens, inspection.tile)
    }
    (_, :soft) => scene.draw_surroundings(pen, frame, on_screen.flight, on_screen.hot_spot)
    (_, :sharp) => scene.draw_capsule(pen, frame, on_screen.flight, on_screen.hot_spot)
  }
}

// Sizes the canvas, and sets its pen to draw in the shield's units, from the middle of the stage.
fn fit_to_stage(pen: Pen, layer: Layer, time: F64) -> Frame? {
  (whole, stage) = (try page.rect("canvas"), try page.rect("#stage"))
  if stage.width < 1.0 { return none }
  density = min(window.device_pixel_ratio, layer.highest_density)
  size = Vector { x: whole.width, y: whole.height }
  resize(pen.canvas, size * density)

  scale = stage.width / stage_span
  center = Vector {
    x: stage.x - whole.x + stage.width / 2.0,
    y: stage.y - whole.y + stage.height / 2.0,
  }

  pen.set_transform(scale * density, 0, 0, scale * density, center.x * density, center.y * density)
  pen.line_cap = :round
  pen.line_join = :round
  Frame { corner: center / -scale, size: size / scale, time }
}

fn resize(canvas: HTMLCanvasElement, pixels: Vector) {
  (width, height) = (pixels.x.to_int_clamped(1, 16_384), pixels.y.to_int_clamped(1, 16_384))
  if canvas.width != width { canvas.width = width }
  if canvas.height != height { canvas.height = height }
}
