// Turns drags and arrow keys into an aim for the hot spot.
import page
import ./double_press
import ./draw/frame { stage_span }
import ./game
import ./on_screen
import ./rules/point { Point }

// How far ahead of the hot spot an arrow key puts the aim.
const lead = 400

var held_arrows = Set<Point>()

// The pointers that are dragging the fire. The latest one steers.
var dragging = List<Int>()

pub table arrow(key: Str) -> Point? {
  "ArrowLeft"  => Point { x: -lead }
  "ArrowRight" => Point { x: lead }
  "ArrowUp"    => Point { y: -lead }
  "ArrowDown"  => Point { y: lead }
  else         => none
}

// Where the pointer is on the shield.
pub fn place_of(event: PointerEvent) -> Point {
  stage = page.rect("#stage") else panic("every screen has a stage")
  Point {
    x: from_middle((event.client_x - stage.x) / stage.width),
    y: from_middle((event.client_y - stage.y) / stage.height),
  }
}

fn from_middle(share: F64) -> Int {
  ((share - 0.5) * stage_span).round().to_int_clamped(-99_999, 99_999)
}

fn aim_at(event: PointerEvent) {
  if not double_press.is_echo(event) { game.steer(place_of(event)) }
}

pub fn grab(event: PointerEvent) {
  if event.button == 0 { begin_drag(event) }
}

pub fn begin_drag(event: PointerEvent) {
  @dragging.push(event.id)
  aim_at(event)
}

pub fn drag(event: PointerEvent) {
  if @dragging.last() == event.id { aim_at(event) }
}

pub fn let_go(event: PointerEvent) { @dragging.retain(id => id != event.id) }

pub fn hold_key(event: KeyEvent) {
  if game.phase != :flying or event.alt or event.ctrl or event.meta { return }
  @held_arrows.add(arrow(event.key) else return)
  event.prevent_default()
  follow_arrows()
}

pub fn release_key(event: KeyEvent) { @held_arrows.swap_remove(arrow(event.key) else return) }

fn follow_arrows() {
  var aim = on_screen.flight.hot_spot
  for step in @held_arrows { aim = Point { x: aim.x + step.x, y: aim.y + step.y } }
  game.steer(aim)
}

task keep_following_arrows {
  run while @held_arrows.size > 0

  loop {
    _ = await Window.next_frame()
    follow_arrows()
  }
}

// A key or a button that's let go in another window is never reported. Going there pauses the game.
task release_everything {
  restart on game.phase

  @held_arrows = Set()
  @dragging = []
}
