// The guard against a double press. A button that starts the clock goes away at once, so the second
// half of a double press, its echo, would work whatever is then under the pointer or has the focus.
import ./game
import ./press { Control, Way }

// The two halves of a double press are at most this far apart.
const echo_ms = 500.0
const echo_pixels = 30.0

data Lift { x: F64, y: F64, time: F64 }

// Where a pointer was last let go while the clock was stopped.
var lift_before_flight: Lift? = none

// When Enter or Space last ended a pause, and whether the latest press of one came too soon after.
var key_start_time: F64? = none
var is_dropping_key = false

// Every press of a control comes through here, and `act` is what that control does.
pub fn guard(control: Control, way: Way, event: PointerEvent, act: fn()) {
  match (control, way) {
    (:button, _) => watch_button(way, event, act)

    // `drop_key_echo` has dealt with a key already. A gauge still judges one by its place, which a
    // browser gives as the window's corner. README.md has that as a known limit.
    (:valve, :key) => act()
    else => if not is_echo(event) { act() }
  }
}

// A button's press is never an echo here, since two quick steps of a replay are both meant. But it
// may be the first half of a double press.
fn watch_button(way: Way, event: PointerEvent, act: fn()) {
  // The page hears this lift only after the button has, when the clock may be running.
  if way == :lift { note_lift(event) }
  was_paused = game.phase == :paused
  act()
  if way == :key and was_paused and game.phase == :flying { @key_start_time = event.time_stamp }
}

// The page calls this for every pointer, since a click outside the help starts the clock too.
pub fn note_lift(event: PointerEvent) {
  if game.phase == :flying { return }
  @lift_before_flight = Lift { x: event.client_x, y: event.client_y, time: event.time_stamp }
}

// A drag isn't a press, so steering asks this itself.
pub fn is_echo(event: PointerEvent) -> Bool {
  lift = @lift_before_flight else return false
  event.time_stamp - lift.time < echo_ms
    and (event.client_x - lift.x).hypot(event.client_y - lift.y) < echo_pixels
}

// The help gives the focus back to the control that had it. This stops an echo of Enter or Space
// from clicking that, however long it's held.
pub fn drop_key_echo(event: KeyEvent) {
  if event.key is not "Enter" | " " { return }
  if not event.repeat {
    @is_dropping_key = @key_start_time is some(time) and event.time_stamp - time < echo_ms
  }

  if @is_dropping_key { event.prevent_default() }
}
