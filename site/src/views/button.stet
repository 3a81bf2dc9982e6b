// Every control is drawn by one of these, since a bare <button> misses a tap while another finger
// is down.
import ../double_press
import ../press { Presses, Way }

pub view Button(on.press, children: view(), ...button) {
  var presses = Presses(:button)

  <Pressable ... presses={edit @presses} on.press={on.press()}>children()</Pressable>
}

// A gauge or a valve draws this itself, with its own kind of presses.
pub view Pressable(edit presses: Presses, on.press, children: view(), ...button) {
  fn complete(way: Way?, event: PointerEvent) {
    double_press.guard(@presses.control, way else return, event, () => on.press())
  }

  <button
    ...
    on.pointerdown={@presses.begin(event)}
    on.pointerup={complete(@presses.lift(event, press.is_crowded), event)}
    on.pointercancel={@presses.abandon(event)}
    on.click={complete(@presses.click(event), event)}
  >
    children()
  </button>
}
