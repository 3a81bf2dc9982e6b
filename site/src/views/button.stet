// Every control is drawn by one of these, since a bare <button> misses a tap while another finger
// is down.
import ../press { Presses, Way }
import ../steering

// What a control is told of a press.
pub data Press { way: Way, event: PointerEvent }

pub view Button(on.press: Press, children: view(), ...button) {
  var presses = Presses(:button)

  <Pressable ... presses={edit @presses} on.press={on.press(value)}>children()</Pressable>
}

// A gauge or a valve draws this itself, with its own kind of presses.
pub view Pressable(edit presses: Presses, on.press: Press, children: view(), ...button) {
  fn complete(way: Way?, event: PointerEvent) {
    completed = way else return

    // The press may start the clock, and it would then be too late to note this.
    if completed == :lift { steering.note_lift(event) }
    on.press(Press { way: completed, event })
  }

  <button
    ...
    on.pointerdown={@presses.begin(event)}
    on.pointerup={complete(@presses.lift(event, press.is_crowded), event)}
    on.pointercancel={@presses.abandon(event)}
    on.click={complete(@presses.click(event), event)}
  >
    children()
  </button>
}
