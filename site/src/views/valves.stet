// The valves are real buttons that lie over the canvas, so a keyboard or a screen reader can work
// them.
import ../draw/frame { stage_percent }
import ../draw/pipework { valve_place }
import ../game
import ../on_screen
import ../press { Presses }
import ../rules/pipes { Pipe }
import ../steering
import ./button { Pressable }

// The chiller is on the cabin's gauge instead, where there's no fire to drag. So a press on it
// counts wherever it's let go.
fn is_on_shield(pipe: Pipe) -> Bool { pipe != :cabin }

pub view ShieldValves() {
  for pipe in Pipe.all {
    if not is_on_shield(pipe) { continue }
    place = valve_place(pipe)
    <div
      class="pinned"
      style.left="{stage_percent(place.x)}%"
      style.top="{stage_percent(place.y)}%"
    >
      <ValveButton pipe={pipe}/>
    </div>
  }
}

pub view ValveButton(pipe: Pipe) {
  live valve = on_screen.flight.plumbing.valve(pipe)
  var presses = Presses(:valve)

  // The fire is often under a valve, so a press that slides off one becomes a drag of the fire.
  fn slide(event: PointerEvent) {
    if is_on_shield(pipe) and is_off_disk(event) and @presses.has(event) {
      @presses.abandon(event)
      steering.begin_drag(event)
    } else {
      steering.drag(event)
    }
  }

  <Pressable
    class="plain valve"
    class.stuck={@valve.is_stuck()}
    disabled={game.phase == :watching}
    aria-label={pipe.title()}
    aria-pressed={@valve.is_open}
    presses={edit @presses}
    on.press={game.press(pipe)}
    on.pointermove={slide(event)}
    on.pointerup={steering.let_go(event)}
    on.pointercancel={steering.let_go(event)}
  >
    {pipe.mark}
  </Pressable>
}

fn is_off_disk(event: PointerEvent) -> Bool {
  radius = event.width / 2.0
  (event.x - radius).hypot(event.y - radius) > radius
}
