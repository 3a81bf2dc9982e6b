// The valves are real buttons that lie over the canvas, so a keyboard or a screen reader can work
// them.
import ../draw/frame { stage_percent }
import ../draw/pipework { valve_place }
import ../game
import ../rules/pipes { Pipe }
import ../steering

pub view ShieldValves() {
  for pipe in Pipe.all {
    if pipe == :cabin { continue }
    place = valve_place(pipe)
    <div
      class="pinned"
      style.left="{stage_percent(place.x)}%"
      style.top="{stage_percent(place.y)}%"
    >
      <ValveButton pipe={pipe}/>
    </div>
  }
}

pub view ValveButton(pipe: Pipe) {
  live valve = game.flight.plumbing.valve(pipe)
  var is_held = false
  var has_slid_off = false
  var is_by_finger = false

  fn begin_press(event: PointerEvent) {
    @is_held = true
    @has_slid_off = false
    @is_by_finger = event.touch
  }

  // The fire is often under a valve, so a press that slides off one is taken as a drag of the fire.
  fn slide(event: PointerEvent) {
    if pipe == :cabin or steering.is_dragging or not @is_held { return }
    if not (0.0 <= event.x <= event.width and 0.0 <= event.y <= event.height) {
      @has_slid_off = true
    }

    if @has_slid_off { steering.aim_at(event) }
  }

  fn turn(event: PointerEvent) {
    if not @has_slid_off and not steering.is_echo(event) { game.press(pipe) }
  }

  // A browser sends no click while another finger is down, so a tap counts as its finger lifts.
  fn end_press(event: PointerEvent) {
    if @is_held and @is_by_finger { turn(event) }
    @is_held = false
  }

  fn click(event: PointerEvent) {
    is_by_keyboard = event.click_count == 0
    if is_by_keyboard { game.press(pipe) } else if not @is_by_finger { turn(event) }
  }

  <button
    class="plain valve"
    class.stuck={@valve.is_stuck()}
    disabled={game.phase == :watching}
    aria-label={pipe.title()}
    aria-pressed={@valve.is_open}
    on.pointerdown={begin_press(event)}
    on.pointermove={slide(event)}
    on.pointerup={end_press(event)}
    on.pointercancel={@is_held = false}
    on.click={click(event)}
  >
    {pipe.mark}
  </button>
}
