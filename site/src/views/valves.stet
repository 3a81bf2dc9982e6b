// The valves are real buttons that lie over the canvas, so a keyboard or a screen reader can work
// them.
import ../draw/frame { stage_percent }
import ../draw/pipework { valve_place }
import ../game
import ../rules/pipes { Pipe }
import ../steering

pub view ShieldValves() {
  for pipe in Pipe.all {
    if pipe == :cabin { continue }
    place = valve_place(pipe)
    <div
      class="pinned"
      style.left="{stage_percent(place.x)}%"
      style.top="{stage_percent(place.y)}%"
    >
      <ValveButton pipe={pipe}/>
    </div>
  }
}

pub view ValveButton(pipe: Pipe) {
  live valve = game.flight.plumbing.valve(pipe)

  // The pointers that went down on the valve, and haven't left it.
  var pressing = Set<Int>()
  var is_click_ignored = false

  fn begin_press(event: PointerEvent) {
    if event.button == 0 { @pressing.add(event.id) }
  }

  // The fire is often under a valve, so a press that slides off one becomes a drag of the fire.
  fn slide(event: PointerEvent) {
    radius = event.width / 2.0
    is_off = (event.x - radius).hypot(event.y - radius) > radius
    if pipe != :cabin and is_off and @pressing.has(event.id) {
      @pressing.swap_remove(event.id)
      steering.begin_drag(event)
    } else {
      steering.drag(event)
    }
  }

  fn turn(event: PointerEvent) {
    if not steering.is_echo(event) { game.press(pipe) }
  }

  // A browser sends no click while another finger is down, so a tap counts as its finger lifts.
  fn end_press(event: PointerEvent) {
    has_stayed = @pressing.has(event.id)
    if has_stayed and event.touch { turn(event) }
    @is_click_ignored = event.touch or not has_stayed
    let_go(event)
  }

  fn let_go(event: PointerEvent) {
    @pressing.swap_remove(event.id)
    steering.let_go(event)
  }

  // A tap's click may come from a finger that was only near the valve.
  fn click(event: PointerEvent) {
    if event.touch { return }
    is_by_keyboard = event.click_count == 0
    if is_by_keyboard { game.press(pipe) } else if not @is_click_ignored { turn(event) }
  }

  <button
    class="plain valve"
    class.stuck={@valve.is_stuck()}
    disabled={game.phase == :watching}
    aria-label={pipe.title()}
    aria-pressed={@valve.is_open}
    on.pointerdown={begin_press(event)}
    on.pointermove={slide(event)}
    on.pointerup={end_press(event)}
    on.pointercancel={let_go(event)}
    on.click={click(event)}
  >
    {pipe.mark}
  </button>
}
