// The valves are real buttons that lie over the canvas, so a keyboard or a screen reader can work
// them.
import ../draw/frame { stage_percent }
import ../draw/pipework { valve_place }
import ../game
import ../rules/pipes { Pipe }
import ../steering

pub view ShieldValves() {
  for pipe in Pipe.all {
    if pipe == :cabin { continue }
    place = valve_place(pipe)
    <div
      class="pinned"
      style.left="{stage_percent(place.x)}%"
      style.top="{stage_percent(place.y)}%"
    >
      <ValveButton pipe={pipe}/>
    </div>
  }
}

pub view ValveButton(pipe: Pipe) {
  live valve = game.flight.plumbing.valve(pipe)

  <button
    class="plain valve"
    class.stuck={@valve.is_stuck()}
    aria-label={pipe.title()}
    aria-pressed={@valve.is_open}
    on.click={game.press(pipe)}
    // A browser sends no click for a tap while another finger is down.
    on.pointerdown={if event.touch and steering.is_dragging { game.press(pipe) }}
  >
    {pipe.mark}
  </button>
}
