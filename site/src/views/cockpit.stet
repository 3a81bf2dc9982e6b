// The screen on which the capsule is flown.
import ../steering
import ./valves { ShieldValves }

pub view Cockpit() {
  <div class="screen cockpit">
    <div id="stage">
      <div
        class="grip"
        on.pointerdown={steering.grab(event)}
        on.pointermove={steering.drag(event)}
        on.pointerup={steering.let_go(event)}
        on.pointercancel={steering.let_go(event)}
      ></div>
      <ShieldValves/>
    </div>
  </div>
}
