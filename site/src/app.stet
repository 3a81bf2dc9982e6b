// Nine Minutes of Fire: a game about bringing a cargo capsule through reentry.
import ./steering
import ./views/backdrop { Backdrop }
import ./views/cockpit { Cockpit }

view Page() {
  <main class="dark" on.keydown={steering.hold_key(event)} on.keyup={steering.release_key(event)}>
    <Backdrop/>
    <Cockpit/>
  </main>
}
