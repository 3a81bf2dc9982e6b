// Nine Minutes of Fire: a game about bringing a cargo capsule through reentry.
import ./double_press
import ./game
import ./keys
import ./press
import ./rules/records { Records, landing_of }
import ./speaker { Audio, WebAudio }
import ./steering
import ./views/backdrop { Backdrop }
import ./views/briefing { Briefing }
import ./views/cockpit { Cockpit }
import ./views/descent { Descent }
import ./views/pause { PauseDialog }
import ./views/recovery { Recovery }

with Audio = WebAudio {}

// Nothing on the page enters a landing that didn't come from a real flight.
claim before Records.enter(_, _) { landing_of returned some(_) }

view Page() {
  <main
    class="dark"
    on.keydown={keys.press(event)}
    on.keyup={steering.release_key(event)}
    on.pointerdown={press.note_touch(event)}
    on.pointerup={double_press.note_lift(event)}
  >
    <Backdrop/>
    match game.phase {
      :briefing => <Briefing/>
      :flying | :paused | :watching => <Cockpit/>
      :descending => <Descent/>
      :recovered => <Recovery/>
    }
    if game.phase == :paused { <PauseDialog/> }
  </main>
}
