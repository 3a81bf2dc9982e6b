// What shows while the flight is paused, which is also the game's help.
import widgets/dialog
import widgets/shortcuts { KeyCaps }
import ../game
import ../keys
import ../on_screen
import ../rules/douse { douse_cooling, douse_cost, douse_floor }
import ../rules/units { countdown_text, whole_degrees }
import ./briefing { Lessons }
import ./button { Button }

pub view PauseDialog() {
  <dialog.Dialog aria-label="Paused" on.close={game.resume()} on.keydown={keys.press(event)}>
    <div class="stack">
      <h2>"Paused"</h2>
      if game.recording.is_practice {
        <p>
          "Practice, at {countdown_text(on_screen.flight.tick)}. It won't change your best landing."
        </p>
      }
      <Lessons/>
      <p class="muted">
        "Coolant turns from blue to white to pink as it warms, so the end of a pipe gets the least help. "
        "Outside the dotted ring, the fire wears fewer tiles but heats the cabin."
      </p>
      <p class="muted">
        "A douse spends {douse_cost} coolant to take {whole_degrees(douse_cooling)}° off a crate at once, down to "
        "{whole_degrees(douse_floor)}°. The valves that its gauge names must be open."
      </p>
      <p class="muted">
        "The arrow keys move the fire, and each valve's or gauge's key is written on it. "
        <KeyCaps keys="p"/>
        " pauses, and "
        <KeyCaps keys="m"/>
        " mutes."
      </p>
      <div class="row">
        <Button class="primary" autofocus on.press={game.resume()}>"Resume"</Button>
        <Button on.press={game.start_over()}>"Start over"</Button>
        <Button on.press={game.return_to_briefing()}>"Missions"</Button>
      </div>
    </div>
  </dialog.Dialog>
}
