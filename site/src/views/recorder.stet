// The replay's controls.
import icons { Icon }
import ../game
import ../replay
import ../rules/units { countdown_text, flight_ticks, ticks_per_second }
import ./mark_list { MarkList }

pub view PlayButtons() {
  <button class="ghost icon" aria-label="Back one second" on.click={replay.step(-ticks_per_second)}>
    <Icon name={icons.step_back}/>
  </button>
  <button
    class="primary icon"
    autofocus
    aria-label={if replay.is_playing { "Stop" } else { "Play" }}
    on.click={replay.play_or_stop()}
  >
    <Icon name={if replay.is_playing { icons.pause } else { icons.play }}/>
  </button>
  <button
    class="ghost icon"
    aria-label="Forward one second"
    on.click={replay.step(ticks_per_second)}
  >
    <Icon name={icons.step_forward}/>
  </button>
}

pub view Recorder() {
  <section class="panel recorder" aria-label="Flight recorder">
    <Timeline/>
    <MarkList/>
    <footer>
      <button on.click={game.return_to_deck()}>"Back to the deck"</button>
      <p role="status">
        if replay.mark is some(mark) {
          <b>{mark.title()}</b>
        } else {
          "Choose a mark to see what went wrong."
        }
      </p>
      <button class="primary" disabled={not game.can_take_over} on.click={game.take_over()}>
        "Take over here"
      </button>
    </footer>
  </section>
}

view Timeline() {
  <input
    type="range"
    aria-label="Timeline"
    aria-valuetext={countdown_text(replay.tick)}
    min="0"
    max={flight_ticks}
    step={ticks_per_second}
    value={replay.tick}
    on.input={replay.go_to(value)}
    on.pointerdown={replay.set_held(event.button == 0)}
    on.pointerup={replay.set_held(false)}
    on.pointercancel={replay.set_held(false)}
  />
}
