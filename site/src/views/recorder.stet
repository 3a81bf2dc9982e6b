// The replay's controls.
import icons { Icon }
import ../game
import ../replay
import ../rules/units { countdown_text, flight_ticks, ticks_per_second }
import ./button { Button }
import ./mark_list { MarkList }

pub view PlayButtons() {
  <Button class="ghost icon" aria-label="Back one second" on.press={replay.step(-ticks_per_second)}>
    <Icon name={icons.step_back}/>
  </Button>
  <Button
    class="primary icon"
    autofocus
    aria-label={if replay.is_playing { "Stop" } else { "Play" }}
    on.press={replay.play_or_stop()}
  >
    <Icon name={if replay.is_playing { icons.pause } else { icons.play }}/>
  </Button>
  <Button
    class="ghost icon"
    aria-label="Forward one second"
    on.press={replay.step(ticks_per_second)}
  >
    <Icon name={icons.step_forward}/>
  </Button>
}

pub view Recorder() {
  <section class="panel recorder" aria-label="Flight recorder">
    <Timeline/>
    <MarkList/>
    <footer>
      <Button on.press={game.return_to_deck()}>"Back to the deck"</Button>
      <p role="status">
        if replay.mark is some(mark) {
          <b>{mark.title()}</b>
        } else {
          "Choose a mark to see what went wrong."
        }
      </p>
      <Button class="primary" disabled={not replay.can_take_over} on.press={replay.take_over()}>
        "Take over here"
      </Button>
    </footer>
  </section>
}

view Timeline() {
  <input
    type="range"
    aria-label="Timeline"
    aria-valuetext={countdown_text(replay.tick)}
    min="0"
    max={flight_ticks}
    step={ticks_per_second}
    value={replay.tick}
    on.input={replay.go_to(value)}
    on.pointerdown={replay.set_held(event.button == 0)}
    on.pointerup={replay.set_held(false)}
    on.pointercancel={replay.set_held(false)}
  />
}
