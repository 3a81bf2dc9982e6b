// The replay's controls.
import icons { Icon }
import ../game
import ../replay

pub view PlayButtons() {
  <button
    class="primary icon"
    autofocus
    aria-label={if replay.is_playing { "Stop" } else { "Play" }}
    on.click={replay.play_or_stop()}
  >
    <Icon name={if replay.is_playing { icons.pause } else { icons.play }}/>
  </button>
}

pub view Recorder() {
  <section class="panel recorder" aria-label="Flight recorder">
    <footer><button on.click={game.return_to_deck()}>"Back to the deck"</button></footer>
  </section>
}
