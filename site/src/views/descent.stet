// The words over the splashdown.
import ../draw/splashdown { seconds_to_splash }
import ../game
import ./button { Button }

pub view Descent() {
  <div class="screen descent">
    <h1>
      if game.seconds_descending < seconds_to_splash { "Three good chutes" } else { "Splashdown" }
    </h1>
    <div id="stage"></div>
    <Button on.press={game.recover()}>"Skip"</Button>
  </div>
}
