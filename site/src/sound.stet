// What the game sounds like. These tasks follow its state, so nothing else has to ask for a sound.
import storage
import ./draw/splashdown { seconds_to_splash }
import ./game
import ./inspection
import ./on_screen
import ./rules/pipes { Pipe }
import ./speaker { Audio }

live setting = storage.slot("muted", false)
pub live is_muted = @setting.value

// A browser allows sound only after a click or a key press, so this is called from one.
pub fn wake() { Audio.wake() }

pub fn toggle() { @setting.set(not @is_muted) }

// A hidden tab gets no frames, so a noise that's ended by the game's clock would go on and on.
var is_hidden = false

task watch_visibility {
  loop {
    await Window.wait_for(["visibilitychange"])
    @is_hidden = not Window.is_visible()
  }
}

live rush = match game.phase {
  _ if @is_muted or @is_hidden => 0.0
  :flying => F64(on_screen.flight.fire()) / 160.0
  :descending if 0.0 < game.seconds_descending - seconds_to_splash < 0.5 => 0.9
  else => 0.0
}

task roar {
  restart on @rush

  Audio.set_rush(@rush)
}

// A sound is played when one of these counts changes.
data Tally { alarms: Int, open_valves: Int, good_news: Int, bad_news: Int }

live tally = take_tally()

fn take_tally() -> Tally {
  crates = on_screen.flight.cabin.crates
  opened = inspection.opened_crates
  Tally {
    alarms: on_screen.alerts.count(alert => alert.is_alarm()),
    open_valves: Pipe.all.count(pipe => on_screen.flight.plumbing.valve(pipe).is_open),
    good_news: opened.count(crate => not crate.is_lost()),
    bad_news: (crates + opened).count(crate => crate.is_lost()),
  }
}

task chime {
  run while not @is_muted and game.phase is :flying | :recovered

  loop {
    earlier = @tally
    await until @tally != earlier
    announce(earlier, @tally)
  }
}

fn announce(earlier: Tally, now: Tally) {
  if now.alarms > earlier.alarms { Audio.play([880.0, 660.0, 880.0, 660.0], 0.11) }
  if now.open_valves > earlier.open_valves { Audio.play([330.0, 495.0], 0.04) }
  if now.open_valves < earlier.open_valves { Audio.play([330.0, 220.0], 0.04) }
  if now.good_news > earlier.good_news { Audio.play([523.0, 659.0, 784.0, 1047.0], 0.12) }
  if now.bad_news > earlier.bad_news { Audio.play([294.0, 233.0, 147.0], 0.24) }
}
