// The keyboard's shortcuts.
import widgets/shortcuts { Command, Listener }
import ./dousing
import ./game
import ./rules/crate { Kind }
import ./rules/pipes { Pipe }
import ./sound
import ./steering
import ./replay
import ./views/button { Press }

type Order = turn(Pipe) | douse(Kind) | pause | mute

live commands = Pipe.all.map(valve_command) + Kind.all.map(douse_command) + [
  Command { id: Order.pause, label: "Pause", keys: "p" },
  Command { id: Order.mute, label: "Mute", keys: "m" },
]

var listener = Listener()

// When Enter or Space last started the clock, and whether the latest press of one came too soon
// after.
var started_at: F64? = none
var is_echo = false

fn valve_command(pipe: Pipe) -> Command<Order> {
  Command { id: :turn(pipe), label: pipe.title(), keys: pipe.mark.lower_ascii() }
}

fn douse_command(kind: Kind) -> Command<Order> {
  Command { id: :douse(kind), label: "Douse {kind.label}", keys: dousing.key_of(kind) }
}

// The help calls this for a press on a button that starts the clock.
pub fn note_start(pressed: Press) {
  if pressed.way == :key { @started_at = pressed.event.time_stamp }
}

// The help gives the focus back to the control that had it, which a double press would then work.
fn drop_echo(event: KeyEvent) {
  if event.key is not "Enter" | " " { return }
  if not event.repeat {
    @is_echo = @started_at is some(time) and event.time_stamp - time < steering.double_press_ms
  }

  if @is_echo { event.prevent_default() }
}

pub fn press(event: KeyEvent) {
  drop_echo(event)
  if game.phase == :watching { replay.follow_key(event) } else { steering.hold_key(event) }

  // A key that's held down mustn't make its valve chatter, or drain the tank.
  if event.repeat { return }
  match @listener.press(event, @commands) else return {
    :turn(pipe) => game.press(pipe)
    :douse(kind) => dousing.douse(kind)
    :pause if game.phase == :watching => replay.play_or_stop()
    :pause => if game.phase == :paused { game.resume() } else { game.pause() }
    :mute => sound.toggle()
  }
}
