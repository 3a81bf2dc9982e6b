// The keyboard's shortcuts.
import widgets/shortcuts { Command, Listener }
import ./double_press
import ./dousing
import ./game
import ./rules/crate { Kind }
import ./rules/pipes { Pipe }
import ./sound
import ./steering
import ./replay

type Order = turn(Pipe) | douse(Kind) | pause | mute

live commands = Pipe.all.map(valve_command) + Kind.all.map(douse_command) + [
  Command { id: Order.pause, label: "Pause", keys: "p" },
  Command { id: Order.mute, label: "Mute", keys: "m" },
]

var listener = Listener()

fn valve_command(pipe: Pipe) -> Command<Order> {
  Command { id: :turn(pipe), label: pipe.title(), keys: pipe.mark.lower_ascii() }
}

fn douse_command(kind: Kind) -> Command<Order> {
  Command { id: :douse(kind), label: "Douse {kind.label}", keys: dousing.key_of(kind) }
}

pub fn press(event: KeyEvent) {
  double_press.drop_key_echo(event)
  if game.phase == :watching { replay.follow_key(event) } else { steering.hold_key(event) }

  // A key that's held down mustn't make its valve chatter, or drain the tank.
  if event.repeat { return }
  match @listener.press(event, @commands) else return {
    :turn(pipe) => game.press(pipe)
    :douse(kind) => dousing.douse(kind)
    :pause if game.phase == :watching => replay.play_or_stop()
    :pause => if game.phase == :paused { game.resume() } else { game.pause() }
    :mute => sound.toggle()
  }
}
