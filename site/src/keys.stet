// The keyboard's shortcuts.
import widgets/shortcuts { Command, Listener }
import ./game
import ./rules/pipes { Pipe }
import ./steering

type Order = turn(Pipe) | pause

live commands =
  Pipe.all.map(valve_command) + [Command { id: Order.pause, label: "Pause", keys: "p" }]

var listener = Listener()

fn valve_command(pipe: Pipe) -> Command<Order> {
  Command { id: :turn(pipe), label: pipe.title(), keys: pipe.mark.lower_ascii() }
}

pub fn press(event: KeyEvent) {
  steering.hold_key(event)

  // A key that's held down mustn't make its valve chatter.
  if event.repeat { return }
  match @listener.press(event, @commands) else return {
    :turn(pipe) => game.press(pipe)
    :pause => game.pause()
  }
}
