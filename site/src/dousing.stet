// Douses a crate, and remembers for a moment what came of it, for its gauge to show.
import ./game
import ./rules/crate { Kind }
import ./rules/douse { Outcome }

const splash_time = 700ms
const refusal_time = 2s

// Presses are numbered, so that each has a splash of its own, and its full time.
pub data Notice { press: Int, outcome: Outcome }

pub var notices = Map<Kind, Notice>()
var press_count = 0

pub table key_of(kind: Kind) -> Str {
  :living   => "q"
  :food     => "w"
  :medical  => "e"
  :personal => "r"
  :science  => "t"
  :hardware => "y"
}

pub action douse(kind: Kind) {
  overlap if running

  outcome = game.douse(kind) else return
  @press_count += 1
  notice = Notice { press: @press_count, outcome }
  @notices[kind] = notice
  await sleep(if outcome == :doused { splash_time } else { refusal_time })
  @notices.retain((_, other) => other != notice)
}

// A notice mustn't be left over for a replay or another flight.
task forget {
  restart on game.phase

  @notices = Map()
}
