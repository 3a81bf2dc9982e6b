// The flight that's on the screen, which is the demonstration, a replay or the player's own.
import ./demo
import ./game
import ./replay
import ./rules/alerts { alerts_of }

pub live flight = match game.phase {
  :briefing => demo.flight
  :watching => replay.moment
  else => game.recording.flight
}

// This changes with every frame, where the flight changes only with a tick or a move.
pub live hot_spot = match game.phase {
  :briefing => demo.hot_spot
  :watching => replay.hot_spot
  else => game.hot_spot
}

pub live alerts = alerts_of(@flight)
