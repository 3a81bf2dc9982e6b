// The clock, which hands each frame's time to whichever part of the game is running.
import ./demo
import ./game
import ./replay

// A longer gap between frames is a stall, which shouldn't cost the player any shield.
const longest_frame_ms = 250.0

// How many seconds of the flight pass in each real one.
pub var pace = 3

pub fn set_pace(chosen: Int) { @pace = chosen }

task keep_time {
  var last_frame = await Window.next_frame()
  loop {
    now = await Window.next_frame()
    pass_time(min(now - last_frame, longest_frame_ms) / 1000.0)
    last_frame = now
  }
}

fn pass_time(seconds: F64) {
  match game.phase {
    :briefing => demo.fly(seconds, @pace)
    :flying => game.fly(seconds, @pace)
    :descending => game.descend(seconds)
    :watching => replay.play(seconds)
    :paused | :recovered => return
  }
}
