// Where the replay is, and whether it's playing. Nothing here can change the recording.
import ./rules/units { flight_ticks }

pub var tick = 0
pub var is_playing = false
pub var pace = 3

pub fn rewind() {
  @tick = 0
  @is_playing = false
}

pub fn set_pace(chosen: Int) { @pace = chosen }

pub fn play_or_stop() {
  if @tick == flight_ticks { rewind() }
  @is_playing = not @is_playing
}

// A step that would pass an end of the flight goes just to that end.
pub fn step(ticks: Int) {
  @tick = (@tick + ticks).clamp(0, flight_ticks)
  if @tick == flight_ticks { @is_playing = false }
}

task stop_when_hidden {
  loop {
    await Window.wait_for(["visibilitychange"])
    @is_playing = false
  }
}
