// Where the replay is, and whether it's playing. Nothing here can change the recording.
import ./rules/marks { Mark }
import ./rules/units { flight_ticks, ticks_per_second }

pub var tick = 0
pub var is_playing = false
pub var pace = 3

// The mark that was chosen, until the replay leaves its moment. Two marks can share one.
pub var mark: Mark? = none

// The replay waits while the timeline is held, so that it doesn't run out from under a finger.
var is_held = false
pub live is_running = @is_playing and not @is_held

pub fn rewind() {
  go_to(0)
  @is_playing = false
  @is_held = false
}

pub fn set_pace(chosen: Int) { @pace = chosen }

pub fn play_or_stop() {
  if @tick == flight_ticks { rewind() }
  @is_playing = not @is_playing
}

pub fn set_held(held: Bool) { @is_held = held }

pub fn go_to(moment: Int) {
  require 0 <= moment <= flight_ticks

  @tick = moment
  if @mark?.tick != moment { @mark = none }
  if @tick == flight_ticks { @is_playing = false }
}

pub fn choose(chosen: Mark) {
  go_to(chosen.tick)
  @mark = chosen
  @is_playing = false
}

// A step that would pass an end of the flight goes just to that end.
pub fn step(ticks: Int) { go_to((@tick + ticks).clamp(0, flight_ticks)) }

pub fn follow_key(event: KeyEvent) {
  if event.alt or event.ctrl or event.meta { return }
  stride = if event.shift { 1 } else { ticks_per_second }
  match event.key {
    "ArrowLeft" => step(-stride)
    "ArrowRight" => step(stride)
    "Home" => go_to(0)
    "End" => go_to(flight_ticks)
    else => return
  }

  // If the timeline has the focus, it would otherwise take a step of its own.
  event.prevent_default()
}

task stop_when_hidden {
  loop {
    await Window.wait_for(["visibilitychange"])
    @is_playing = false
  }
}
