// The replay: which moment it shows, and whether it's playing. Only `take_over` changes the
// recording.
import ./game
import ./rules/marks { Mark }
import ./rules/units { flight_ticks, ticks_per_second }
import ./ticker { Ticker }

pub var tick = 0
pub var is_playing = false
pub var pace = 3
var ticker = Ticker()

// These are read only during a replay, when the recording has every moment.
pub live moment = game.recording.moments[@tick]
pub live hot_spot = @ticker.glide(@moment.hot_spot, @next_hot_spot)

live next_hot_spot = if @moment.has_landed() {
  @moment.next_hot_spot()
} else {
  game.recording.moments[@tick + 1].hot_spot
}

// How far it has played, in ticks and parts of one.
pub live position = F64(@tick) + @ticker.owed

// The mark that was chosen, until the replay leaves its moment. Two marks can share one.
pub var mark: Mark? = none

// The replay waits while the timeline is held, so that it doesn't run out from under a finger.
var is_held = false

pub fn open(first_pace: Int) {
  if game.phase != :recovered { return }
  rewind()
  @pace = first_pace
  @ticker = Ticker()
  game.watch()
}

pub live can_take_over = game.phase == :watching and not @moment.has_landed()

pub fn take_over() {
  if @can_take_over { game.take_over(@tick) }
}

// A replay that's stopped shows its moment exactly, and not part of the way to the next.
pub fn play(seconds: F64) {
  if @is_playing and not @is_held {
    step(@ticker.ticks_in(seconds, @pace))
  } else {
    @ticker = Ticker()
  }
}

fn rewind() {
  go_to(0)
  @is_playing = false
  @is_held = false
}

pub fn set_pace(chosen: Int) { @pace = chosen }

pub fn play_or_stop() {
  if @tick == flight_ticks { rewind() }
  @is_playing = not @is_playing
}

pub fn set_held(held: Bool) { @is_held = held }

pub fn go_to(chosen: Int) {
  require 0 <= chosen <= flight_ticks

  @tick = chosen
  if @mark?.tick != chosen { @mark = none }
  if @tick == flight_ticks { @is_playing = false }
}

pub fn choose(chosen: Mark) {
  go_to(chosen.tick)
  @mark = chosen
  @is_playing = false
}

// A step that would pass an end of the flight goes just to that end.
pub fn step(ticks: Int) { go_to((@tick + ticks).clamp(0, flight_ticks)) }

pub fn follow_key(event: KeyEvent) {
  if event.alt or event.ctrl or event.meta { return }
  stride = if event.shift { 1 } else { ticks_per_second }
  match event.key {
    "ArrowLeft" => step(-stride)
    "ArrowRight" => step(stride)
    "Home" => go_to(0)
    "End" => go_to(flight_ticks)
    else => return
  }

  // If the timeline has the focus, it would otherwise take a step of its own.
  event.prevent_default()
}

task stop_when_hidden {
  loop {
    await Window.wait_for(["visibilitychange"])
    @is_playing = false
  }
}
