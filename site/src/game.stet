// The state of the game, and the clock that drives it.
import router
import ./demo
import ./logbook
import ./replay
import ./rules/alerts { alerts_of }
import ./rules/crate { Kind }
import ./rules/flight { Flight, Outcome }
import ./rules/mission { Mission }
import ./rules/pipes { Pipe }
import ./rules/point { Point }
import ./rules/recording { Recording }
import ./ticker { Ticker }

// A longer gap between frames is a stall, which shouldn't cost the player any shield.
const longest_frame_ms = 250.0
const seconds_of_descent = 6.5

pub type Phase = briefing | flying | paused | descending | recovered | watching

pub var phase = Phase.briefing
pub var mission = Mission.orbit
var seed = 0

// The player's flight.
pub var recording = Recording(:orbit, 0)

// The flight that's on the screen.
pub live flight = match @phase {
  :briefing => demo.flight
  :watching => @recording.moments[replay.tick]
  else => @recording.flight
}

pub live alerts = alerts_of(@flight)

// How many seconds of the flight pass in each real one.
pub var pace = 3

pub var ticker = Ticker()

pub live hot_spot = if @phase == :briefing {
  demo.hot_spot
} else {
  @ticker.glide(@flight.hot_spot, @next_hot_spot)
}

live next_hot_spot = if @phase == :watching and not @flight.has_landed() {
  @recording.moments[replay.tick + 1].hot_spot
} else {
  @flight.next_hot_spot()
}

pub var seconds_since_fire = 0.0

pub fn choose(chosen: Mission) { @mission = chosen }

// An address such as ?flight=7 always gives the same stowage and the same troubles.
pub fn launch() {
  @seed = router.query("flight")?.to_int() else Random.below(1_000_000)
  start_over()
}

pub fn start_over() {
  @recording = Recording(@mission, @seed)
  @ticker = Ticker()
  @seconds_since_fire = 0.0
  @phase = :flying
}

pub fn return_to_briefing() {
  demo.restart()
  @phase = :briefing
}

pub fn pause() {
  if @phase == :flying { @phase = :paused }
}

pub fn resume() {
  if @phase == :paused { @phase = :flying }
}

fn land() {
  logbook.enter(@recording)
  @phase = :descending
}

pub fn recover() {
  if @phase == :descending { @phase = :recovered }
}

pub fn watch() {
  if @phase != :recovered { return }
  replay.rewind()
  replay.set_pace(@pace)
  @ticker = Ticker()
  @phase = :watching
}

pub fn return_to_deck() {
  if @phase == :watching { @phase = :recovered }
}

pub live can_take_over = @phase == :watching and not @flight.has_landed()

pub fn take_over() {
  if not @can_take_over { return }
  @recording.take_over(replay.tick)
  @ticker = Ticker()
  @seconds_since_fire = 0.0
  @phase = :paused
}

task pause_when_away {
  loop {
    await Window.wait_for(["blur", "visibilitychange"])
    pause()
  }
}

pub fn set_pace(chosen: Int) { @pace = chosen }

pub fn steer(aim: Point) {
  if @phase == :flying { @recording.steer(aim) }
}

pub fn press(pipe: Pipe) {
  if @phase == :flying { @recording.press(pipe) }
}

pub fn douse(kind: Kind) -> Outcome? {
  if @phase == :flying { @recording.douse(kind) } else { none }
}

task keep_time {
  var last_frame = await Window.next_frame()
  loop {
    now = await Window.next_frame()
    pass_time(min(now - last_frame, longest_frame_ms) / 1000.0)
    last_frame = now
  }
}

fn pass_time(seconds: F64) {
  match @phase {
    :briefing => demo.pass_time(seconds, @pace)
    :flying => {
      for _ in 0..@ticker.ticks_in(seconds, @pace) { @recording.advance() }
      if @flight.has_landed() { land() }
    }
    :descending => {
      @seconds_since_fire += seconds
      if @seconds_since_fire >= seconds_of_descent { recover() }
    }
    :watching if replay.is_running => replay.step(@ticker.ticks_in(seconds, replay.pace))
    :watching => @ticker = Ticker()
    :paused | :recovered => return
  }
}
