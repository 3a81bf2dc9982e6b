// The state of the game, and the clock that drives it.
import router
import storage
import ./draw/vector { Vector }
import ./replay
import ./rules/alerts { alerts_of }
import ./rules/autopilot
import ./rules/crate { Kind }
import ./rules/flight { Flight, Outcome }
import ./rules/mission { Mission }
import ./rules/pipes { Pipe }
import ./rules/point { Point }
import ./rules/recording { Recording }
import ./rules/records { Records, landing_of }
import ./rules/units { ticks_per_second }

// A longer gap between frames is a stall, which shouldn't cost the player any shield.
const longest_frame_ms = 250.0
const seconds_of_descent = 6.5

pub type Phase = briefing | flying | paused | descending | recovered | watching

pub var phase = Phase.briefing
pub var mission = Mission.orbit
var seed = 0

// The player's flight, and one that the autopilot flies behind the briefing.
pub var recording = Recording(:orbit, 0)
var demo = demonstration()

// The flight that's on the screen.
pub live flight = match @phase {
  :briefing => @demo
  :watching => @recording.moments[replay.tick]
  else => @recording.flight
}

pub live alerts = alerts_of(@flight)

// How many seconds of the flight pass in each real one.
pub var pace = 3

// The part of a tick that has passed since the last whole one.
pub var ticks_owed = 0.0

// The rules move the hot spot once a tick. This is where it is in between, so that it glides.
pub live hot_spot = Vector.at(@flight.hot_spot).mix(Vector.at(@next_hot_spot), @ticks_owed)

live next_hot_spot = if @phase == :watching and not @flight.has_landed() {
  @recording.moments[replay.tick + 1].hot_spot
} else {
  @flight.next_hot_spot()
}

pub var seconds_since_fire = 0.0

live logbook = storage.slot("records", Records {})
pub live bests = @logbook.value

// It joins the flight when the fire is already worth seeing.
fn demonstration() -> Flight {
  var shown = Flight(:orbit, 0)
  for _ in 0..150 * ticks_per_second { autopilot.fly_one_tick(edit shown) }
  shown
}

pub fn choose(chosen: Mission) { @mission = chosen }

// An address such as ?flight=7 always gives the same stowage and the same troubles.
pub fn launch() {
  @seed = router.query("flight")?.to_int() else Random.below(1_000_000)
  start_over()
}

pub fn start_over() {
  @recording = Recording(@mission, @seed)
  @ticks_owed = 0.0
  @seconds_since_fire = 0.0
  @phase = :flying
}

pub fn return_to_briefing() {
  @demo = demonstration()
  @phase = :briefing
}

pub fn pause() {
  if @phase == :flying { @phase = :paused }
}

pub fn resume() {
  if @phase == :paused { @phase = :flying }
}

fn land() {
  if landing_of(@recording) is some(landing) { @logbook.change(it => it.enter(landing)) }
  @phase = :descending
}

pub fn recover() {
  if @phase == :descending { @phase = :recovered }
}

pub fn watch() {
  if @phase != :recovered { return }
  replay.rewind()
  replay.set_pace(@pace)
  @ticks_owed = 0.0
  @phase = :watching
}

pub fn return_to_deck() {
  if @phase == :watching { @phase = :recovered }
}

pub live can_take_over = @phase == :watching and not @flight.has_landed()

pub fn take_over() {
  if not @can_take_over { return }
  @recording.take_over(replay.tick)
  @ticks_owed = 0.0
  @seconds_since_fire = 0.0
  @phase = :paused
}

task pause_when_away {
  loop {
    await Window.wait_for(["blur", "visibilitychange"])
    pause()
  }
}

pub fn set_pace(chosen: Int) { @pace = chosen }

pub fn steer(aim: Point) {
  if @phase == :flying { @recording.steer(aim) }
}

pub fn press(pipe: Pipe) {
  if @phase == :flying { @recording.press(pipe) }
}

pub fn douse(kind: Kind) -> Outcome? {
  if @phase == :flying { @recording.douse(kind) } else { none }
}

task keep_time {
  var last_frame = await Window.next_frame()
  loop {
    now = await Window.next_frame()
    pass_time(min(now - last_frame, longest_frame_ms) / 1000.0)
    last_frame = now
  }
}

fn pass_time(seconds: F64) {
  match @phase {
    :briefing => {
      for _ in 0..ticks_in(seconds, @pace) { autopilot.fly_one_tick(edit @demo) }
      if @demo.has_landed() { @demo = Flight(:orbit, 0) }
    }
    :flying => {
      for _ in 0..ticks_in(seconds, @pace) { @recording.advance() }
      if @flight.has_landed() { land() }
    }
    :descending => {
      @seconds_since_fire += seconds
      if @seconds_since_fire >= seconds_of_descent { recover() }
    }
    :watching if replay.is_running => replay.step(ticks_in(seconds, replay.pace))
    :watching => @ticks_owed = 0.0
    :paused | :recovered => return
  }
}

// How many whole ticks are due after this much real time. The remainder is kept for the next frame.
fn ticks_in(seconds: F64, speed: Int) -> Int {
  @ticks_owed += seconds * F64(speed * ticks_per_second)
  due = @ticks_owed.floor()
  @ticks_owed -= due
  due.to_int() else panic("a frame is only a few ticks long")
}
