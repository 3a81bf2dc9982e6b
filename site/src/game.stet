// The phases of the game, and the player's flight.
import router
import ./demo
import ./logbook
import ./rules/crate { Kind }
import ./rules/douse { Outcome }
import ./rules/mission { Mission }
import ./rules/pipes { Pipe }
import ./rules/point { Point }
import ./rules/recording { Recording }
import ./ticker { Ticker }

const seconds_of_descent = 6.5

pub type Phase = briefing | flying | paused | descending | recovered | watching

pub var phase = Phase.briefing
pub var mission = Mission.orbit
var seed = 0

pub var recording = Recording(:orbit, 0)
var ticker = Ticker()

pub live hot_spot = @ticker.glide(@recording.flight.hot_spot, @recording.flight.next_hot_spot())

pub var seconds_descending = 0.0

pub fn choose(chosen: Mission) { @mission = chosen }

// An address such as ?flight=7 always gives the same stowage and the same troubles.
pub fn launch() {
  @seed = router.query("flight")?.to_int() else Random.below(1_000_000)
  start_over()
}

pub fn start_over() {
  @recording = Recording(@mission, @seed)
  @ticker = Ticker()
  @phase = :flying
}

// Starts a practice flight from a moment of the last one.
pub fn take_over(tick: Size) {
  @recording.take_over(tick)
  @ticker = Ticker()
  @phase = :paused
}

pub fn return_to_briefing() {
  demo.restart()
  @phase = :briefing
}

pub fn pause() {
  if @phase == :flying { @phase = :paused }
}

pub fn resume() {
  if @phase == :paused { @phase = :flying }
}

task pause_when_away {
  loop {
    await Window.wait_for(["blur", "visibilitychange"])
    pause()
  }
}

pub fn steer(aim: Point) {
  if @phase == :flying { @recording.steer(aim) }
}

pub fn press(pipe: Pipe) {
  if @phase == :flying { @recording.press(pipe) }
}

pub fn douse(kind: Kind) -> Outcome? {
  if @phase == :flying { @recording.douse(kind) } else { none }
}

pub fn fly(seconds: F64, pace: Int) {
  for _ in 0..@ticker.ticks_in(seconds, pace) { @recording.advance() }
  if @recording.flight.has_landed() { land() }
}

fn land() {
  logbook.enter(@recording)
  @seconds_descending = 0.0
  @phase = :descending
}

pub fn descend(seconds: F64) {
  @seconds_descending += seconds
  if @seconds_descending >= seconds_of_descent { recover() }
}

pub fn recover() {
  if @phase == :descending { @phase = :recovered }
}

pub fn watch() {
  if @phase == :recovered { @phase = :watching }
}

pub fn return_to_deck() {
  if @phase == :watching { @phase = :recovered }
}
