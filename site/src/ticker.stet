// Turns real time into ticks. Whatever runs by ticks has a Ticker of its own.
import ./draw/vector { Vector }
import ./rules/point { Point }
import ./rules/units { ticks_per_second }

// `owed` is the part of a tick that has passed since the last whole one.
pub type Ticker { pub readonly owed: F64 = 0.0 }

pub fn Ticker.new() -> Ticker { Ticker {} }

// How many whole ticks are due after this much real time. The remainder is kept for the next frame.
pub fn Ticker.ticks_in(edit self, seconds: F64, pace: Int) -> Int {
  @owed += seconds * F64(pace * ticks_per_second)
  due = @owed.floor()
  @owed -= due
  due.to_int() else panic("a frame is only a few ticks long")
}

// The rules move the hot spot once a tick. This is where it is in between, so that it glides.
pub fn Ticker.glide(self, from: Point, to: Point) -> Vector {
  Vector.at(from).mix(Vector.at(to), @owed)
}

test "what's left of a tick is carried over, and shows in the glide" {
  var ticker = Ticker()
  expect ticker.ticks_in(0.25, 3) == 3
  expect ticker.glide(Point { x: 100 }, Point { x: 200 }) == Vector { x: 175.0 }
  expect ticker.ticks_in(0.25, 1) == 2 and ticker.owed == 0.0
}
