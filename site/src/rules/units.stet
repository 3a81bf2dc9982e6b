// The rules use only whole numbers, so that they can be proved, and so that a flight plays out the
// same way on every machine.

// A temperature, in thousandths of a degree Celsius.
pub type Temperature = Int
pub const degree = 1000

// A thickness, in nanometers.
pub type Thickness = Size
pub const millimeter = 1_000_000

pub const ticks_per_second = 5
pub const flight_ticks = 9 * 60 * ticks_per_second

// The figure that a gauge shows. It's rounded up, so that a crate which has passed its limit by a
// hair never seems to be within it.
pub fn whole_degrees(temperature: Temperature) -> Int {
  claim every limit: Int { (result > limit) == (temperature > limit * degree) }

  temperature.ceil_div(degree)
}

// It's rounded up, so that only a hole reads as nothing.
pub fn millimeters_text(thickness: Int) -> Text {
  tenths = thickness.ceil_div(millimeter / 10)
  "{tenths / 10}.{tenths % 10} mm"
}

// A time as minutes and seconds, rounded up so that a countdown reads 0:00 only when it's over.
pub fn clock_text(ticks: Int) -> Text {
  seconds = ticks.ceil_div(ticks_per_second)
  "{seconds / 60}:{(seconds % 60).zero_pad(2)}"
}

// What the countdown reads after this many ticks.
pub fn countdown_text(tick: Int) -> Text { clock_text(flight_ticks - tick) }

expect [whole_degrees(45_000), whole_degrees(45_001), whole_degrees(-1500)] == [45, 46, -1]
expect [clock_text(flight_ticks), clock_text(1), clock_text(0)] == ["9:00", "0:01", "0:00"]
expect [0, 1, 40_000_000].map(millimeters_text) == ["0.0 mm", "0.1 mm", "40.0 mm"]
