// The flight that the autopilot flies behind the briefing.
import ./rules/autopilot
import ./rules/flight { Flight }
import ./rules/units { ticks_per_second }
import ./ticker { Ticker }

pub var flight = well_under_way()
var ticker = Ticker()

pub live hot_spot = @ticker.glide(@flight.hot_spot, @flight.next_hot_spot())

// It's joined when the fire is already worth seeing.
fn well_under_way() -> Flight {
  var shown = Flight(:orbit, 0)
  for _ in 0..150 * ticks_per_second { autopilot.fly_one_tick(edit shown) }
  shown
}

pub fn restart() { @flight = well_under_way() }

pub fn fly(seconds: F64, pace: Int) {
  for _ in 0..@ticker.ticks_in(seconds, pace) { autopilot.fly_one_tick(edit @flight) }
  if @flight.has_landed() { @flight = Flight(:orbit, 0) }
}
