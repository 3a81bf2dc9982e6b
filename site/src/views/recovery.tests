import test_tabs { BrowserTab, css, wait }
import ../helpers { color_at, fly_to_the_end, point_at, start_flight }
import ../rules/flight { Flight }
import ../rules/point { Point }

with test_tabs

// The fire is parked a little below the hub, and the chiller runs throughout. This flies that on
// the page, and again by the rules alone.
fn land_carelessly() -> (BrowserTab, Flight) {
  tab = start_flight()
  tab.press("0")
  tab.press("down")
  fly_to_the_end(tab)

  var flight = Flight(:orbit, 7)
  flight.press(:cabin)
  flight.steer(Point { y: 400 })
  while not flight.has_landed() { flight.advance() }
  (tab, flight)
}

test "the scarred shield is drawn and measured as the flight left it" {
  set_time_limit(240s)
  (tab, flight) = land_carelessly()
  wait(7s)
  average = F64(flight.shield.tiles.sum(tile => tile.thickness)) / 85e6
  expect tab.texts(css(".flight-report dd"))
    == ["{(average + 0.05).to_fixed(1)} mm", "{flight.shield.hole_count()}", "2,700", "900"]

  point_at(tab, Point { x: 500, y: 866 })
  peak = flight.shield.tiles[1].peak.ceil_div(1000).with_commas()
  expect tab.texts(css(".tile-report dd")) == ["0.0 mm", "{peak}°", "Burned through", "Main A"]
  for _ in 0..4 { tab.press_in(css("#stage"), "right") }
  expect tab.texts(css(".tile-report dd")) is ["40.0 mm", _, "In one piece", "Branch 2"]

  (hole, whole) = (Point { x: 170 }, Point { x: -4000 })
  expect color_at(tab, hole).r == 0 and color_at(tab, whole).g > 180
  tab.click("Peak heat")
  wait(1s)
  expect color_at(tab, whole).r > 150 and color_at(tab, whole).g < 100
}
