import test_tabs { BrowserTab, css, role, wait }
import ../helpers { clock, point_at, start_flight }
import ../rules/flight { Flight }
import ../rules/flying { fly }
import ../rules/point { Point }
import ../rules/units { whole_degrees }

with test_tabs

test "the clock counts down three seconds in each real one" {
  tab = start_flight()
  wait(10s)
  expect clock(tab) == "8:30" and tab.count(css("rect.flown")) == 4
}

test "the coolant gauge adds up, and foretells when the tank will be dry" {
  set_time_limit(120s)
  tab = start_flight()
  expect tab.texts(css(".coolant")) == ["Coolant 3,600 left, 0 spent No pipes running"]

  // Branch 3 has no main, so three pipes run, at fifteen ticks a second.
  for key in ["a", "1", "3", "0"] { tab.press(key) }
  wait(4s)
  expect tab.texts(css(".coolant"))
    == ["Coolant 3,420 left, 180 spent 3 pipes running, dry in 3:48"]
  (full, filled) =
    (tab.bounding_box(css(".coolant .bar")), tab.bounding_box(css(".coolant .bar div")))
  expect (100.0 * filled.width / full.width).round() == 95.0
  for key in ["b", "c", "2", "4", "5", "6"] { tab.press(key) }
  wait(23s)
  expect tab.texts(css(".coolant")) == ["Coolant 0 left, 3,600 spent The tank is dry"]
}

test "each gauge shows its own crate's temperature and limit" {
  set_time_limit(120s)
  tab = start_flight()
  wait(50s)
  var flight = Flight(:orbit, 7)
  fly(edit flight, 750)
  (crates, limits) = (flight.cabin.crates, [45, 55, 65, 80, 100, 125])
  expect tab.texts(css(".reading"))
    == List.filled_by(6, i => "{whole_degrees(crates[i].temperature)}/{limits[i]}°")
  expect tab.texts(css(".cabin strong")) == ["{whole_degrees(flight.cabin.air)}°"]
  notes = tab.texts(css(".cargo small"))
  expect notes[0] == "Lost. It reached {whole_degrees(crates[0].peak)}°"
  expect crates[2].bay.pipe == :branch_5 and notes[2] == "Cooled by C + 5"
}

fn living_gauge(tab: BrowserTab) -> List<Text> {
  tab.texts(css(".cargo li:first-child :is(.reading, small)"))
}

test "a crate is safe while its gauge reads its limit, lost a tick later, and stays lost" {
  set_time_limit(240s)
  tab = start_flight()

  // After 594 ticks, the Living crate is at 44.829 degrees.
  wait(39_600ms)
  expect living_gauge(tab) == ["45/45°", "Cooled by C"]
  expect tab.count(css(".lost")) == 0 and tab.texts(css(".cargo .in-danger b")) == ["Living"]

  // One more takes it to 45.017.
  tab.click("1×")
  wait(200ms)
  expect living_gauge(tab) == ["46/45°", "Lost. It reached 46°"]
  expect tab.texts(css(".cargo .lost b")) == ["Living"] and tab.count(css("#stage .lost")) == 1

  // It peaks at 46.359 and is cooled to 28.201, but that's too late.
  for key in ["c", "0"] { tab.press(key) }
  point_at(tab, Point { x: -1800, y: 3000 })
  tab.pointer_down()
  tab.pointer_up()
  tab.click("6×")
  wait(6s)
  expect living_gauge(tab) == ["29/45°", "Lost. It reached 47°"]
}
