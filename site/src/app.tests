import test_tabs { BrowserTab, css, wait }
import ./helpers { color_at, distance_to, is_blazing, start_flight }
import ./rules/flight { Flight }
import ./rules/point { Point }

test "the middle of the shield starts to glow, and its edge doesn't" with test_tabs {
  set_time_limit(120s)
  tab = start_flight()
  wait(1s)
  expect not is_blazing(tab, Point {})
  wait(17s)
  expect is_blazing(tab, Point {}) and not is_blazing(tab, Point { x: 4000 })
}

test "a tile shrinks away from its edge as it chars" with test_tabs {
  set_time_limit(120s)
  tab = start_flight()
  (middle, edge) = (Point { x: 1000, y: -150 }, Point { x: 1000, y: -420 })
  wait(10s)
  expect color_at(tab, middle).r - color_at(tab, edge).r < 40
  wait(32s)
  expect color_at(tab, middle).r - color_at(tab, edge).r > 80
}

fn brightness(tab: BrowserTab, place: Point) -> Int {
  color = color_at(tab, place)
  (color.r + color.g + color.b) / 3
}

test "a shut pipe and the dotted ring each have a light core and a dark edge" with test_tabs {
  set_time_limit(120s)
  tab = start_flight()
  for time in [1s, 20s] {
    wait(time)

    // These are on branch 1, and on the ring's leftmost dot.
    for (core, edge) in [
      (Point { x: 4100, y: -866 }, Point { x: 4100, y: -921 }),
      (Point { x: -3800 }, Point { x: -3866 }),
    ] {
      expect brightness(tab, core) > 160 and brightness(tab, edge) < 50
    }
  }
}

test "each crate's marker is over the tiles that protect it" with test_tabs {
  tab = start_flight()
  markers = tab.bounding_boxes(css("#stage .marker"))
  for i, crate in Flight(:orbit, 7).cabin.crates {
    expect distance_to(tab, markers[i], crate.bay.center()) < 20.0
  }
}

test "on a phone, the shield and every gauge fit without scrolling" with test_tabs {
  tab = start_flight()
  (width, height) = each((360, 700), (844, 390))
  tab.resize(width, height)
  expect not tab.overflows_horizontally(css(".screen"))
  expect tab.bounding_box(css("main")).height == F64(height)
}

test "nothing breaks under random use" with test_tabs {
  set_time_limit(240s)
  tab = start_flight()
  tab.run_random_steps(60)
  expect tab.count(css("#stage")) == 1
}
